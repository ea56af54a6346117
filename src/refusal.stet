// What the user is told when a screen can't be calibrated, or a team can't be matched. `names` has
// a name for each of a team's screens, in the order given.
import ./delay
import ./reach { Reach }
import ./target
import ./team
import ./team_target

pub fn of_timing(problem: delay.Problem) -> Text { "{problem.message}" }

pub fn of_target(problem: target.Problem) -> Text {
  match problem {
    :no_neutral_white => "the screen can't show a neutral white"
    :out_of_reach(reach) => "this screen's {allowed_brightness(reach)}"
  }
}

pub fn of_member(screen: team.Unusable, names: [Text]) -> Text {
  reason = match screen.cause {
    :timing(problem) => of_timing(problem)
    :grays(problem) => of_target(problem)
  }

  "{names[screen.at]}: {reason}"
}

pub fn of_team_target(problem: team_target.Problem, names: [Text]) -> Text {
  match problem {
    :white_near_black(white_from, black_from) => {
      "the white of {names[white_from]} is under twice the black of {names[black_from]}"
    }
    :out_of_reach(reach) => "these screens' {allowed_brightness(reach)}"
  }
}

fn allowed_brightness(reach: Reach) -> Text {
  (bottom, top) = reach.range()
  "--brightness can be from {bottom} to {top}"
}
