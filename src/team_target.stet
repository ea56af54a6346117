// The one target that all of a team's screens aim for.
import ./profile { Mixer }
import ./reach { Reach }
import ./reading { Reading }
import ./target { Target }

// The neutral grays that a screen can show. A team shares its black, so these start from its
// darkest gray, and not from its own black, which may be tinted. Fails for a screen that couldn't
// be calibrated by itself.
pub fn reach_of(mixer: Mixer, black: Reading) -> Reach {
  // A screen has a say in the shared black if any sensor could read its own.
  claim if succeeds {
    (result.darkest is not none) == any sensor in 0..3 { black[sensor] is :measured(_) }
  }

  brightest = target.reach_of(mixer).brightest
  if black.all(value => value is :below_range(_)) { return Reach { darkest: none, brightest } }
  Reach { darkest: target.darkest_gray(mixer), brightest }
}

// A screen is known by its position among those given.
pub data TeamTarget {
  aim: Target,
  white_from: Int?,  // There's none if the user chose the white.
  black_from: Int?,  // There's none if no screen's darkest gray is known.
}

pub type Problem = white_near_black(white_from: Int, black_from: Int) | out_of_reach(Reach)

// Whether a white is the one asked for, or else a screen's brightest that only rounding made
// differ.
spec fn is_as_asked(white: F64, asked: F64, screens: [Reach]) -> Bool {
  identical(white, asked)
    or (reach.is_rounding_of(white, asked)
      and any screen in screens { identical(white, screen.brightest) })
}

// Aims for the lightest black, and a white of this brightness, or with none, the dimmest white.
pub fn choose(screens: [Reach], brightness: F64?) -> TeamTarget {
  require screens.size > 0

  // No screen is asked for a brighter white than it can show, or a darker black.
  claim if succeeds {
    every screen in screens {
      not (screen.brightest < result.aim.white)
        and not (screen.darkest is some(darkest) and darkest > result.aim.black)
    }
  }

  // No white is too dim to print.
  claim if succeeds { result.aim.white >= 0.1 }

  // The white is the user's, but for rounding, or else that of the screen that's named.
  claim if succeeds {
    match result.white_from {
      none => brightness is some(asked) and is_as_asked(result.aim.white, asked, screens)
      some(at) => brightness is none
        and 0 <= at < screens.size
        and identical(result.aim.white, screens[at].brightest)
    }
  }

  // The black is that of the screen that's named. With none, it's zero and isn't corrected.
  claim if succeeds {
    result.aim.corrects_black == (result.black_from is not none) and match result.black_from {
      none => result.aim.black == 0.0 and every screen in screens { screen.darkest is none }
      some(at) => 0 <= at < screens.size
        and screens[at].darkest is some(darkest)
        and identical(result.aim.black, darkest)
    }
  }

  (white_from, brightest) = dimmest_white(screens)
  lightest = lightest_black(screens)
  black_from = lightest.map(((at, _)) => at)
  shared = Reach { darkest: lightest.map(((_, darkest)) => darkest), brightest }
  if black_from is some(at) and shared.is_washed_out() {
    fail Problem.white_near_black(white_from, at)
  }

  white = shared.grant(brightness else brightest) else fail Problem.out_of_reach(shared)
  TeamTarget {
    aim: Target { black: shared.black(), white, corrects_black: black_from is not none },
    white_from: if brightness is none { white_from } else { none },
    black_from,
  }
}

// Here and for the black, a tie goes to the first screen.
fn dimmest_white(screens: [Reach]) -> (Int, F64) {
  require screens.size > 0
  claim 0 <= result.0 < screens.size and identical(result.1, screens[result.0].brightest)
  claim every screen in screens { not (screen.brightest < result.1) }

  var dimmest = 0
  for at, screen in screens {
    if screen.brightest < screens[dimmest].brightest { dimmest = at }
  }

  (dimmest, screens[dimmest].brightest)
}

spec fn is_lightest(found: (Int, F64)?, screens: [Reach]) -> Bool {
  (at, black) = found else return every screen in screens { screen.darkest is none }
  0 <= at < screens.size
    and identical(screens[at].darkest, some(black))
    and every screen in screens { not (screen.darkest is some(darkest) and darkest > black) }
}

fn lightest_black(screens: [Reach]) -> (Int, F64)? {
  claim is_lightest(result, screens)

  var lightest: (Int, F64)? = none
  for at, screen in screens {
    darkest = screen.darkest else continue
    if lightest is not some((_, so_far)) or darkest > so_far { lightest = (at, darkest) }
  }

  lightest
}
