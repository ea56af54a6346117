import ./exact { mixer_of }
import ./simulator/fixtures { dead_channel }
import ./simulator/monitor { Channel, Monitor }

const lit: Reading = [:measured(0.2); 3]

const unlit: Reading = [:below_range(0.0013); 3]

test "a screen's darkest gray counts unless its black timed out on all three sensors" {
  mixer = mixer_of(Monitor { contrast: 1000.0, blue: Channel { gain: 0.8 } })
  black = [each(lit[0], unlit[0]), each(lit[1], unlit[1]), each(lit[2], unlit[2])]
  found = reach_of(mixer, black)
  expect found.brightest.is_near(160.0, 1e-9)
  if black == unlit {
    expect found.darkest is none
  } else {
    expect found.darkest?.is_near(0.2, 1e-9) == true
  }
}

test "a screen that couldn't be calibrated by itself has no reach" {
  expect reach_of(mixer_of(Monitor { red: dead_channel }), lit) fails :no_neutral_white
}

const screens: List<Reach> = [
  Reach { darkest: none, brightest: 300.0 },
  Reach { darkest: 0.1, brightest: 100.0 },
  Reach { darkest: 0.5, brightest: 200.0 },
  Reach { darkest: 0.5, brightest: 100.0 },
]

test "the dimmest white and the lightest black are shared, and a tie goes to the first" {
  aim = Target { black: 0.5, white: 100.0, corrects_black: true }
  expect choose(screens, none) == TeamTarget { aim, white_from: 1, black_from: 2 }
  expect choose(screens.reversed(), none) == TeamTarget { aim, white_from: 0, black_from: 0 }
}

test "a brightness can be from twice the black to the dimmest white" {
  white = each(1.0, 40.0, 100.0)
  aim = Target { black: 0.5, white, corrects_black: true }
  expect choose(screens, white) == TeamTarget { aim, white_from: none, black_from: 2 }
}

test "any other brightness is refused, with that range" {
  _ = choose(screens, each(0.999, 100.001, F64.nan())) catch problem {
    expect problem is :out_of_reach(shared) and shared.range() == (1.0, 100.0)
    return
  }

  panic("it was accepted")
}

test "if every black timed out, the curve starts from zero and level 0 isn't corrected" {
  expect choose([screens[0], screens[0]], none)
    == TeamTarget { aim: Target { black: 0.0, white: 300.0 }, white_from: 0, black_from: none }
}

test "a dimmest white under twice the black is refused, whatever the brightness" {
  washed = Reach { darkest: 50.1, brightest: 2000.0 }
  expect choose(screens + [washed], each(none, 100.0)) fails Problem.white_near_black(1, 4)
  expect choose(screens + [Reach { ..washed, darkest: 50.0 }], none).aim.black == 50.0
}
