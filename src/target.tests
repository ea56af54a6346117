import ./exact { mixer_of }
import ./simulator/fixtures { dead_channel }
import ./simulator/monitor { Channel, Monitor }

const warm = Monitor { contrast: 1000.0, blue: Channel { gain: 0.8 } }

test "the weakest channel sets the brightest neutral white" {
  expect choose(mixer_of(warm), none).white.is_near(160.0, 1e-9)
}

test "the channel that leaks most sets the darkest neutral gray" {
  expect mixer_of(warm).black[1] < 0.198 and darkest_gray(mixer_of(warm)).is_near(0.2, 1e-9)
}

test "grays run from the screen's black to the chosen white" {
  target = choose(mixer_of(warm), 120.0)
  expect target.light(0)[1] == mixer_of(warm).black[1]
  expect target.light(128)[1].is_near(26.06, 0.01)
  expect target.error(255, color.neutral(120.0)) < 1e-9
}

test "a brightness that the screen can't show is refused" {
  expect choose(mixer_of(warm), each(160.1, 0.1, F64.nan())) fails :out_of_reach(_)
}

test "a screen with a dead channel is refused" {
  screen = Monitor { contrast: each(none, 1000.0), red: dead_channel }
  expect choose(mixer_of(screen), none) fails :no_neutral_white
}
