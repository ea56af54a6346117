import ./hardware { Pause, Probe, Screen }
import ./simulator/bench { Bench }
import ./simulator/drawn { DrawnChannel, DrawnFlicker, Percent, between }
import ./simulator/monitor { Bump, Channel, Monitor }

const samples = embed "../screens/"

fn sample(index: Int) -> Monitor { monitor.parse(samples[index].1) }

// Every calibration here also checks that no reading began while the screen was still changing.
fn calibrated(screen: Monitor, brightness: F64? = none) -> Calibration {
  var bench = Bench(screen)
  done = with Screen, Pause, Probe = edit bench { run(meter.prepare(), brightness, 0.3) }
  expect bench.early_readings == 0
  done
}

// What the simulator knows that a corrected gray looks like, with no probe in the way.
fn true_light(screen: Monitor, done: Calibration, level: Int) -> color.Xyz {
  screen.light(done.correction.gray(Level(level)))
}

fn true_error(screen: Monitor, done: Calibration, level: Int) -> F64 {
  done.target.error(Level(level), true_light(screen, done, level))
}

test "every gray of each sample is corrected, from few patches" {
  screen = sample(each(0..4))
  done = calibrated(screen)
  expect done.test_patches.size <= 32
  for level in 0..256 { expect true_error(screen, done, level) < 0.5 }
}

test "the samples agree on their grays, once they're corrected to one brightness" {
  (one, other) = (sample(each(0..4)), sample(each(0..4)))
  (one_done, other_done) = (calibrated(one, 120.0), calibrated(other, 120.0))

  // Darker grays than these show the screens' blacks, which no table can change.
  for level in 48..256 {
    lights = (true_light(one, one_done, level), true_light(other, other_done, level))
    expect color.difference(lights.0, lights.1, 120.0) < 1.0
  }
}

test "the report shows a flaw that the test patches missed" {
  // It lies between the grays 96 and 128, and under the check at level 120.
  screen = Monitor { green: Channel { bumps: [Bump { at: 0.47, width: 0.025, height: 0.02 }] } }
  done = calibrated(screen)
  expect done.test_patches.size == 16
  expect done.checks.filter(check => check.error_after > 1.0).map(check => check.level) == [120]
}

test "a gray that should be lit but timed out counts as its whole error" {
  dark: Reading = [:below_range(0.001); 3]
  expect measured_error(Target { black: 0.0, white: 100.0 }, 255, dark).is_near(100.0, 0.001)
}

// Whether the weakest channel holds a neutral white to twice the light of black, within the noise.
fn is_washed_out(screen: Monitor) -> Bool {
  mixer = profile.measure_mixer(patch => screen.light(patch))
  mixer.unmix(color.neutral(2.01 * mixer.black[1])).any(amount => amount > 1.0)
}

test "a screen is refused if its black outshines half of any neutral white" {
  lifted = Channel { gamma: 1.0, bumps: [Bump { at: 0.0, width: 0.5, height: 0.25 }] }
  screen = Monitor { red: Channel { gain: 0.25 }, green: lifted }
  expect is_washed_out(screen)
  expect calibrated(screen) fails target.Problem.no_neutral_white
}

test "on any screen, the reported errors are the true ones" (
  channels: [DrawnChannel; 3],
  brightness: Percent,
  contrast: Percent?,
  backlight: DrawnFlicker?,
  lag_ms: u8,
  response_ms: u8,
) {
  set_time_limit(120s)
  screen = Monitor {
    brightness: between(100.0, 2000.0, brightness),
    contrast: contrast.map(percent => between(50.0, 5000.0, percent)),
    red: channels[0].channel(),
    green: channels[1].channel(),
    blue: channels[2].channel(),
    flicker: backlight?.flicker(),
    lag_ms,
    response_ms,
  }

  done = calibrated(screen) catch target.Problem(problem) {
    expect problem is :no_neutral_white and is_washed_out(screen)
    return
  }

  for check in done.checks {
    expect check.error_after.is_near(true_error(screen, done, check.level), 0.3)
  }
}
