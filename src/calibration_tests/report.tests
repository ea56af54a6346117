// Whether what a calibration reports is true: its patches, its errors and its refusal.
import ../color
import ../css_color
import ../exact
import ../reading
import ../simulator/drawn { DrawnChannel, DrawnFlicker, Percent, between }
import ../simulator/fixtures { bumped, samples, washed_out }
import ../simulator/monitor { Bump, Channel, Monitor }
import ../target
import ../triple
import ./setup { calibrated, expect_true_errors, true_error, watched }

test "the patches that are reported are all that the screen was shown" {
  (done, shown) = watched(samples()[each(0..4)])
  expect shown
    == done.test_patches.map(((patch, _)) => patch)
      + done.checks.map(check => done.correction.gray(check.level))
}

test "the report shows a flaw that the test patches missed, if it's within the tolerance" {
  // It lies between the grays 96 and 128, and under the check at level 120.
  done = calibrated(Monitor { green: bumped(0.47, 0.025, 0.02) }, 5.0)
  expect done.test_patches.size == 16
  expect done.checks.filter(check => check.error_after > 1.0).map(check => check.level) == [120]
}

// Whether the weakest channel holds a neutral white to twice the light of black, within the noise.
fn is_washed_out(screen: Monitor) -> Bool {
  mixer = exact.mixer_of(screen)
  mixer.unmix(color.neutral(2.01 * mixer.black[1])).any(amount => amount > 1.0)
}

test "a screen is refused if its black outshines half of any neutral white" {
  expect is_washed_out(washed_out)
  expect calibrated(washed_out) fails target.Problem.no_neutral_white
}

test "on any screen, the reported errors are the true ones" (
  channels: [DrawnChannel; 3],
  brightness: Percent,
  contrast: Percent?,
  backlight: DrawnFlicker?,
  lag_ms: u8,
  response_ms: u8,
) {
  set_time_limit(120s)
  screen = Monitor {
    brightness: between(100.0, 2000.0, brightness),
    contrast: contrast.map(percent => between(50.0, 5000.0, percent)),
    red: channels[0].channel(),
    green: channels[1].channel(),
    blue: channels[2].channel(),
    flicker: backlight?.flicker(),
    lag_ms,
    response_ms,
  }

  done = calibrated(screen) catch target.Problem(problem) {
    expect problem is :no_neutral_white and is_washed_out(screen)
    return
  }

  expect_true_errors(screen, done)
}

test "beside a dim white, a black that timed out is reported at its worst" {
  dim = Channel { gain: 0.25, gamma: 1.0 }
  sagging = Channel { ..dim, bumps: [Bump { at: 1.0, width: 0.01, height: -0.25 }] }
  screen = Monitor { brightness: 100.0, red: sagging, green: dim, blue: dim }
  done = calibrated(screen)
  expect done.checks[0].error_after.is_near(0.33, 0.01) and true_error(screen, done, 0) < 0.03
  expect_true_errors(screen, done)
}

test "the error before is right where a channel dips below its light at drive 0" {
  done = calibrated(Monitor { blue: bumped(0.0, 0.05, 0.1) })
  expect done.checks[2].level == 10 and done.checks[2].error_before.is_near(2.51, 0.3)
  expect done.checks[3].level == 15 and done.checks[3].error_before.is_near(2.95, 0.3)
}

test "on any screen, a checked gray that's a test patch has that reading's error before" (
  channels: [DrawnChannel; 3],
  lift: DrawnChannel,
  contrast: Percent?,
  is_thorough: Bool,
) {
  set_time_limit(120s)
  [red, green, drawn_blue] = triple.map(channels, channel => channel.channel())

  // A flaw at black is seldom drawn by chance.
  at_black = lift.channel().bumps.map(bump => Bump { ..bump, at: 0.0 })
  blue = Channel { ..drawn_blue, bumps: drawn_blue.bumps + at_black }
  screen = Monitor { red, green, blue, contrast: contrast.map(step => between(50.0, 5000.0, step)) }
  if is_washed_out(screen) { return }
  done = calibrated(screen, if is_thorough { 1e-9 } else { 0.3 })
  for check in done.checks {
    for (patch, found) in done.test_patches {
      if patch != css_color.gray(check.level).patch() or reading.has_timed_out(found) { continue }
      expect check.error_before.is_near(
        done.target.error(check.level, reading.estimate(found)),
        0.001,
      )
    }
  }
}
