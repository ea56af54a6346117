// Runs a whole calibration on the simulator, and tells what it truly came to.
import ../calibration { Calibration }
import ../color
import ../css_color { Level }
import ../hardware { Patch, Pause, Probe, Screen }
import ../meter
import ../simulator/bench { Bench }
import ../simulator/drawn { Percent, between, scaled_between }
import ../simulator/fixtures { bumped }
import ../simulator/monitor { Monitor }
import ../survey { Tolerance }
import ../target { Target }
import ../triple

// A calibration, and every patch that it showed. A target that's given is aimed for as in a match.
// It also checks that no reading began while the screen was still changing.
pub fn watched(
  screen: Monitor,
  tolerance: Tolerance = 0.3,
  brightness: F64? = none,
  given: Target? = none,
) -> (Calibration, List<Patch>) {
  var bench = Bench(screen)
  outcome = with Screen, Pause, Probe = edit bench {
    prepared = meter.prepare()
    timing_patches = Screen.show.calls.size
    done = match given {
      none => calibration.run(prepared, brightness, tolerance)
      some(aim) => calibration.finish(prepared, calibration.begin(prepared), aim, tolerance)
    }

    (done, Screen.show.calls[timing_patches..].map(call => call.args.patch))
  }

  expect bench.early_readings == 0
  outcome
}

pub fn calibrated(
  screen: Monitor,
  tolerance: Tolerance = 0.3,
  brightness: F64? = none,
) -> Calibration {
  watched(screen, tolerance, brightness).0
}

// What the simulator knows that a corrected gray looks like, with no probe in the way.
pub fn true_light(screen: Monitor, done: Calibration, level: Int) -> color.Xyz {
  screen.light(done.correction.gray(Level(level)))
}

pub fn true_error(screen: Monitor, done: Calibration, level: Int) -> F64 {
  done.target.error(Level(level), true_light(screen, done, level))
}

// A sensor that timed out counts at its worst, so it can overstate an error by what its limit
// hides.
pub fn expect_true_errors(screen: Monitor, done: Calibration) {
  for check in done.checks {
    [x, y, z] = triple.map(check.reading, value => value.bounds().1 - value.bounds().0)
    hidden = color.difference([x, 0.0, z], [0.0, y, 0.0], done.target.white)
    expect -0.3 <= check.error_after - true_error(screen, done, check.level) <= max(0.3, hidden)
  }
}

// A narrow bump on one channel, within five levels of a gray that's checked.
pub data DrawnFlaw {
  channel: Percent,
  gray: Percent,
  offset: Percent,
  width: Percent,
  depth: Percent,
}

pub fn DrawnFlaw.screen(self, deepest: F64) -> Monitor {
  level = F64(calibration.check_levels[@gray % 20]) + between(-5.0, 5.0, @offset)
  flawed = bumped(
    (level / 255.0).clamp(0.0, 1.0),
    scaled_between(0.01, 0.1, @width),
    between(-deepest, deepest, @depth),
  )

  fixtures.with_channel(@channel % 3, flawed)
}
