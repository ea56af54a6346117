// A whole calibration: profile the screen, build its tables, and measure what error remains.
import ./color
import ./correction { Correction }
import ./css_color { Level }
import ./hardware { Patch }
import ./meter { Meter }
import ./profile { Profile }
import ./reading { Reading }
import ./survey { Tolerance }
import ./target { Target }
import ./triple

pub data Calibration {
  test_patches: List<(Patch, Reading)>,  // All that the tables were built from, as they were read.
  target: Target,
  correction: Correction,
  checks: List<Check>,
}

// A gray that was shown through the tables. Its error before is predicted, to save a patch.
pub data Check { level: Level, reading: Reading, error_before: F64, error_after: F64 }

// Every fifteenth level, and two more near black, where screens differ most.
const check_levels: List<Level> = [0, 5, 10] + List.filled_by(17, step => Level(15 * (step + 1)))

spec fn is_measured(checked: Check, tables: Correction, aim: Target) -> Bool {
  Meter.read(patch: tables.gray(checked.level)) returned checked.reading
    and identical(checked.error_after, measured_error(aim, checked.level, checked.reading))
}

pub fn run(meter: Meter, brightness: F64?, tolerance: Tolerance) -> Calibration {
  // Each gray is checked on the screen, through the very tables and against the very target that
  // are returned, and its remaining error is that reading's.
  claim if succeeds {
    result.checks.map(checked => checked.level) == check_levels
      and every checked in result.checks { is_measured(checked, result.correction, result.target) }
  }

  // Interpolation is judged by the user's tolerance, beside the white that's aimed for.
  claim before survey.run(_, white, allowed, _) {
    identical(allowed, tolerance)
      and any target.choose(_, _) returned aim { identical(white, aim.white) }
  }

  var test_patches = List<(Patch, Reading)>()
  mixer = profile.measure_mixer(patch => read_and_keep(meter, patch, edit test_patches))
  aim = target.choose(mixer, brightness)
  found =
    survey.run(mixer, aim.white, tolerance, patch => read_and_keep(meter, patch, edit test_patches))
  tables = correction.build(found.profile, aim)
  checks = check_levels.map(level => check(meter, level, tables, found.profile, aim))
  Calibration { test_patches, target: aim, correction: tables, checks }
}

fn read_and_keep(meter: Meter, patch: Patch, edit kept: List<(Patch, Reading)>) -> color.Xyz {
  found = meter.read(patch)
  kept.push((patch, found))
  reading.estimate(found)
}

fn check(meter: Meter, level: Level, tables: Correction, screen: Profile, aim: Target) -> Check {
  // What's reported is a reading of the screen, with this gray sent through the tables.
  claim result.level == level and Meter.read(patch: tables.gray(level)) returned result.reading
  claim identical(result.error_after, measured_error(aim, level, result.reading))

  found = meter.read(tables.gray(level))
  Check {
    level,
    reading: found,
    error_before: aim.error(level, screen.predict(css_color.gray(level).patch())),
    error_after: measured_error(aim, level, found),
  }
}

// A sensor that timed out could have seen anything up to its limit, so this takes the worst case.
fn measured_error(aim: Target, level: Level, found: Reading) -> F64 {
  [xs, ys, zs] = triple.map(found, value => [value.bounds().0, value.bounds().1])
  var worst = 0.0
  for x in xs {
    for y in ys {
      for z in zs { worst = max(worst, aim.error(level, [x, y, z])) }
    }
  }

  worst
}
