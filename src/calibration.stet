// A whole calibration: profile the screen, build its tables, and measure what error remains. If
// that shows the profile to be wrong, it goes back for more patches.
import ./color
import ./correction { Correction }
import ./css_color { Level }
import ./hardware { Drive, Patch }
import ./meter { Meter }
import ./profile { Mixer, Profile }
import ./reading { Reading }
import ./survey { Survey, Tolerance }
import ./target { Target }

pub data Calibration {
  test_patches: List<(Patch, Reading)>,  // All that the tables were built from, as they were read.
  target: Target,
  correction: Correction,
  checks: List<Check>,
}

// A gray that was shown through the tables. Its error before is predicted, to save a patch.
pub data Check { level: Level, reading: Reading, error_before: F64, error_after: F64 }

// Every fifteenth level, and two more near black, where screens differ most.
pub const check_levels: List<Level> =
  [0, 5, 10] + List.filled_by(17, step => Level(15 * (step + 1)))

const most_times_back = 4

spec fn is_measured(checked: Check, tables: Correction, aim: Target) -> Bool {
  Meter.read(patch: tables.gray(checked.level)) returned checked.reading
    and identical(checked.error_after, measured_error(aim, checked.level, checked.reading))
}

// Calibrates a screen by itself, from its own black.
pub fn run(meter: Meter, brightness: F64?, tolerance: Tolerance) -> Calibration {
  claim if succeeds { last finish returned done and identical(done, result) }
  claim finish.calls.size <= 1
  claim before finish(_, _, aim, allowed) {
    identical(allowed, tolerance)
      and any target.choose(_, _) returned chosen { identical(aim, chosen) }
  }

  claim before Meter.read(used, _) { used == meter }

  // Black stays black.
  claim if succeeds { correction.starts_at_zero(result.correction) }

  begun = begin(meter)
  finish(meter, begun, target.choose(begun.mixer, brightness), tolerance)
}

// What has to be known of a screen before its target can be chosen.
pub data Beginning { mixer: Mixer, test_patches: List<(Patch, Reading)> }

pub fn Beginning.black(self) -> Reading {
  (_, found) = @test_patches.first_where(((patch, _)) => patch == hardware.black)
    else panic("the mixer reads black")
  found
}

pub fn begin(meter: Meter) -> Beginning {
  claim before Meter.read(used, _) { used == meter }

  var test_patches = List<(Patch, Reading)>()
  mixer = profile.measure_mixer(patch => read_and_keep(meter, patch, edit test_patches))
  Beginning { mixer, test_patches }
}

pub fn finish(meter: Meter, begun: Beginning, aim: Target, tolerance: Tolerance) -> Calibration {
  // The tables are built for the target that was given, and it's the one that's returned.
  claim before correction.build(_, built_for) { identical(built_for, aim) }
  claim identical(result.target, aim)
  claim aim.corrects_black or correction.starts_at_zero(result.correction)

  // Each gray is checked on the screen, through the very tables and against the very target that
  // are returned, and its remaining error is that reading's.
  claim result.checks.map(checked => checked.level) == check_levels
  claim every checked in result.checks { is_measured(checked, result.correction, result.target) }

  // Those are the tables that were built last, after all the patches, and their own check.
  claim after Survey.refine_around returned true { build_and_check called }
  claim if succeeds {
    last build_and_check returned (result.correction, result.checks)
  }

  // Interpolation is judged by the user's tolerance, beside the white that's aimed for.
  claim before survey.run(_, white, allowed, _) {
    identical(allowed, tolerance) and identical(white, aim.white)
  }

  // It only goes back for the grays that its latest check showed to be mispredicted.
  claim before Survey.refine_around(known, drives, white, allowed, _) {
    last build_and_check(_, screen, _) returned (tables, checks)
      and identical(screen, known.profile)
      and drives == mispredicted_drives(checks, tables, screen, aim, tolerance)
      and identical(allowed, tolerance)
      and identical(white, aim.white)
  }

  // It goes back four times at most, and only stops sooner if those grays call for no patch.
  claim build_and_check.calls.size <= 5
  claim if succeeds {
    build_and_check.calls.size == 5
      or (last Survey.refine_around returned false
        and after build_and_check returned _ { Survey.refine_around called })
  }

  // Every reading is made with the meter that was given.
  claim before Meter.read(used, _) { used == meter }

  var test_patches = copy begun.test_patches
  var found = survey.run(begun.mixer, aim.white, tolerance, patch => {
    read_and_keep(meter, patch, edit test_patches)
  })

  var (tables, checks) = build_and_check(meter, found.profile, aim)
  for _ in 0..most_times_back {
    drives = mispredicted_drives(checks, tables, found.profile, aim, tolerance)
    has_added = found.refine_around(drives, aim.white, tolerance, patch => {
      read_and_keep(meter, patch, edit test_patches)
    })

    if not has_added { break }
    (tables, checks) = build_and_check(meter, found.profile, aim)
  }

  Calibration { test_patches, target: aim, correction: tables, checks }
}

fn build_and_check(meter: Meter, screen: Profile, aim: Target) -> (Correction, List<Check>) {
  claim any correction.build(built_from, _) returned tables {
    identical(built_from, screen) and tables == result.0
  }

  claim aim.corrects_black or correction.starts_at_zero(result.0)
  claim result.1.map(checked => checked.level) == check_levels
  claim every checked in result.1 { is_measured(checked, result.0, aim) }
  claim before Meter.read(used, _) { used == meter }

  tables = correction.build(screen, aim)
  (tables, check_levels.map(level => check(meter, level, tables, screen, aim)))
}

// The drives of each gray whose reading isn't what the curves predicted. An error that they did
// predict is one that no patch would mend, and nor would any mend a black that isn't corrected.
fn mispredicted_drives(
  checks: [Check],
  tables: Correction,
  screen: Profile,
  aim: Target,
  tolerance: Tolerance,
) -> List<Drive> {
  claim every drive: Drive {
    result.has(drive) == any checked in checks {
      (checked.level != 0 or aim.corrects_black)
        and miss_of(checked, tables, screen, aim) > tolerance
        and tables.gray(checked.level).has(drive)
    }
  }

  checks
    .filter(checked => aim.corrects(checked.level))
    .filter(checked => miss_of(checked, tables, screen, aim) > tolerance)
    .flat_map(checked => copy tables.gray(checked.level)[..])
}

fn miss_of(checked: Check, tables: Correction, screen: Profile, aim: Target) -> F64 {
  predicted = screen.predict(tables.gray(checked.level))
  color.difference(predicted, reading.estimate(checked.reading), aim.white)
}

fn read_and_keep(meter: Meter, patch: Patch, edit kept: List<(Patch, Reading)>) -> color.Xyz {
  found = meter.read(patch)
  kept.push((patch, found))
  reading.estimate(found)
}

fn check(meter: Meter, level: Level, tables: Correction, screen: Profile, aim: Target) -> Check {
  // What's reported is a reading of the screen, with this gray sent through the tables.
  claim result.level == level and Meter.read(patch: tables.gray(level)) returned result.reading
  claim identical(result.error_after, measured_error(aim, level, result.reading))

  found = meter.read(tables.gray(level))
  Check {
    level,
    reading: found,
    error_before: aim.error(level, screen.predict(css_color.gray(level).patch())),
    error_after: measured_error(aim, level, found),
  }
}

// A sensor that timed out could have seen anything up to its limit, so this takes the worst case.
fn measured_error(aim: Target, level: Level, found: Reading) -> F64 {
  var worst = 0.0
  for light in reading.extremes(found) { worst = max(worst, aim.error(level, light)) }
  worst
}
