// When a calibration goes back for more patches, and where it puts them.
import ../calibration
import ../color
import ../correction
import ../css_color { Level }
import ../halfway
import ../hardware { Drive, Patch, Pause, Probe, Screen }
import ../meter
import ../profile { Profile }
import ../reading { Reading }
import ../simulator/bench { Bench }
import ../simulator/drawn { Percent, between, scaled_between }
import ../simulator/fixtures { bumped }
import ../simulator/monitor { Channel, Monitor }
import ../survey { Tolerance }
import ../target { Target }
import ./setup { DrawnFlaw, calibrated, watched }

// A bench always does the same, so a new one gives the readings that a calibration got.
fn read_again(screen: Monitor, shown: [Patch]) -> List<(Patch, Reading)> {
  with Screen, Pause, Probe = Bench(screen) {
    prepared = meter.prepare()
    shown.map(patch => (patch, prepared.read(patch)))
  }
}

// The first four test patches are black and the primaries, and the rest are grays.
fn grays_of(test_patches: [(Patch, Reading)]) -> List<profile.Gray> {
  (test_patches[..1] + test_patches[4..])
    .map(((patch, found)) => profile.Gray {
      level: Level(patch[0] / 257),
      light: reading.estimate(found),
    })
    .sorted_by(gray => gray.level)
}

fn profile_of(test_patches: [(Patch, Reading)]) -> Profile {
  mixer = profile.measure_mixer(patch => {
    (_, found) = test_patches.first_where(((read, _)) => read == patch) else panic("it was read")
    reading.estimate(found)
  })

  profile.fit(mixer, grays_of(test_patches))
}

// Replays all that a calibration showed, and judges each step by what had been read before it.
// Returns how many times it went back. survey.tests judges the patches that follow from a new one.
fn replayed(screen: Monitor, tolerance: Tolerance, shared_black: F64? = none) -> Int {
  given = shared_black.map(black => Target { black, white: 120.0, corrects_black: true })
  (done, shown) = watched(screen, tolerance, given: given)
  seen = read_again(screen, shown)
  var kept = copy seen[..4], at = 4, owed = Set<Int>()
  for times_back in 0..=4 {
    // The test patches end where a check begins.
    check_at = seen[at..].find_where(read => not done.test_patches[kept.size..].has(read))
    added = seen[at..][..check_at else panic("the tables weren't checked")]
    expect Set.of(added[..owed.size].map(((patch, _)) => Int(patch[0]) / 257)) == owed
    kept.extend(added)
    checked = seen[at + added.size..][..20]
    at += added.size + 20

    curves = profile_of(kept)
    tables = correction.build(curves, done.target)
    expect checked.map(((patch, _)) => patch)
      == calibration.check_levels.map(level => tables.gray(level))

    var drives = List<Drive>()
    for (patch, found) in checked[if shared_black is none { 1 } else { 0 }..] {
      miss = color.difference(curves.predict(patch), reading.estimate(found), done.target.white)
      if miss > tolerance { drives.extend(patch) }
    }

    levels = grays_of(kept).map(gray => Int(gray.level))
    expect Set.of(levels).size == levels.size
    owed = halfway.levels_for(drives, levels)
    if owed.is_empty() or times_back == 4 {
      expect at == seen.size and done.test_patches == kept and done.correction.csv() == tables.csv()
      expect done.checks.map(check => check.reading) == checked.map(((_, found)) => found)
      return times_back
    }
  }

  panic("the last round returns")
}

test "on any screen, it goes back where a checked gray calls for a patch, and nowhere else" (
  flaw: DrawnFlaw,
  contrast: Percent?,
  noise: Percent,
  strictness: Percent,
  shared_black: Percent?,
) {
  set_time_limit(120s)
  screen = Monitor {
    ..flaw.screen(deepest: 0.25),
    contrast: contrast.map(percent => scaled_between(50.0, 5000.0, percent)),
    noise: scaled_between(0.0001, 0.01, noise),
  }

  black = shared_black.map(percent => between(0.0, 10.0, percent))
  _ = replayed(screen, scaled_between(0.1, 3.0, strictness), black)
}

test "it goes back until no gray calls for a patch, but four times at most" {
  expect replayed(Monitor { blue: bumped(0.69, 0.05, 0.04) }, 0.3) == 1
  expect replayed(Monitor { green: bumped(0.31, 0.06, 0.02) }, 0.3) == 2

  // Noise mispredicts some gray in every check.
  expect replayed(Monitor { noise: 0.01 }, 0.2) == 4
}

test "a black that's corrected can be the only gray to call for a patch" {
  screen = Monitor { brightness: 121.0, green: bumped(0.12, 0.01, 0.006) }
  done = watched(screen, given: Target { black: 1.2, white: 120.0 }).0
  expect done.test_patches.size == 16
  expect replayed(screen, 0.3, shared_black: 1.2) > 0
}

test "a tint that was predicted calls for no patch" {
  screen = Monitor { contrast: 50.0, blue: Channel { gain: 0.25 }, red: Channel { gain: 0.25 } }
  expect calibrated(screen).checks[1].error_after > 1.0
  expect replayed(screen, 0.3) == 0
}
