import ./exact
import ./halfway
import ./hardware { Pause, Probe, Screen }
import ./simulator/bench { Bench }
import ./simulator/drawn {
  DrawnChannel, DrawnFlicker, DrawnPanel, DrawnPower, Percent, between, scaled_between,
}
import ./simulator/fixtures { bumped, samples, washed_out }
import ./simulator/monitor { Bump, Channel, Gamut, Monitor }
import ./triple

// A calibration, and every patch that it showed. A target that's given is aimed for as in a match.
// It also checks that no reading began while the screen was still changing.
fn watched(
  screen: Monitor,
  tolerance: Tolerance = 0.3,
  brightness: F64? = none,
  given: Target? = none,
) -> (Calibration, List<Patch>) {
  var bench = Bench(screen)
  outcome = with Screen, Pause, Probe = edit bench {
    prepared = meter.prepare()
    timing_patches = Screen.show.calls.size
    done = match given {
      none => run(prepared, brightness, tolerance)
      some(aim) => finish(prepared, begin(prepared), aim, tolerance)
    }

    (done, Screen.show.calls[timing_patches..].map(call => call.args.patch))
  }

  expect bench.early_readings == 0
  outcome
}

fn calibrated(screen: Monitor, tolerance: Tolerance = 0.3, brightness: F64? = none) -> Calibration {
  watched(screen, tolerance, brightness).0
}

fn times_checked(done: Calibration, shown: [Patch]) -> Int {
  (shown.size - done.test_patches.size) / 20
}

// What the simulator knows that a corrected gray looks like, with no probe in the way.
fn true_light(screen: Monitor, done: Calibration, level: Int) -> color.Xyz {
  screen.light(done.correction.gray(Level(level)))
}

fn true_error(screen: Monitor, done: Calibration, level: Int) -> F64 {
  done.target.error(Level(level), true_light(screen, done, level))
}

test "every gray of each sample is corrected, from few patches" {
  screen = samples()[each(0..4)]
  done = calibrated(screen)
  expect done.test_patches.size <= 32
  for level in 0..256 { expect true_error(screen, done, level) < 0.5 }
}

test "the samples agree on their grays, once they're corrected to one brightness" {
  (one, other) = (samples()[each(0..4)], samples()[each(0..4)])
  (one_done, other_done) =
    (calibrated(one, brightness: 120.0), calibrated(other, brightness: 120.0))

  // Darker grays than these show the screens' blacks, which no table can change.
  for level in 48..256 {
    lights = (true_light(one, one_done, level), true_light(other, other_done, level))
    expect color.difference(lights.0, lights.1, 120.0) < 1.0
  }
}

test "the report shows a flaw that the test patches missed, if it's within the tolerance" {
  // It lies between the grays 96 and 128, and under the check at level 120.
  done = calibrated(Monitor { green: bumped(0.47, 0.025, 0.02) }, 5.0)
  expect done.test_patches.size == 16
  expect done.checks.filter(check => check.error_after > 1.0).map(check => check.level) == [120]
}

test "the patches that are reported are all that the screen was shown" {
  (done, shown) = watched(samples()[each(0..4)])
  expect shown
    == done.test_patches.map(((patch, _)) => patch)
      + done.checks.map(check => done.correction.gray(check.level))
}

test "a sensor that timed out counts as the worse of no light and its limit" (
  sensor: Percent,
  level: Level,
) {
  aim = Target { black: 0.0, white: 0.5 }
  var found: Reading = [:measured(0.001); 3], dark = [0.001; 3], lit = [0.001; 3]
  (found[sensor % 3], dark[sensor % 3], lit[sensor % 3]) = (:below_range(0.002), 0.0, 0.002)
  expect measured_error(aim, level, found) == max(aim.error(level, dark), aim.error(level, lit))
}

test "a gray that should be lit but timed out counts as its whole error" {
  dark: Reading = [:below_range(0.001); 3]
  expect measured_error(Target { black: 0.0, white: 100.0 }, 255, dark).is_near(100.0, 0.001)
}

// Whether the weakest channel holds a neutral white to twice the light of black, within the noise.
fn is_washed_out(screen: Monitor) -> Bool {
  mixer = exact.mixer_of(screen)
  mixer.unmix(color.neutral(2.01 * mixer.black[1])).any(amount => amount > 1.0)
}

test "a screen is refused if its black outshines half of any neutral white" {
  expect is_washed_out(washed_out)
  expect calibrated(washed_out) fails target.Problem.no_neutral_white
}

// A sensor that timed out counts at its worst, so it can overstate an error by what its limit
// hides.
fn expect_true_errors(screen: Monitor, done: Calibration) {
  for check in done.checks {
    [x, y, z] = triple.map(check.reading, value => value.bounds().1 - value.bounds().0)
    hidden = color.difference([x, 0.0, z], [0.0, y, 0.0], done.target.white)
    expect -0.3 <= check.error_after - true_error(screen, done, check.level) <= max(0.3, hidden)
  }
}

test "on any screen, the reported errors are the true ones" (
  channels: [DrawnChannel; 3],
  brightness: Percent,
  contrast: Percent?,
  backlight: DrawnFlicker?,
  lag_ms: u8,
  response_ms: u8,
) {
  set_time_limit(120s)
  screen = Monitor {
    brightness: between(100.0, 2000.0, brightness),
    contrast: contrast.map(percent => between(50.0, 5000.0, percent)),
    red: channels[0].channel(),
    green: channels[1].channel(),
    blue: channels[2].channel(),
    flicker: backlight?.flicker(),
    lag_ms,
    response_ms,
  }

  done = calibrated(screen) catch target.Problem(problem) {
    expect problem is :no_neutral_white and is_washed_out(screen)
    return
  }

  expect_true_errors(screen, done)
}

test "the error before is right where a channel dips below its light at drive 0" {
  done = calibrated(Monitor { blue: bumped(0.0, 0.05, 0.1) })
  expect done.checks[2].level == 10 and done.checks[2].error_before.is_near(2.51, 0.3)
  expect done.checks[3].level == 15 and done.checks[3].error_before.is_near(2.95, 0.3)
}

test "on any screen, a checked gray that's a test patch has that reading's error before" (
  channels: [DrawnChannel; 3],
  lift: DrawnChannel,
  contrast: Percent?,
  is_thorough: Bool,
) {
  set_time_limit(120s)
  [red, green, drawn_blue] = triple.map(channels, channel => channel.channel())

  // A flaw at black is seldom drawn by chance.
  at_black = lift.channel().bumps.map(bump => Bump { ..bump, at: 0.0 })
  blue = Channel { ..drawn_blue, bumps: drawn_blue.bumps + at_black }
  screen = Monitor { red, green, blue, contrast: contrast.map(step => between(50.0, 5000.0, step)) }
  if is_washed_out(screen) { return }
  done = calibrated(screen, if is_thorough { 1e-9 } else { 0.3 })
  for check in done.checks {
    for (patch, found) in done.test_patches {
      if patch != css_color.gray(check.level).patch() or reading.has_timed_out(found) { continue }
      expect check.error_before.is_near(measured_error(done.target, check.level, found), 0.001)
    }
  }
}

test "beside a dim white, a black that timed out is reported at its worst" {
  dim = Channel { gain: 0.25, gamma: 1.0 }
  sagging = Channel { ..dim, bumps: [Bump { at: 1.0, width: 0.01, height: -0.25 }] }
  screen = Monitor { brightness: 100.0, red: sagging, green: dim, blue: dim }
  done = calibrated(screen)
  expect done.checks[0].error_after.is_near(0.33, 0.01) and true_error(screen, done, 0) < 0.03
  expect_true_errors(screen, done)
}

// What the tables should give is worked out here from the simulator's true light, with nothing from
// the target or the profile that they were built from.
data Ideal { black: color.Xyz, primaries: color.Primaries, white: F64 }

fn Ideal.new(screen: Monitor) -> Ideal {
  black = screen.light([0, 0, 0])
  primaries = color.Primaries {
    red: color.minus(screen.light([65535, 0, 0]), black),
    green: color.minus(screen.light([0, 65535, 0]), black),
    blue: color.minus(screen.light([0, 0, 65535]), black),
  }

  // The white is the brightest neutral that needs no more of any channel than it has.
  var white = 0.0, step = 2048.0
  while step > 1e-6 {
    needed = primaries.unmix(color.minus(color.neutral(white + step), black))
    if needed.all(amount => amount <= 1.0) { white += step }
    step /= 2.0
  }

  Ideal { black, primaries, white }
}

// A level's gray on sRGB's curve. A tinted black can have too much of a channel for the darkest
// grays, and then the best that a table can do is to leave that channel off.
fn Ideal.light(self, level: Int) -> color.Xyz {
  gray = color.neutral(@black[1] + (@white - @black[1]) * color.srgb_light(F64(level) / 255.0))
  needed = @primaries.unmix(color.minus(gray, @black))
  color.plus(@black, @primaries.mix(triple.map(needed, amount => max(amount, 0.0))))
}

fn expect_every_gray_corrected(screen: Monitor, most_patches: Int) {
  done = calibrated(screen)
  expect done.test_patches.size <= most_patches
  expect_corrected(screen, done)
}

// Level 0 is left out, as it's proved to be the screen's own black.
fn expect_corrected(screen: Monitor, done: Calibration) {
  ideal = Ideal(screen)
  for level in 1..256 {
    expect color.difference(true_light(screen, done, level), ideal.light(level), ideal.white) < 1.0
  }
}

test "whatever a screen's gains and gammas, every gray is corrected too well to see" (
  panel: DrawnPanel,
  channels: [DrawnPower; 3],
) {
  set_time_limit(120s)
  screen = panel.screen(triple.map(channels, power => power.channel(least_gain: 0.25)))
  expect_every_gray_corrected(screen, most_patches: 24)
}

test "a dimmed screen with short flashes is corrected, and its reported errors are true" {
  (brightness, hz, duty, gain) =
    each((130.0, 847.0, 0.1, 0.3), (140.0, 1057.0, 0.05, 0.5), (100.0, 848.0, 0.1, 0.6))
  screen = Monitor { brightness, flicker: monitor.Flicker { hz, duty }, red: Channel { gain } }
  expect_every_gray_corrected(screen, most_patches: 24)
  expect_true_errors(screen, calibrated(screen))
}

// A weak, steep channel is a small part of each dark gray beside a strong, shallow one. So this is
// where an error in a reading does the most harm.
test "no flicker takes a dim, lopsided screen outside the bounds" (
  brightness: Percent,
  backlight: DrawnFlicker,
) {
  set_time_limit(120s)
  screen = Monitor {
    brightness: between(100.0, 200.0, brightness),
    red: Channel { gain: 0.25, gamma: 3.0 },
    green: Channel { gamma: 1.0 },
    flicker: monitor.Flicker {
      hz: backlight.flicker().hz,
      duty: scaled_between(0.05, 1.0, backlight.duty),
      depth: between(0.0, 1.0, 100 - backlight.depth),
    },
  }

  done = calibrated(screen)
  expect_corrected(screen, done)
  expect_true_errors(screen, done)
}

// A search found these. The last is too fast for its period to be found.
test "slow or fast short flashes don't spoil a lopsided screen" {
  (brightness, hz, red, green, blue) = each(
    (101.66, 27.79, (0.25, 2.89), (0.992, 1.0), (0.766, 1.72)),
    (102.9, 2413.86, (0.25, 2.93), (1.0, 1.0), (0.349, 1.18)),
    (112.49, 5014.75, (0.999, 1.02), (0.25, 2.79), (0.25, 3.0)),
  )

  screen = Monitor {
    brightness,
    gamut: each(Gamut.all),
    red: Channel { gain: red.0, gamma: red.1 },
    green: Channel { gain: green.0, gamma: green.1 },
    blue: Channel { gain: blue.0, gamma: blue.1 },
    flicker: monitor.Flicker { hz, duty: 0.05 },
  }

  expect_corrected(screen, calibrated(screen))
}

// A narrower flaw can hide between the patches and the checked grays.
test "on an ordinary screen with broad flaws, every gray is corrected too well to see" (
  panel: DrawnPanel,
  channels: [[Percent; 5]; 3],
) {
  set_time_limit(120s)
  screen = panel.screen(triple.map(channels, ([gain, gamma, at, width, height]) => Channel {
    gain: between(0.7, 1.0, gain),
    gamma: between(1.8, 2.8, gamma),
    bumps: [
      Bump {
        at: between(0.0, 1.0, at),
        width: between(0.25, 1.0, width),
        height: between(-0.04, 0.04, height),
      },
    ],
  }))

  expect_every_gray_corrected(screen, most_patches: 48)
}

test "a channel whose light dips on the way up is corrected" {
  dip = each(
    Bump { at: 0.4, width: 0.15, height: 0.2 },
    Bump { at: 0.6, width: 0.1, height: -0.25 },
  )
  expect_every_gray_corrected(Monitor { green: Channel { bumps: [dip] } }, most_patches: 52)
}

// Whether the drive that a level needs on the default screen is two levels or more outside a bump.
fn is_clear_of(bump: Bump, level: Int) -> Bool {
  signal = color.srgb_light(F64(level) / 255.0).pow(1.0 / 2.2)
  (signal - bump.at).abs() >= bump.width + 2.0 / 255.0
}

test "a steep dip spoils no gray that's clear of it" {
  dip = Bump { at: 0.15, width: 0.01, height: -0.25 }
  screen = Monitor { green: Channel { bumps: [dip] } }
  done = calibrated(screen, each(0.3, 1e-9))
  for level in 0..256 {
    expect not is_clear_of(dip, level) or true_error(screen, done, level) < 1.0
  }
}

// Most of these bumps are narrow, as the steep ones are the hardest.
test "with every level measured, no bump spoils a gray that's clear of it" (
  channel: Percent,
  place: u16,
  narrowness: [Percent; 2],
  depth: Percent,
) {
  set_time_limit(120s)
  width = 0.01 * 49.0.pow(F64(narrowness[0] * narrowness[1]) / 10_000.0)
  at = width + (1.0 - 2.0 * width) * F64(place % 999 + 1) / 1000.0
  for sign in [-1.0, 1.0] {
    bump = Bump { at, width, height: sign * between(0.0, 0.25, 100 - depth) }
    screen = fixtures.with_channel(channel % 3, Channel { bumps: [bump] })
    done = calibrated(screen, 1e-9)
    for level in 0..256 {
      expect not is_clear_of(bump, level) or true_error(screen, done, level) < 1.0
    }
  }
}

test "a channel that crushes its black or clips its white is corrected" {
  green = each(
    Channel { gamma: 1.0, bumps: [Bump { at: 0.0, width: 0.6, height: -0.11 }] },
    Channel { gain: 0.8, gamma: 2.6, bumps: [Bump { at: 1.0, width: 0.3, height: 0.13 }] },
  )

  expect_every_gray_corrected(Monitor { green }, most_patches: 32)
}

test "a flaw that only a checked gray shows is corrected" {
  screen = each(
    Monitor { green: bumped(0.31, 0.06, 0.02) },
    Monitor { red: bumped(0.56, 0.06, -0.03) },
    Monitor { blue: bumped(0.69, 0.05, 0.04) },
    Monitor { green: bumped(0.46, 0.03, 0.04) },
  )

  expect_every_gray_corrected(screen, most_patches: 48)
}

// A narrow bump on one channel, within five levels of a gray that's checked.
data DrawnFlaw { channel: Percent, gray: Percent, offset: Percent, width: Percent, depth: Percent }

fn DrawnFlaw.screen(self, deepest: F64) -> Monitor {
  level = F64(check_levels[@gray % 20]) + between(-5.0, 5.0, @offset)
  flawed = bumped(
    (level / 255.0).clamp(0.0, 1.0),
    scaled_between(0.01, 0.1, @width),
    between(-deepest, deepest, @depth),
  )

  fixtures.with_channel(@channel % 3, flawed)
}

test "no checked gray is left visibly wrong by a shallow flaw, unless it went back four times" (
  flaw: DrawnFlaw,
) {
  set_time_limit(120s)
  screen = flaw.screen(deepest: 0.04)
  (done, shown) = watched(screen)
  if times_checked(done, shown) == 5 { return }
  ideal = Ideal(screen)
  for check in done.checks[1..] {
    light = true_light(screen, done, check.level)
    expect color.difference(light, ideal.light(check.level), ideal.white) < 1.0
  }
}

// A bench always does the same, so a new one gives the readings that a calibration got.
fn read_again(screen: Monitor, shown: [Patch]) -> List<(Patch, Reading)> {
  with Screen, Pause, Probe = Bench(screen) {
    prepared = meter.prepare()
    shown.map(patch => (patch, prepared.read(patch)))
  }
}

// The first four test patches are black and the primaries, and the rest are grays.
fn grays_of(test_patches: [(Patch, Reading)]) -> List<profile.Gray> {
  (test_patches[..1] + test_patches[4..])
    .map(((patch, found)) => profile.Gray {
      level: Level(patch[0] / 257),
      light: reading.estimate(found),
    })
    .sorted_by(gray => gray.level)
}

fn profile_of(test_patches: [(Patch, Reading)]) -> Profile {
  mixer = profile.measure_mixer(patch => {
    (_, found) = test_patches.first_where(((read, _)) => read == patch) else panic("it was read")
    reading.estimate(found)
  })

  profile.fit(mixer, grays_of(test_patches))
}

// Replays all that a calibration showed, and judges each step by what had been read before it.
// Returns how many times it went back. survey.tests judges the patches that follow from a new one.
fn replayed(screen: Monitor, tolerance: Tolerance, shared_black: F64? = none) -> Int {
  given = shared_black.map(black => Target { black, white: 120.0, corrects_black: true })
  (done, shown) = watched(screen, tolerance, given: given)
  seen = read_again(screen, shown)
  var kept = copy seen[..4], at = 4, owed = Set<Int>()
  for times_back in 0..=4 {
    // The test patches end where a check begins.
    check_at = seen[at..].find_where(read => not done.test_patches[kept.size..].has(read))
    added = seen[at..][..check_at else panic("the tables weren't checked")]
    expect Set.of(added[..owed.size].map(((patch, _)) => Int(patch[0]) / 257)) == owed
    kept.extend(added)
    checked = seen[at + added.size..][..20]
    at += added.size + 20

    curves = profile_of(kept)
    tables = correction.build(curves, done.target)
    expect checked.map(((patch, _)) => patch) == check_levels.map(level => tables.gray(level))

    var drives = List<Drive>()
    for (patch, found) in checked[if shared_black is none { 1 } else { 0 }..] {
      miss = color.difference(curves.predict(patch), reading.estimate(found), done.target.white)
      if miss > tolerance { drives.extend(patch) }
    }

    levels = grays_of(kept).map(gray => Int(gray.level))
    expect Set.of(levels).size == levels.size
    owed = halfway.levels_for(drives, levels)
    if owed.is_empty() or times_back == 4 {
      expect at == seen.size and done.test_patches == kept and done.correction.csv() == tables.csv()
      expect done.checks.map(check => check.reading) == checked.map(((_, found)) => found)
      return times_back
    }
  }

  panic("the last round returns")
}

test "on any screen, it goes back where a checked gray calls for a patch, and nowhere else" (
  flaw: DrawnFlaw,
  contrast: Percent?,
  noise: Percent,
  strictness: Percent,
  shared_black: Percent?,
) {
  set_time_limit(120s)
  screen = Monitor {
    ..flaw.screen(deepest: 0.25),
    contrast: contrast.map(percent => scaled_between(50.0, 5000.0, percent)),
    noise: scaled_between(0.0001, 0.01, noise),
  }

  black = shared_black.map(percent => between(0.0, 10.0, percent))
  _ = replayed(screen, scaled_between(0.1, 3.0, strictness), black)
}

test "it goes back until no gray calls for a patch, but four times at most" {
  expect replayed(Monitor { blue: bumped(0.69, 0.05, 0.04) }, 0.3) == 1
  expect replayed(Monitor { green: bumped(0.31, 0.06, 0.02) }, 0.3) == 2

  // Noise mispredicts some gray in every check.
  expect replayed(Monitor { noise: 0.01 }, 0.2) == 4
}

test "a black that's corrected can be the only gray to call for a patch" {
  screen = Monitor { brightness: 121.0, green: bumped(0.12, 0.01, 0.006) }
  (done, _) = watched(screen, given: Target { black: 1.2, white: 120.0 })
  expect done.test_patches.size == 16
  expect replayed(screen, 0.3, shared_black: 1.2) > 0
}

test "a tint that was predicted calls for no patch" {
  screen = Monitor { contrast: 50.0, blue: Channel { gain: 0.25 }, red: Channel { gain: 0.25 } }
  expect calibrated(screen).checks[1].error_after > 1.0
  expect replayed(screen, 0.3) == 0
}

test "a gray but black is mispredicted by more than the tolerance, and a timeout counts as half" {
  screen = Monitor {}
  (tables, aim) = exact.corrected(screen)
  curves = exact.profile_of(screen, aim.white)
  timed_out: Reading = [:below_range(2.0); 3]
  checks = [0, 5].map(level => Check {
    level: Level(level),
    reading: timed_out,
    error_before: 0.0,
    error_after: 0.0,
  })

  miss = color.difference(curves.predict(tables.gray(5)), [1.0; 3], aim.white)
  expect mispredicted_drives(checks, tables, curves, aim, miss) == []
  expect mispredicted_drives(checks, tables, curves, aim, miss * 0.999999) == tables.gray(5)[..]

  // A black that's corrected is judged like any other gray.
  raised = Target { ..aim, corrects_black: true }
  expect mispredicted_drives(checks, tables, curves, raised, miss * 0.999999)
    == tables.gray(0)[..] + tables.gray(5)[..]
}

// The nearest that a level's drives could come to its ideal, if each were moved by up to a level.
fn best_within_a_level(screen: Monitor, ideal: Ideal, drives: Patch, level: Int) -> color.Xyz {
  [wanted, least, most] = triple.map(
    [
      ideal.light(level),
      screen.light(triple.map(drives, drive => drive.saturating_sub(257))),
      screen.light(triple.map(drives, drive => drive.saturating_add(257))),
    ],
    light => ideal.primaries.unmix(color.minus(light, ideal.black)),
  )

  amounts = triple.filled_by(channel => min(max(wanted[channel], least[channel]), most[channel]))
  color.plus(ideal.black, ideal.primaries.mix(amounts))
}

// Patches are whole levels, so they can only place the end of a flat stretch to within a level. A
// bad prediction can look good at a few depths only, so each drawn screen is tried at many.
test "however a channel crushes or clips, each drive is within a level of correcting its gray" (
  flawed: [Bool; 3],
  is_clipped: Bool,
  gamma: Percent,
  width: Percent,
) {
  set_time_limit(120s)
  reach = between(0.05, 1.0, width)
  for depth in 4..=100 by 4 {
    // A deeper bump would make the light fall.
    height = between(0.0, min(0.25, 0.6 * reach), Percent(depth))
    bump = if is_clipped {
      Bump { at: 1.0, width: reach, height }
    } else {
      Bump { at: 0.0, width: reach, height: -height }
    }

    [red, green, blue] = triple.map(flawed, is_flawed => {
      if is_flawed {
        Channel { gamma: between(1.0, 3.0, gamma), bumps: [bump] }
      } else {
        Channel {}
      }
    })

    screen = Monitor { red, green, blue }
    (tables, ideal) = (exact.corrected(screen).0, Ideal(screen))
    for level in 1..256 {
      best = best_within_a_level(screen, ideal, tables.gray(Level(level)), level)
      expect color.difference(best, ideal.light(level), ideal.white) < 1.0
    }
  }
}
