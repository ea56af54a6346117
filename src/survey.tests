import ./exact
import ./halfway
import ./triple
import ./simulator/drawn { DrawnChannel, Percent, scaled_between }
import ./simulator/monitor { Bump, Channel, Monitor }

// These read the true light, so that only the choice of patches is under test.
fn surveyed(tolerance: Tolerance, light: fn(Patch) -> Xyz) -> Survey {
  run(profile.measure_mixer(light), 200.0, tolerance, light)
}

fn worst_miss(survey: Survey, light: fn(Patch) -> Xyz) -> F64 {
  var worst = 0.0
  for level in 0..256 {
    patch = css_color.gray(Level(level)).patch()
    worst = max(worst, color.difference(survey.profile.predict(patch), light(patch), 200.0))
  }

  worst
}

const always_measured: List<Level> = [0, 8, 16, 40, 64, 96, 128, 160, 192, 216, 240, 247, 255]

test "a screen that interpolates well gets no more patches" {
  screen = Monitor { contrast: 800.0, red: Channel { gamma: 1.8 }, blue: Channel { gain: 0.7 } }
  survey = surveyed(0.3, patch => screen.light(patch))
  expect survey.grays.map(gray => gray.level) == always_measured
  expect worst_miss(survey, patch => screen.light(patch)) < 1e-6
}

test "patches are added around a flaw, and nowhere else" {
  screen = Monitor { green: Channel { bumps: [Bump { at: 0.87, width: 0.08, height: 0.02 }] } }
  survey = surveyed(0.3, patch => screen.light(patch))
  added = survey.grays.filter(gray => not always_measured.has(gray.level))
  expect 0 < added.size <= 10
  expect added.all(gray => gray.level > 192)
  expect worst_miss(survey, patch => screen.light(patch)) < 0.3
}

test "a flaw in just the darkest or the lightest levels is noticed" {
  lifted = Channel { gamma: 2.1, bumps: [Bump { at: each(0.0, 1.0), width: 0.15, height: 0.02 }] }
  screen = Monitor { green: lifted, contrast: 3400.0 }
  survey = surveyed(0.3, patch => screen.light(patch))
  expect worst_miss(survey, patch => screen.light(patch)) < 0.3
}

fn srgb_screen(patch: Patch) -> Xyz {
  signals = triple.map(patch, drive => color.srgb_light(hardware.signal(drive)).pow(1.0 / 2.2))
  Monitor {}.light(triple.map(signals, signal => u16((signal * 65535.0).to_int_clamped(0, 65535))))
}

test "a screen with sRGB's curve gets its patches near black" {
  survey = surveyed(0.3, srgb_screen)
  expect survey.grays.all(gray => gray.level < 64 or always_measured.has(gray.level))
  expect worst_miss(survey, srgb_screen) < 0.3
}

test "a tighter tolerance takes more patches, and no level is read twice" {
  screen = Monitor { red: Channel { bumps: [Bump { at: 0.5, width: 0.6, height: 0.05 }] } }
  var fewer = 0
  for tolerance in [1.0, 0.01, 1e-300] {
    levels = surveyed(tolerance, patch => screen.light(patch)).grays.map(gray => gray.level)
    expect levels.size > fewer and levels.is_sorted() and Set.of(levels).size == levels.size
    fewer = levels.size
  }

  expect fewer == 256
}

test "a steep channel that's smooth isn't taken to have a corner" {
  steep = Channel { gamma: 3.0 }
  screen = Monitor { red: steep, green: steep, blue: steep }
  expect surveyed(1e-6, patch => screen.light(patch)).grays.map(gray => gray.level)
    == always_measured
}

test "the end of a flat stretch is found to the level, though its span's middle was predicted" {
  // The last level that's off is 26, and the first that's full is 230.
  (gamma, bump, flat_end) = each(
    (1.0, Bump { at: 0.0, width: 0.6, height: -0.11 }, 26),
    (2.6, Bump { at: 1.0, width: 0.3, height: 0.13 }, 229),
  )

  screen = Monitor { green: Channel { gamma, bumps: [bump] } }
  levels = surveyed(0.3, patch => screen.light(patch)).grays.map(gray => Int(gray.level))
  expect levels.has(flat_end) and levels.has(flat_end + 1) and levels.size <= 30
}

// The ΔE that's at stake between two levels, in the channels that come on or become full there.
fn corner_on(screen: Monitor, mixer: Mixer, low: Int, high: Int) -> F64 {
  [below, above] = [low, high].map(level => mixer.unmix(screen.light([u16(level * 257); 3])))
    else panic("there are two")
  var held = copy above
  for channel in 0..3 {
    comes_on = low > 0 and above[channel] > max(20.0 * below[channel], 0.0)
    fills = high < 255 and 1.0 - below[channel] > max(20.0 * (1.0 - above[channel]), 0.0)
    if comes_on or fills { held[channel] = below[channel] }
  }

  color.difference(mixer.mix(held), mixer.mix(above), 150.0)
}

// Replays the patches that were read, and judges each by what had been seen before it. Each has to
// be owed, and all that are owed have to be read.
fn expect_owed_patches(
  screen: Monitor,
  tolerance: Tolerance,
  shown: [Patch],
  edit levels: List<Int>,
  take owed: Set<Int>,
) {
  mixer = exact.mixer_of(screen)
  for patch in shown {
    level = Int(patch[0]) / 257
    expect patch == [u16(level * 257); 3] and owed.has(level)
    _ = owed.swap_remove(level)

    known =
      levels.map(seen => Gray { level: Level(seen), light: screen.light([u16(seen * 257); 3]) })
    miss = color.difference(profile.fit(mixer, known).predict(patch), screen.light(patch), 150.0)
    levels = (levels + [level]).sorted()
    at = levels.find(level) else panic("it was just added")
    for neighbor in [levels[at - 1], levels[at + 1]] {
      (low, high) = (min(neighbor, level), max(neighbor, level))
      is_poor = miss > tolerance or corner_on(screen, mixer, low, high) > tolerance
      if is_poor and high - low > 1 { owed.add((low + high) / 2) }
    }
  }

  expect owed.is_empty()
}

test "on any screen, patches are added beside each miss, at each corner and around each drive" (
  channels: [DrawnChannel; 3],
  strictness: Percent,
  drives: List<Drive>,
) {
  set_time_limit(120s)
  [red, green, blue] = triple.map(channels, channel => channel.channel())
  screen = Monitor { red, green, blue, contrast: 1000.0 }
  mixer = exact.mixer_of(screen)
  tolerance = scaled_between(0.05, 3.0, strictness)
  var shown = List<Patch>()
  var survey = run(mixer, 150.0, tolerance, patch => {
    shown.push(patch)
    screen.light(patch)
  })

  expect shown[..6] == [16, 64, 128, 192, 240, 255].map(level => [u16(level * 257); 3])
  var levels: List<Int> = [0, 16, 64, 128, 192, 240, 255]
  first_middles = Set.of([8, 40, 96, 160, 216, 247])
  expect_owed_patches(screen, tolerance, shown[6..], edit levels, first_middles)
  expect survey.grays.map(gray => Int(gray.level)) == levels

  shown.clear()
  _ = survey.refine_around(drives, 150.0, tolerance, patch => {
    shown.push(patch)
    screen.light(patch)
  })

  expect_owed_patches(screen, tolerance, shown, edit levels, halfway.levels_for(drives, levels))
  expect survey.grays.map(gray => Int(gray.level)) == levels
}

test "a miss of exactly the tolerance adds no patches, and the least bit more does" {
  // Only the last of the first patches is off the screen's plain curve.
  screen = Monitor {}
  mixer = exact.mixer_of(screen)
  flawed = Monitor { green: Channel { bumps: [Bump { at: 0.9686, width: 0.01, height: 0.005 }] } }
  grays = surveyed(1000.0, patch => flawed.light(patch)).grays
  miss = miss_of(grays[11], grays[..11] + grays[12..], mixer, 200.0)
  expect surveyed(miss, patch => flawed.light(patch)).grays.size == 13

  levels = surveyed(miss * 0.999999, patch => flawed.light(patch)).grays.map(gray => gray.level)
  expect levels.has(243) and levels.has(251)
}

fn plain_light(patch: Patch) -> Xyz { Monitor {}.light(patch) }

// The levels that are read when a plain screen's survey is refined around these drives.
fn levels_added_for(drives: [Drive]) -> List<Int> {
  var survey = surveyed(0.3, plain_light), levels = List<Int>()
  has_added = survey.refine_around(drives, 200.0, 0.3, patch => {
    levels.push(Int(patch[0]) / 257)
    plain_light(patch)
  })

  expect has_added == (levels.size > 0)
  levels
}

test "each span that a drive lies in gets one patch, halfway" {
  expect levels_added_for([]) == []
  expect levels_added_for([70 * 257, 200 * 257, 90 * 257]) == [80, 204]
}

test "a drive that's exactly on a gray takes the span above, or for white the one below" {
  expect levels_added_for([96 * 257 - 1]) == [80]
  expect levels_added_for([96 * 257]) == [112]
  expect levels_added_for([0]) == [4]
  expect levels_added_for([65535]) == [251]
}

test "a drive between two neighboring levels gets no patch" {
  var survey = surveyed(0.3, plain_light)
  while survey.refine_around([1000], 200.0, 0.3, plain_light) {}
  expect survey.grays.map(gray => gray.level) == [0, 2, 3, 4] + always_measured[1..]
}
