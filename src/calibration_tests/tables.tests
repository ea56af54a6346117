// How well the tables correct a screen, going by the simulator's true light.
import ../calibration { Calibration }
import ../color
import ../css_color { Level }
import ../exact
import ../hardware { Patch }
import ../simulator/drawn { DrawnFlicker, DrawnPanel, DrawnPower, Percent, between, scaled_between }
import ../simulator/fixtures { bumped, samples }
import ../simulator/monitor { Bump, Channel, Gamut, Monitor }
import ../triple
import ./ideal { Ideal }
import ./setup { DrawnFlaw, calibrated, expect_true_errors, true_error, true_light, watched }

// Level 0 is left out, as it's proved to be the screen's own black.
fn expect_corrected(screen: Monitor, done: Calibration) {
  ideal = Ideal(screen)
  for level in 1..256 {
    expect color.difference(true_light(screen, done, level), ideal.light(level), ideal.white) < 1.0
  }
}

fn expect_every_gray_corrected(screen: Monitor, most_patches: Int) {
  done = calibrated(screen)
  expect done.test_patches.size <= most_patches
  expect_corrected(screen, done)
}

test "every gray of each sample is corrected, from few patches" {
  screen = samples()[each(0..4)]
  done = calibrated(screen)
  expect done.test_patches.size <= 32
  for level in 0..256 { expect true_error(screen, done, level) < 0.5 }
}

test "the samples agree on their grays, once they're corrected to one brightness" {
  (one, other) = (samples()[each(0..4)], samples()[each(0..4)])
  (one_done, other_done) =
    (calibrated(one, brightness: 120.0), calibrated(other, brightness: 120.0))

  // Darker grays than these show the screens' blacks, which no table can change.
  for level in 48..256 {
    lights = (true_light(one, one_done, level), true_light(other, other_done, level))
    expect color.difference(lights.0, lights.1, 120.0) < 1.0
  }
}

test "whatever a screen's gains and gammas, every gray is corrected too well to see" (
  panel: DrawnPanel,
  channels: [DrawnPower; 3],
) {
  set_time_limit(120s)
  screen = panel.screen(triple.map(channels, power => power.channel(least_gain: 0.25)))
  expect_every_gray_corrected(screen, most_patches: 24)
}

test "a dimmed screen with short flashes is corrected, and its reported errors are true" {
  (brightness, hz, duty, gain) =
    each((130.0, 847.0, 0.1, 0.3), (140.0, 1057.0, 0.05, 0.5), (100.0, 848.0, 0.1, 0.6))
  screen = Monitor { brightness, flicker: monitor.Flicker { hz, duty }, red: Channel { gain } }
  expect_every_gray_corrected(screen, most_patches: 24)
  expect_true_errors(screen, calibrated(screen))
}

// A weak, steep channel is a small part of each dark gray beside a strong, shallow one. So this is
// where an error in a reading does the most harm.
test "no flicker takes a dim, lopsided screen outside the bounds" (
  brightness: Percent,
  backlight: DrawnFlicker,
) {
  set_time_limit(120s)
  screen = Monitor {
    brightness: between(100.0, 200.0, brightness),
    red: Channel { gain: 0.25, gamma: 3.0 },
    green: Channel { gamma: 1.0 },
    flicker: monitor.Flicker {
      hz: backlight.flicker().hz,
      duty: scaled_between(0.05, 1.0, backlight.duty),
      depth: between(0.0, 1.0, 100 - backlight.depth),
    },
  }

  done = calibrated(screen)
  expect_corrected(screen, done)
  expect_true_errors(screen, done)
}

// A search found these. The last is too fast for its period to be found.
test "slow or fast short flashes don't spoil a lopsided screen" {
  (brightness, hz, red, green, blue) = each(
    (101.66, 27.79, (0.25, 2.89), (0.992, 1.0), (0.766, 1.72)),
    (102.9, 2413.86, (0.25, 2.93), (1.0, 1.0), (0.349, 1.18)),
    (112.49, 5014.75, (0.999, 1.02), (0.25, 2.79), (0.25, 3.0)),
  )

  screen = Monitor {
    brightness,
    gamut: each(Gamut.all),
    red: Channel { gain: red.0, gamma: red.1 },
    green: Channel { gain: green.0, gamma: green.1 },
    blue: Channel { gain: blue.0, gamma: blue.1 },
    flicker: monitor.Flicker { hz, duty: 0.05 },
  }

  expect_corrected(screen, calibrated(screen))
}

// A narrower flaw can hide between the patches and the checked grays.
test "on an ordinary screen with broad flaws, every gray is corrected too well to see" (
  panel: DrawnPanel,
  channels: [[Percent; 5]; 3],
) {
  set_time_limit(120s)
  screen = panel.screen(triple.map(channels, ([gain, gamma, at, width, height]) => Channel {
    gain: between(0.7, 1.0, gain),
    gamma: between(1.8, 2.8, gamma),
    bumps: [
      Bump {
        at: between(0.0, 1.0, at),
        width: between(0.25, 1.0, width),
        height: between(-0.04, 0.04, height),
      },
    ],
  }))

  expect_every_gray_corrected(screen, most_patches: 48)
}

test "a channel whose light dips on the way up is corrected" {
  dip = each(
    Bump { at: 0.4, width: 0.15, height: 0.2 },
    Bump { at: 0.6, width: 0.1, height: -0.25 },
  )
  expect_every_gray_corrected(Monitor { green: Channel { bumps: [dip] } }, most_patches: 52)
}

// Whether the drive that a level needs on the default screen is two levels or more outside a bump.
fn is_clear_of(bump: Bump, level: Int) -> Bool {
  signal = color.srgb_light(F64(level) / 255.0).pow(1.0 / 2.2)
  (signal - bump.at).abs() >= bump.width + 2.0 / 255.0
}

test "a steep dip spoils no gray that's clear of it" {
  dip = Bump { at: 0.15, width: 0.01, height: -0.25 }
  screen = Monitor { green: Channel { bumps: [dip] } }
  done = calibrated(screen, each(0.3, 1e-9))
  for level in 0..256 {
    expect not is_clear_of(dip, level) or true_error(screen, done, level) < 1.0
  }
}

// Most of these bumps are narrow, as the steep ones are the hardest.
test "with every level measured, no bump spoils a gray that's clear of it" (
  channel: Percent,
  place: u16,
  narrowness: [Percent; 2],
  depth: Percent,
) {
  set_time_limit(120s)
  width = 0.01 * 49.0.pow(F64(narrowness[0] * narrowness[1]) / 10_000.0)
  at = width + (1.0 - 2.0 * width) * F64(place % 999 + 1) / 1000.0
  for sign in [-1.0, 1.0] {
    bump = Bump { at, width, height: sign * between(0.0, 0.25, 100 - depth) }
    screen = fixtures.with_channel(channel % 3, Channel { bumps: [bump] })
    done = calibrated(screen, 1e-9)
    for level in 0..256 {
      expect not is_clear_of(bump, level) or true_error(screen, done, level) < 1.0
    }
  }
}

test "a flaw that only a checked gray shows is corrected" {
  screen = each(
    Monitor { green: bumped(0.31, 0.06, 0.02) },
    Monitor { red: bumped(0.56, 0.06, -0.03) },
    Monitor { blue: bumped(0.69, 0.05, 0.04) },
    Monitor { green: bumped(0.46, 0.03, 0.04) },
  )

  expect_every_gray_corrected(screen, most_patches: 48)
}

fn times_checked(done: Calibration, shown: [Patch]) -> Int {
  (shown.size - done.test_patches.size) / 20
}

test "no checked gray is left visibly wrong by a shallow flaw, unless it went back four times" (
  flaw: DrawnFlaw,
) {
  set_time_limit(120s)
  screen = flaw.screen(deepest: 0.04)
  (done, shown) = watched(screen)
  if times_checked(done, shown) == 5 { return }
  ideal = Ideal(screen)
  for check in done.checks[1..] {
    light = true_light(screen, done, check.level)
    expect color.difference(light, ideal.light(check.level), ideal.white) < 1.0
  }
}

test "a channel that crushes its black or clips its white is corrected" {
  green = each(
    Channel { gamma: 1.0, bumps: [Bump { at: 0.0, width: 0.6, height: -0.11 }] },
    Channel { gain: 0.8, gamma: 2.6, bumps: [Bump { at: 1.0, width: 0.3, height: 0.13 }] },
  )

  expect_every_gray_corrected(Monitor { green }, most_patches: 32)
}

// The nearest that a level's drives could come to its ideal, if each were moved by up to a level.
fn best_within_a_level(screen: Monitor, ideal: Ideal, drives: Patch, level: Int) -> color.Xyz {
  [wanted, least, most] = triple.map(
    [
      ideal.light(level),
      screen.light(triple.map(drives, drive => drive.saturating_sub(257))),
      screen.light(triple.map(drives, drive => drive.saturating_add(257))),
    ],
    light => ideal.primaries.unmix(color.minus(light, ideal.black)),
  )

  amounts = triple.filled_by(channel => min(max(wanted[channel], least[channel]), most[channel]))
  color.plus(ideal.black, ideal.primaries.mix(amounts))
}

// Patches are whole levels, so they can only place the end of a flat stretch to within a level. A
// bad prediction can look good at a few depths only, so each drawn screen is tried at many.
test "however a channel crushes or clips, each drive is within a level of correcting its gray" (
  flawed: [Bool; 3],
  is_clipped: Bool,
  gamma: Percent,
  width: Percent,
) {
  set_time_limit(120s)
  reach = between(0.05, 1.0, width)
  for depth in 4..=100 by 4 {
    // A deeper bump would make the light fall.
    height = between(0.0, min(0.25, 0.6 * reach), Percent(depth))
    bump = if is_clipped {
      Bump { at: 1.0, width: reach, height }
    } else {
      Bump { at: 0.0, width: reach, height: -height }
    }

    [red, green, blue] = triple.map(flawed, is_flawed => {
      if is_flawed {
        Channel { gamma: between(1.0, 3.0, gamma), bumps: [bump] }
      } else {
        Channel {}
      }
    })

    screen = Monitor { red, green, blue }
    (tables, ideal) = (exact.corrected(screen).0, Ideal(screen))
    for level in 1..256 {
      best = best_within_a_level(screen, ideal, tables.gray(Level(level)), level)
      expect color.difference(best, ideal.light(level), ideal.white) < 1.0
    }
  }
}
