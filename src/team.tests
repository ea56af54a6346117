import ./color
import ./simulator/drawn { DrawnPanel, DrawnPower }
import ./simulator/fixtures { bumped, samples, washed_out }
import ./simulator/monitor { Channel, Flicker, Monitor }
import ./triple

fn matched(screens: [Monitor], extra: [Color] = []) -> Match {
  run(screens.map(screen => Bench(screen)), none, 0.3, extra)
}

fn tables_of(done: Match) -> List<Text> {
  done.members.map(member => member.calibration.correction.csv())
}

// The most that the simulator knows a corrected color to differ, with no probe in the way.
fn truly_apart(screens: [Monitor], done: Match, shown: Color) -> F64 {
  lights = List.filled_by(screens.size, at => {
    tables = done.members[at].calibration.correction.tables
    screens[at].light(triple.filled_by(channel => tables[channel].entries[shown.levels[channel]]))
  })

  differences = lights.flat_map(one => {
    lights.map(other => color.difference(one, other, done.target.aim.white))
  })

  differences.max() else panic("there are screens")
}

fn truly_apart_at_any_gray(screens: [Monitor], done: Match) -> F64 {
  grays = List.filled_by(256, level => truly_apart(screens, done, css_color.gray(u8(level))))
  grays.max() else panic("there are grays")
}

test "the samples are truly within 0.5 ΔE of each other at every gray" {
  expect truly_apart_at_any_gray(samples(), matched(samples())) < 0.5
}

test "neither the screens' order nor an extra color changes any table" {
  screens = samples()
  order = each([3, 2, 1, 0], [1, 3, 0, 2])
  tables = tables_of(matched(screens))
  expect tables_of(matched(order.map(at => screens[at]), [Color { levels: [18, 52, 86] }]))
    == order.map(at => tables[at])
}

test "each screen is read with its own delay and flicker" {
  quick = Monitor { lag_ms: 0, response_ms: 0, contrast: 500.0 }
  slow = Monitor { lag_ms: 1200, flicker: Flicker { hz: 27.0, duty: 0.1 } }
  screens = each([quick, slow], [slow, quick])
  done = matched(screens, [Color { levels: [200, 30, 90] }, css_color.gray(18)])
  expect done.colors.size == 22 and done.colors.all(((_, spread)) => spread.apart <= 0.2)
  for at, member in done.members {
    expect member.meter == with Screen, Pause, Probe = Bench(screens[at]) { meter.prepare() }
  }
}

test "a screen with short flashes agrees with a steady one" {
  flashing = each(
    Monitor {
      brightness: 100.0,
      flicker: Flicker { hz: 848.0, duty: 0.05 },
      red: Channel { gain: 0.6 },
    },
    Monitor {
      brightness: 180.0,
      flicker: Flicker { hz: 1063.0, duty: 0.05 },
      blue: Channel { gain: 0.8 },
    },
  )

  done = matched([flashing, Monitor {}])
  expect done.colors.all(((_, spread)) => spread.apart <= 0.3)
  expect truly_apart_at_any_gray([flashing, Monitor {}], done) < 0.5
}

test "a flaw that only the shared black shows is gone back for" {
  // Level 0 needs a drive of about 31 here, and the flaw ends before level 5's.
  flawed = Monitor { green: bumped(0.12, 0.012, 0.006) }
  done = matched([Monitor { contrast: 100.0 }, flawed])
  expect done.members[1].calibration.test_patches.size > 16
  expect truly_apart([Monitor { contrast: 100.0 }, flawed], done, css_color.gray(0)) < 0.3
}

test "a black that only partly timed out is shared, with that sensor at half its limit" {
  // This black has no Z, but plenty of red for the other channels to balance.
  red = bumped(0.0, 0.5, 0.05)
  screens = [Monitor {}, Monitor { gamut: :display_p3, red }]
  done = matched(screens)
  expect done.target.black_from == 1 and truly_apart_at_any_gray(screens, done) < 0.5

  begun = begin(Bench(screens[1])).begun
  [:measured(x), :measured(y), :below_range(limit)] = begun.black() else panic("only Z times out")
  expect begun.mixer.black == [F64(x), F64(y), F64(limit) / 2.0]
  expect done.target.aim.black == target.darkest_gray(begun.mixer)
}

test "if every black timed out on all three sensors, level 0 stays at 0" {
  done = matched([Monitor {}, Monitor { gamut: :display_p3, contrast: 1e9 }])
  expect done.target.black_from is none and done.target.aim.black == 0.0
  expect done.members.all(member => member.calibration.correction.gray(0) == [0, 0, 0])
}

test "the first screen that couldn't be calibrated by itself is refused, whatever the cause" {
  slow = Monitor { lag_ms: 5000 }
  expect matched([Monitor {}, washed_out, slow]) fails Unusable {
    at: 1,
    cause: :grays(:no_neutral_white),
  }

  expect matched([Monitor {}, slow, washed_out]) fails Unusable { at: 1, cause: :timing(:too_slow) }
}

data DrawnMember { panel: DrawnPanel, channels: [DrawnPower; 3], lag_ms: u8 }

// These ranges keep every white over twice every black.
fn DrawnMember.screen(self) -> Monitor {
  channels = triple.map(@channels, power => power.channel(least_gain: 0.5))
  Monitor { ..@panel.screen(channels, most_brightness: 1000.0), lag_ms: @lag_ms }
}

// With no bumps, a gray is neutral if every channel gives the same share of the screen's
// brightness. So the weakest channel sets the brightest, and the strongest one's leak sets the
// darkest.
fn ideal_target(screens: [Monitor]) -> Target {
  var black = 0.0, white = F64.infinity()
  for screen in screens {
    for channel in [screen.red, screen.green, screen.blue] {
      full = screen.brightness * channel.gain
      white = min(white, full)
      if screen.contrast is some(contrast) { black = max(black, full / contrast) }
    }
  }

  Target { black, white }
}

test "whatever a team's gains and gammas, its grays agree, and the report is the truth" (
  team: [DrawnMember; 3],
  extra: Color,
) {
  set_time_limit(120s)
  screens = team.map(member => member.screen())
  (done, ideal) = (matched(screens, [extra]), ideal_target(screens))
  for at, member in done.members {
    for level in 0..256 {
      light = screens[at].light(member.calibration.correction.gray(u8(level)))
      expect ideal.error(u8(level), light) < 0.5
    }
  }

  for (shown, spread) in done.colors {
    overstated = spread.apart - truly_apart(screens, done, shown)
    expect overstated >= -0.3 and (overstated <= 0.3 or spread.is_below_range)
  }
}
