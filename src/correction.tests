import ./color
import ./exact { corrected }
import ./simulator/drawn { DrawnChannel }
import ./simulator/monitor { Bump, Channel, Monitor }

test "each entry is the one that a plain scan of the drives finds" (needs: List<u16>) {
  if needs.is_empty() { return }
  table = Table.search((level, drive) => drive >= needs[Int(level) % needs.size])
  var scanned: Drive = 0
  for level in 0..256 {
    while scanned < needs[level % needs.size] { scanned += 1 }
    expect table.entries[level] == scanned
  }
}

test "a level that no drive is enough for gets the full drive" {
  expect Table.search((level, _) => level < 255).entries[254..] == [0, 65535]
}

test "a screen with a gamma of 1 gets sRGB's own curve" {
  linear = Channel { gamma: 1.0 }
  (correction, _) = corrected(Monitor { red: linear, green: linear, blue: linear })
  for level in 0..256 {
    exact = color.srgb_light(F64(level) / 255.0) * 65535.0
    expect correction.gray(Level(level)).all(drive => F64(drive).is_near(exact, 1.01))
  }
}

test "a tinted screen with crushed blacks shows every gray as it should" {
  crushed = Channel { gain: 0.8, bumps: [Bump { at: 0.0, width: 0.3, height: -0.08 }] }
  screen = Monitor { contrast: 2000.0, red: Channel { gamma: 2.6 }, blue: crushed }
  (correction, aim) = corrected(screen)
  for level in 0..256 {
    expect aim.error(Level(level), screen.light(correction.gray(Level(level)))) < 0.3
  }
}

test "level 0 is raised to a lighter black only if the target corrects it" {
  screen = Monitor { contrast: 1000.0, blue: Channel { gain: 0.8 } }
  curves = exact.profile_of(screen, 120.0)
  aim = Target { black: 0.5, white: 120.0 }
  expect build(curves, aim).gray(0) == [0, 0, 0]

  raised = build(curves, Target { ..aim, corrects_black: true })
  expect color.difference(screen.light(raised.gray(0)), color.neutral(0.5), 120.0) < 0.01
}

// Whether a channel's light reaches or passes this amount within a level of this drive.
fn is_given_near(amount: F64, drive: Drive, amount_at: fn(Drive) -> F64) -> Bool {
  below = drive / 257 * 257
  drives = [drive.saturating_sub(258), below, below.saturating_add(257), drive.saturating_add(257)]
  amounts = drives.map(near => amount_at(near))
  amounts.any(near => near - 1e-9 <= amount) and amounts.any(near => amount <= near + 1e-9)
}

test "with every level measured, each entry is within a level of the right drive" (
  channels: [DrawnChannel; 3],
) {
  set_time_limit(120s)
  [red, green, blue] = triple.map(channels, channel => channel.channel())
  screen = Monitor { red, green, blue, contrast: 1000.0 }
  mixer = exact.mixer_of(screen)
  aim = Target { black: mixer.black[1], white: 120.0 }
  grays = List.filled_by(256, level => profile.Gray {
    level: Level(level),
    light: screen.light([u16(level * 257); 3]),
  })

  correction = build(profile.fit(mixer, grays), aim)
  for level in 1..256 {
    wanted = mixer.unmix(aim.light(Level(level)))
    drives = correction.gray(Level(level))
    for channel in 0..3 {
      // The white may be out of this screen's reach, and then a channel's full light will do.
      expect [wanted[channel], wanted[channel].clamp(0.0, 1.0)].any(amount => {
        is_given_near(amount, drives[channel], drive => {
          mixer.unmix(screen.light([drive; 3]))[channel]
        })
      })
    }
  }
}

test "the file has a heading, and a line for each level" {
  ramp = Table.search((level, drive) => drive >= Drive(level) * 257)
  slow = Table.search((level, drive) => drive >= Drive(level))
  flat = Table.search((_, _) => true)
  text = Correction { tables: [ramp, slow, flat] }.csv()
  expect text.lines().size == 257
  expect text.starts_with("level,red,green,blue\n0,0,0,0\n1,257,1,0\n")
  expect text.ends_with("\n255,65535,255,0\n")
}
