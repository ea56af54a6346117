// Which whites calibrate and match accept, with --brightness or without it.
import server/scenarios { read_file, run_command, write_file }
import ../calibration
import ../hardware { Pause, Probe, Screen }
import ../meter
import ../simulator/drawn { Percent }
import ../target
import ./setup { bench_of, crc_of, expect_refusal, expect_report, with_tool, write_team }

const laptop: [u8] = embed "../../screens/laptop.json"

test "--brightness sets the white, even with every level measured" with scenarios {
  with_tool(() => {
    report = run_command("calibrate oled.json -o t --brightness 120 --tolerance 1e-9").stdout
    expect report.contains("D65 white of 120.0 cd/m²") and report.contains("259 test patches")
    expect run_command("calibrate oled.json -o t --brightness 0").exit_code == 2
  })
}

test "a white that was rounded up can be asked for, and is the top of a refusal's range"
    with scenarios {
  with_tool(() => {
    // Its brightest white is 119.96, and these are the tables of a run without --brightness.
    write_file("screen.json", `{"brightness":149.95,"contrast":600,"blue":{"gain":0.8},"noise":0}`)
    expect_report(
      "calibrate screen.json --out tables.csv --decimals 1 --brightness 120",
      "calibrate_rounded_white",
    )
    expect crc_of("tables.csv") == 0x7ffc3c84

    write_file("plain.json", `{}`)
    expect_refusal(
      "match screen.json plain.json --out tables --brightness 121",
      1,
      "these screens' --brightness can be from 0.6 to 120",
    )

    write_file("laptop.json", laptop)
    expect run_command("calibrate laptop.json -o t").stdout.contains("D65 white of 144.0 cd/m²")
    expect run_command("calibrate laptop.json -o t --brightness 144").exit_code == 0
  })
}

test "a match's white that's only out of reach by rounding is still set by --brightness"
    with scenarios {
  with_tool(() => {
    write_file(
      "dimmed.json",
      `{"brightness":250,"contrast":1000,"flicker":{"hz":847,"duty":0.1},"red":{"gain":0.6}}`,
    )
    write_file("desk.json", `{"brightness":149.95,"contrast":600,"blue":{"gain":0.8},"noise":0}`)
    expect_report(
      "match dimmed.json desk.json --out tables --brightness 120 --color 64748b",
      "match_rounded_white",
    )
    expect crc_of("tables/dimmed.csv") == 0xef767b22 and crc_of("tables/desk.csv") == 0x2aef5487
  })
}

test "a match's white can't be over the dimmest screen's, or under twice the black" with scenarios {
  with_tool(() => {
    pair = write_team()
    expect_refusal(
      "match {pair} --out tables --brightness {each("40", "0.39")}",
      1,
      "these screens' --brightness can be from 0.5 to 32",
    )
  })
}

test "a black that timed out on one sensor sets the bottom of a match's range" with scenarios {
  with_tool(() => {
    leak = `"red":{"bumps":[{"at":0,"width":0.2,"height":0.1}]}`
    write_file("wide.json", `{"gamut":"display_p3",` + leak + `,"noise":0}`)
    write_file("plain.json", `{"brightness":150,"noise":0}`)
    expect_refusal(
      "match wide.json plain.json --out tables --brightness 2",
      1,
      "these screens' --brightness can be from 2.6 to 150",
    )
  })
}

test "a color can differ and be below range, down to the dimmest white that's allowed"
    with scenarios {
  with_tool(() => {
    write_file("plain.json", `{}`)
    brightness = each("0.5", "0.1")
    done = run_command("match plain.json oled.json --out tables --brightness {brightness}")
    expect done.exit_code == 0
    expect done.stdout.lines().any(line => {
      line.starts_with("#000000") and line.ends_with("  plain and oled differ, below range")
    })
  })
}

test "a white that's too dim to print exits with 1, and nothing is saved" with scenarios {
  with_tool(() => {
    write_file("plain.json", `{}`)
    write_file("bright.json", `{"brightness":300}`)
    option = "--brightness {each("0.0999", "0.05", "0.01", "1e-300", "1e-320")}"
    expect_refusal(
      "calibrate plain.json --out plain.csv {option}",
      1,
      "this screen's --brightness can be from 0.1 to 200",
    )
    expect read_file("plain.csv") is none
    expect_refusal(
      "match plain.json bright.json --out tables {option}",
      1,
      "these screens' --brightness can be from 0.1 to 200",
    )

    for command in ["calibrate plain.json", "match plain.json bright.json"] {
      expect run_command("{command} -o t --brightness 0").exit_code == 2
      expect run_command("{command} -o t --brightness -0.05").exit_code == 2
    }
  })
}

test "a screen whose own white is too dim to print is refused" with scenarios {
  with_tool(() => {
    // These leave so little blue that a neutral white is 0.06 cd/m².
    bumps = [-0.25, -0.25, -0.25, -0.225].map(height => `{"at":1,"width":1,"height":` + "{height}}")
    dead = `{"blue":{"bumps":[` + bumps.join(",") + `]}}`
    write_file("dead.json", dead)
    expect_refusal("calibrate dead.json -o t", 1, "the screen can't show a neutral white")
    expect read_file("t") is none and read_file("dead.json") == dead
    expect_refusal(
      "match oled.json dead.json -o t",
      1,
      "dead: the screen can't show a neutral white",
    )
  })
}

// Writes a screen with any white and black, and returns a command that saves its tables as
// desk.csv.
fn command_for(hundredths: u16, contrast: Percent?, is_match: Bool) -> Str {
  brightness = 20.0 + F64(hundredths) / 100.0
  black = if contrast is some(step) { `,"contrast":` + "{50 + step * step}" } else { "" }
  write_file("desk.json", `{"brightness":` + "{brightness}{black}" + `}`)
  write_file("bright.json", `{"brightness":1000}`)
  if is_match { "match bright.json desk.json -o ." } else { "calibrate desk.json -o desk.csv" }
}

// The ends of the range that a command's refusal gives, as they're printed.
fn range_of(command: Str) -> (Text, Text) {
  refusal = run_command("{command} --brightness 5000")
  [.., "from", bottom, "to", top] = refusal.stderr.words().list() else panic("{refusal.stderr}")
  (bottom, top)
}

fn brightest_white_of(file: Str) -> F64 {
  with Screen, Pause, Probe = bench_of(file) {
    target.choose(calibration.begin(meter.prepare()).mixer, none).white
  }
}

test "any white that's printed can be asked for, and is the top of a refusal's range" (
  hundredths: u16,
  contrast: Percent?,
  is_match: Bool,
) with scenarios {
  set_time_limit(120s)
  with_tool(() => {
    command = command_for(hundredths, contrast, is_match)
    report = run_command(command).stdout
    tables = read_file("desk.csv")
    line = report.lines().first_where(line => line.contains("D65")) else panic("it has a white")
    printed = line.words().filter_map(word => word.to_float())[0]
    expect range_of(command).1.to_float() == printed

    // A figure that's only out of reach by rounding gives the tables of the run without one.
    for asked in [printed, printed - 0.001] {
      expect run_command("{command} --brightness {asked}").exit_code == 0
      expect read_file("desk.csv") == tables or asked < brightest_white_of("desk.json")
    }

    expect run_command("{command} --brightness {printed + 0.051}").exit_code == 1
  })
}

test "any refusal's range starts at 0.1 or more, and both of its ends are accepted" (
  hundredths: u16,
  contrast: Percent?,
  is_match: Bool,
) with scenarios {
  set_time_limit(120s)
  with_tool(() => {
    command = command_for(hundredths, contrast, is_match)
    (bottom, top) = range_of(command)
    expect bottom.to_float() is some(least)
      and top.to_float() is some(most)
      and 0.1 <= least <= most
    for end in [bottom, top] {
      expect run_command("{command} --brightness {end}").exit_code == 0
    }
  })
}
