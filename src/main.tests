// These tests run the real main on a simulated machine.
import crc
import file_details
import server/scenarios { CommandResult, check_all_or_nothing, read_file, run_command, write_file }
import ./simulator/drawn { Percent }

const oled: [u8] = embed "../screens/oled.json"
const laptop: [u8] = embed "../screens/laptop.json"
const reports = embed "../test/reports/"

fn with_tool(scene: fn()) {
  scenarios.run(main, autostart: false, () => {
    write_file("oled.json", oled)
    scene()
  })
}

fn failure(exit_code: u8, message: Str) -> CommandResult {
  CommandResult { exit_code, stderr: "probe: {message}\n" }
}

// Runs a command, and expects it to print this report from test/reports/.
fn expect_report(command: Str, report_name: Str) {
  (_, expected) =
    reports.first_where(((name, _)) => name == "{report_name}.report") else panic("no report")
  expect run_command(command) == CommandResult { stdout: expected.utf8_lossy() }
}

// Expects a command to be refused, with no report and no change to any file or folder.
fn expect_refusal(command: Str, exit_code: u8, message: Str) {
  changes = scenarios.main_host().edit_disk(disk => disk.changes_tried)
  expect run_command(command) == failure(exit_code, message)
  expect scenarios.main_host().edit_disk(disk => disk.changes_tried) == changes
}

fn crc_of(file: Str) -> u32 { crc.crc32(0, read_file(file) else panic("it wasn't saved")) }

// A bench with the screen that a test has written to this file.
fn bench_of(file: Str) -> Bench {
  Bench(monitor.parse(read_file(file) else panic("it was written")))
}

// Writes two dim screens, and returns their files as a match's operands.
fn write_team() -> Str {
  write_file(
    "team/desk.json",
    `{"brightness":40,"contrast":200,"blue":{"gain":0.8,"gamma":2.4},`
      + `"flicker":{"hz":240},"noise":0}`,
  )
  write_file("team/oled.json", `{"brightness":45,"gamut":"display_p3","lag_ms":110,"noise":0}`)
  "team/desk.json team/oled.json"
}

test "read prints the screen's timing, and each color's light" with scenarios {
  with_tool(() => {
    expect run_command("read oled.json ffffff 808080 ff0000 040404 000000").stdout == """
      Flicker        59.94 Hz
      Exposure       200.2 ms
      Display delay  203.5 ms, with its safety margin

      Color              X    Y (cd/m²)            Z
      #ffffff     273.1348     294.4913     317.3279
      #808080      52.1172      55.1396      62.6489
      #ff0000     135.7614      63.8884  below range
      #040404       0.0127       0.0122       0.0180
      #000000  below range  below range  below range

      """
  })
}

test "read rounds each light to --decimals, and a half goes up" with scenarios {
  with_tool(() => {
    write_file(
      "office.json",
      `{"brightness":250,"contrast":1000,"red":{"gain":0.88,"gamma":2.05},`
        + `"flicker":{"hz":180,"duty":0.6},"noise":0}`,
    )
    expect run_command("read office.json ffffff 808080 64748b 000000 --decimals 2").stdout == """
      Flicker        180.00 Hz
      Exposure       200.0 ms
      Display delay  74.2 ms, with its safety margin

      Color         X  Y (cd/m²)       Z
      #ffffff  225.24     243.62  271.69
      #808080   51.79      54.79   59.95
      #64748b   41.18      43.42   68.63
      #000000    0.23       0.24    0.27

      """

    expect run_command("read office.json --decimals 2 404040 707070").stdout == """
      Flicker        180.00 Hz
      Exposure       200.0 ms
      Display delay  74.2 ms, with its safety margin

      Color        X  Y (cd/m²)      Z
      #404040  11.97      12.39  13.29
      #707070  39.00      41.07  44.78

      """
  })
}

test "with no decimals there's no point" with scenarios {
  with_tool(() => {
    write_file("desk.json", `{"brightness":100,"noise":0}`)
    expect run_command("read --decimals 0 desk.json ffffff c0c0c0 404040").stdout == """
      Flicker        none found
      Exposure       200.0 ms
      Display delay  66.3 ms, with its safety margin

      Color     X  Y (cd/m²)    Z
      #ffffff  95        100  109
      #c0c0c0  51         54   58
      #404040   5          5    5

      """
  })
}

test "--decimals leaves words as they are" with scenarios {
  with_tool(() => {
    write_file("wide.json", `{"brightness":300,"gamut":"display_p3","lag_ms":110,"noise":0}`)
    expect run_command("read wide.json ffffff ff0000 --decimals 1").stdout == """
      Flicker        none found
      Exposure       200.0 ms
      Display delay  172.5 ms, with its safety margin

      Color        X  Y (cd/m²)            Z
      #ffffff  285.1      300.0        326.7
      #ff0000  146.0       68.7  below range

      """
  })
}

test "a faint light is never rounded to zero" with scenarios {
  with_tool(() => {
    expect run_command("read oled.json 808080 040404 000000 --decimals {each(0, 1)}").stdout
      .lines()
      .any(line => line.words().list() == ["#040404", "0.01", "0.01", "0.02"])
  })
}

test "read is right between short flashes" with scenarios {
  with_tool(() => {
    write_file(
      "dimmed.json",
      `{"brightness":130,"flicker":{"hz":847,"duty":0.1},"red":{"gain":0.3},"noise":0}`,
    )
    expect run_command("read dimmed.json 6c6c6c --decimals 1").stdout == """
      Flicker        847.00 Hz
      Exposure       200.7 ms
      Display delay  70.2 ms, with its safety margin

      Color       X  Y (cd/m²)     Z
      #6c6c6c  13.0       16.7  21.1

      """

    write_file(
      "dimmed.json",
      `{"brightness":155,"flicker":{"hz":1057,"duty":0.05},"red":{"gain":0.5},"noise":0}`,
    )
    expect run_command("read dimmed.json 626262 --decimals 1").stdout == """
      Flicker        1057.01 Hz
      Exposure       200.6 ms
      Display delay  61.2 ms, with its safety margin

      Color       X  Y (cd/m²)     Z
      #626262  14.1       16.9  20.4

      """
  })
}

test "read is right under flicker that's too fast to find, even where a sensor times out"
    with scenarios {
  with_tool(() => {
    write_file("fast.json", `{"gamut":"display_p3","flicker":{"hz":4321,"duty":0.1}}`)
    expect run_command("read fast.json ffffff 4e4e4e 9c0000 9c0001 020202").stdout == """
      Flicker        none found
      Exposure       200.0 ms
      Display delay  60.0 ms, with its safety margin

      Color           X  Y (cd/m²)            Z
      #ffffff  190.2764   200.1905     218.0162
      #4e4e4e   14.0366    14.7681      16.0833
      #9c0000   33.0167    15.5373  below range
      #9c0001   33.0058    15.5320  below range
      #020202    0.0045     0.0047       0.0051

      """
  })
}

test "a screen that can't be measured exits with 1" with scenarios {
  with_tool(() => {
    write_file("slow.json", `{"lag_ms": 3000}`)
    expect_refusal(
      "read slow.json ffffff",
      1,
      "the screen didn't change between white and black within 1.5 s",
    )
  })
}

test "a wrong screen file or color exits with 2" with scenarios {
  with_tool(() => {
    expect_refusal("read x ffffff", 2, `"x": no such file or folder`)
    write_file("bad.json", `{"red": {"gamma": 9}}`)
    expect_refusal("read bad.json ffffff", 2, `bad.json: "red.gamma": must be 1 to 3`)
    expect run_command("read oled.json gray").exit_code == 2
    expect run_command("read oled.json").exit_code == 2
  })
}

test "calibrate prints its report, and saves three whole tables that never decrease"
    with scenarios {
  with_tool(() => {
    expect_report("calibrate oled.json -o tables.csv", "calibrate_oled")

    lines = (read_file("tables.csv") else panic("it wasn't saved")).lines().map(line => Text(line))
    expect lines.size == 257 and lines[0] == "level,red,green,blue"
    var earlier = [0; 3]
    for level, line in lines[1..] {
      [first, red, green, blue] =
        line.split(',').filter_map(cell => cell.to_int()) else panic("4 numbers")
      expect first == level and red >= earlier[0] and green >= earlier[1] and blue >= earlier[2]
      earlier = [red, green, blue]
    }

    // Red is this screen's weakest channel, so white needs all of it and less of the others.
    expect earlier[0] > 65_500 and earlier[1] < 64_000 and earlier[2] < 65_000
  })
}

test "a run with no mispredicted gray keeps its first tables and its first check" with scenarios {
  seen = `{"green":{"bumps":[{"at":0.31,"width":0.06,"height":0.02}]}}`
  hidden = `{"green":{"bumps":[{"at":0.44,"width":0.02,"height":0.1}]}}`
  (screen, options, report_name, tables_crc) = each<(Str, Str, Str, u32)>(
    (`{"flicker":{"hz":240}}`, "", "calibrate_flicker", 0x8528b64a),
    (`{"contrast":100,"blue":{"gain":0.6}}`, "", "calibrate_tinted_black", 0xe7dc1ee8),
    (seen, "--tolerance 5", "calibrate_tolerated_flaw", 0x4cda5163),
    (hidden, "", "calibrate_hidden_flaw", 0x9d31f54e),
  )

  with_tool(() => {
    write_file("screen.json", screen)
    expect_report("calibrate screen.json --out tables.csv {options}", report_name)
    expect crc_of("tables.csv") == tables_crc
  })
}

test "a run that went back lists every test patch, and shows the last check alone" with scenarios {
  with_tool(() => {
    write_file("screen.json", `{"green":{"bumps":[{"at":0.31,"width":0.06,"height":0.02}]}}`)
    expect_report("calibrate screen.json --out tables.csv", "calibrate_went_back")
    expect crc_of("tables.csv") == 0xbc3d6443
  })
}

test "a channel that dips under its black is reported as it is" with scenarios {
  with_tool(() => {
    write_file("screen.json", `{"blue":{"bumps":[{"at":0,"width":0.05,"height":0.1}]}}`)
    expect_report("calibrate screen.json --out tables.csv", "calibrate_under_black")
    expect crc_of("tables.csv") == 0xa1992b91
  })
}

test "a run that still mispredicts after going back four times saves its tables" with scenarios {
  with_tool(() => {
    write_file("noisy.json", `{"noise": 0.01}`)
    expect run_command("calibrate noisy.json --out tables.csv --tolerance 0.2").exit_code == 0
    expect read_file("tables.csv")?.lines().size == 257
  })
}

test "the options set the white and the number of patches" with scenarios {
  with_tool(() => {
    report = run_command("calibrate oled.json -o t --brightness 120 --tolerance 1e-9").stdout
    expect report.contains("D65 white of 120.0 cd/m²") and report.contains("259 test patches")
    expect run_command("calibrate oled.json -o t --tolerance 0").exit_code == 2
    expect run_command("calibrate oled.json -o t --brightness 0").exit_code == 2
  })
}

test "a white that was rounded up can be asked for, and is the top of a refusal's range"
    with scenarios {
  with_tool(() => {
    // Its brightest white is 119.96, and these are the tables of a run without --brightness.
    write_file("screen.json", `{"brightness":149.95,"contrast":600,"blue":{"gain":0.8},"noise":0}`)
    expect_report(
      "calibrate screen.json --out tables.csv --decimals 1 --brightness 120",
      "calibrate_rounded_white",
    )
    expect crc_of("tables.csv") == 0x7ffc3c84

    write_file("plain.json", `{}`)
    expect_refusal(
      "match screen.json plain.json --out tables --brightness 121",
      1,
      "these screens' --brightness can be from 0.6 to 120",
    )

    write_file("laptop.json", laptop)
    expect run_command("calibrate laptop.json -o t").stdout.contains("D65 white of 144.0 cd/m²")
    expect run_command("calibrate laptop.json -o t --brightness 144").exit_code == 0
  })
}

test "calibrate rounds its lights to --decimals" with scenarios {
  with_tool(() => {
    washed = `{"brightness":240,"contrast":200,"blue":{"gain":0.8,"gamma":2.4},`
      + `"flicker":{"hz":240},"noise":0}`
    write_file("screen.json", washed)
    expect_report("calibrate screen.json --out tables.csv --decimals 1", "calibrate_one_decimal")
    expect crc_of("tables.csv") == 0xf6650af8
  })
}

// Rounds a four-decimal figure as it's done by hand, going by the first digit that's dropped.
fn rounded_by_hand(whole: Str, fraction: Str, decimals: Int) -> Text {
  kept = "{whole}{fraction[..decimals]}".to_int() else panic("they're digits")
  goes_up = decimals < 4 and fraction[decimals] >= '5'
  digits = (if goes_up { kept + 1 } else { kept }).zero_pad(decimals + 1)
  point = digits.size - decimals
  if decimals == 0 { digits } else { "{digits[..point]}.{digits[point..]}" }
}

// What --decimals should make of a word in a report. Only the lights have four decimals.
fn trimmed(word: Str, decimals: Int, is_reading: Bool) -> Text {
  (whole, some(fraction)) = word.cut('.') else return word
  if fraction.size != 4 { return word }
  short = rounded_by_hand(whole, fraction, decimals)
  if is_reading and short.to_float() == 0.0 { trimmed(word, decimals + 1, true) } else { short }
}

test "--decimals changes each light's figure, and nothing else in the report or the tables"
    with scenarios {
  with_tool(() => {
    command = "calibrate oled.json {each("--tolerance 0.3", "--brightness 0.1")}"
    full = run_command("{command} -o full.csv").stdout.lines().map(line => Text(line))
    for decimals in 0..=4 {
      short = run_command("{command} -o short.csv --decimals {decimals}").stdout
      expect read_file("short.csv") is some(tables) and read_file("full.csv") == tables
      expect short.lines().size == full.size

      var is_in_checks = false
      for at, line in short.lines() {
        if line.contains("Y wanted") { is_in_checks = true }
        words = full[at].words().list()
        expect line.words().map(word => Text(word)) == List.filled_by(words.size, column => {
          trimmed(words[column], decimals, is_reading: not (is_in_checks and column == 1))
        })
      }
    }
  })
}

test "a wrong --decimals exits with 2, and nothing is measured or saved" with scenarios {
  with_tool(() => {
    // Measuring the second would exit with 1.
    write_file("desk.json", each(`{}`, `{"lag_ms":5000}`))
    for command in ["read desk.json ffffff", "calibrate desk.json --out desk.csv"] {
      for decimals in ["5", "-1", "1.5", "two", "99999999999999999999", ""] {
        done = run_command("{command} --decimals {decimals}")
        expect done.exit_code == 2 and done.stdout == "" and done.stderr.contains("--decimals")
      }
    }

    expect read_file("desk.csv") is none
  })
}

test "a calibration that fails leaves the old tables" with scenarios {
  with_tool(() => {
    write_file("tables.csv", "old")
    expect_refusal(
      "calibrate oled.json -o tables.csv --brightness 500",
      1,
      "this screen's --brightness can be from 0.1 to 279",
    )
    expect read_file("tables.csv") == "old"
  })
}

test "the tables never replace the screen file" with scenarios {
  with_tool(() => {
    expect_refusal("calibrate oled.json -o ./oled.json", 2, "--out would replace the screen file")
    expect read_file("oled.json") == oled.utf8_lossy()
  })
}

test "tables that can't be saved exit with 3" with scenarios {
  with_tool(() => {
    expect run_command("calibrate oled.json -o nowhere/t")
      == failure(3, `the tables weren't saved: "nowhere/t": no such file or folder`)
    expect read_file("nowhere/t") is none and read_file("oled.json") == oled.utf8_lossy()
  })
}

test "whatever fails, the file has the old tables or the new" with scenarios {
  with_tool(() => {
    write_file("tables.csv", "old")
    check_all_or_nothing("calibrate oled.json -o tables.csv")
  })
}

test "match makes the grays agree, and says which other colors don't" with scenarios {
  with_tool(() => {
    pair = write_team()
    expect_report(
      "match {pair} --out tables --color 64748b --color #6b7280 --color 00FF00",
      "match_tinted_colors",
    )

    // Each file has its own screen's tables.
    done = team.run([bench_of("team/desk.json"), bench_of("team/oled.json")], none, 0.3, [])
    expect read_file("tables/desk.csv") == done.members[0].calibration.correction.csv()
    expect read_file("tables/oled.csv") == done.members[1].calibration.correction.csv()
  })
}

test "match names each screen by its file, and a tie goes to the first" with scenarios {
  with_tool(() => {
    twin = `{"brightness":48,"contrast":400,"green":{"gamma":2.0},"noise":0}`
    wide = `{"brightness":50,"contrast":2000,"gamut":"display_p3","red":{"gain":0.9},"noise":0}`
    write_file("team/wide.json", wide)
    write_file("team/left.json", twin)
    write_file("right.v2.json", twin)
    options = "--out tables --brightness 40 --color 94a3b8 --color 808080"
    expect_report(
      "match team/wide.json team/left.json right.v2.json {options}",
      "match_chosen_white",
    )
    expect read_file("tables/right.v2.csv") is some(tables)
      and read_file("tables/left.csv") == tables
  })
}

test "a name loses its folders and its last extension" {
  expect name_of(each("desk", "desk.", "desk.json", "/a.b/desk", "../a/desk.csv")) == "desk"
  expect name_of("a/.json") == ".json" and name_of(".desk.json") == ".desk"
}

test "if every black timed out, a match's tables start at 0" with scenarios {
  with_tool(() => {
    write_file("a.json", `{"brightness":2000,"noise":0}`)
    write_file("b.json", `{"brightness":1900,"red":{"gamma":2.4},"noise":0}`)
    expect_report("match a.json b.json --out .", "match_no_black")
    for name in ["a.csv", "b.csv"] {
      expect read_file(name)?.starts_with("level,red,green,blue\n0,0,0,0\n") == true
    }
  })
}

test "a color can differ and be below range, down to the dimmest white that's allowed"
    with scenarios {
  with_tool(() => {
    write_file("plain.json", `{}`)
    brightness = each("0.5", "0.1")
    done = run_command("match plain.json oled.json --out tables --brightness {brightness}")
    expect done.exit_code == 0
    expect done.stdout.lines().any(line => {
      line.starts_with("#000000") and line.ends_with("  plain and oled differ, below range")
    })
  })
}

test "a screen with a steep dip agrees at the grays that are clear of it" with scenarios {
  with_tool(() => {
    dip = `"green":{"bumps":[{"at":0.382,"width":0.01,"height":-0.25}]}`
    write_file("dip.json", `{"brightness":50,"contrast":250,` + dip + `,"noise":0}`)
    write_file("plain.json", `{"brightness":55,"contrast":500,"noise":0}`)
    expect_report("match dip.json plain.json --out tables --tolerance 1e-9", "match_steep_dip")
  })
}

test "match goes by the tolerance" with scenarios {
  with_tool(() => {
    write_file("plain.json", `{}`)
    expect run_command("match plain.json oled.json -o t --tolerance 1e-9").stdout.count(" 259 ")
      == 2
  })
}

test "screens that can't be matched exit with 1" with scenarios {
  with_tool(() => {
    write_file("good.json", `{}`)
    write_file("sluggish.json", `{"lag_ms":5000}`)
    expect_refusal(
      "match good.json sluggish.json --out tables",
      1,
      "sluggish: the screen didn't change between white and black within 1.5 s",
    )

    write_file("dim.json", `{"brightness":60}`)
    write_file("washed.json", `{"brightness":2000,"contrast":50}`)
    expect_refusal(
      "match dim.json washed.json --out tables",
      1,
      "the white of dim is under twice the black of washed",
    )

    pair = write_team()
    expect_refusal(
      "match {pair} --out tables --brightness {each("40", "0.39")}",
      1,
      "these screens' --brightness can be from 0.5 to 32",
    )
  })
}

test "a white that's too dim to print exits with 1, and nothing is saved" with scenarios {
  with_tool(() => {
    write_file("plain.json", `{}`)
    write_file("bright.json", `{"brightness":300}`)
    option = "--brightness {each("0.0999", "0.05", "0.01", "1e-300", "1e-320")}"
    expect_refusal(
      "calibrate plain.json --out plain.csv {option}",
      1,
      "this screen's --brightness can be from 0.1 to 200",
    )
    expect read_file("plain.csv") is none
    expect_refusal(
      "match plain.json bright.json --out tables {option}",
      1,
      "these screens' --brightness can be from 0.1 to 200",
    )

    for command in ["calibrate plain.json", "match plain.json bright.json"] {
      expect run_command("{command} -o t --brightness 0").exit_code == 2
      expect run_command("{command} -o t --brightness -0.05").exit_code == 2
    }
  })
}

test "a screen whose own white is too dim to print is refused" with scenarios {
  with_tool(() => {
    // These leave so little blue that a neutral white is 0.06 cd/m².
    bumps = [-0.25, -0.25, -0.25, -0.225].map(height => `{"at":1,"width":1,"height":` + "{height}}")
    dead = `{"blue":{"bumps":[` + bumps.join(",") + `]}}`
    write_file("dead.json", dead)
    expect_refusal("calibrate dead.json -o t", 1, "the screen can't show a neutral white")
    expect read_file("t") is none and read_file("dead.json") == dead
    expect_refusal(
      "match oled.json dead.json -o t",
      1,
      "dead: the screen can't show a neutral white",
    )
  })
}

// Writes a screen with any white and black, and returns a command that saves its tables as
// desk.csv.
fn command_for(hundredths: u16, contrast: Percent?, is_match: Bool) -> Str {
  brightness = 20.0 + F64(hundredths) / 100.0
  black = if contrast is some(step) { `,"contrast":` + "{50 + step * step}" } else { "" }
  write_file("desk.json", `{"brightness":` + "{brightness}{black}" + `}`)
  write_file("bright.json", `{"brightness":1000}`)
  if is_match { "match bright.json desk.json -o ." } else { "calibrate desk.json -o desk.csv" }
}

// The ends of the range that a command's refusal gives, as they're printed.
fn range_of(command: Str) -> (Text, Text) {
  refusal = run_command("{command} --brightness 5000")
  [.., "from", bottom, "to", top] = refusal.stderr.words().list() else panic("{refusal.stderr}")
  (bottom, top)
}

test "any white that's printed can be asked for, and is the top of a refusal's range" (
  hundredths: u16,
  contrast: Percent?,
  is_match: Bool,
) with scenarios {
  set_time_limit(120s)
  with_tool(() => {
    command = command_for(hundredths, contrast, is_match)
    report = run_command(command).stdout
    tables = read_file("desk.csv")
    line = report.lines().first_where(line => line.contains("D65")) else panic("it has a white")
    printed = line.words().filter_map(word => word.to_float())[0]
    expect range_of(command).1.to_float() == printed

    // A figure that's only out of reach by rounding gives the tables of the run without one.
    for asked in [printed, printed - 0.001] {
      expect run_command("{command} --brightness {asked}").exit_code == 0
      expect read_file("desk.csv") == tables or asked < brightest_white_of("desk.json")
    }

    expect run_command("{command} --brightness {printed + 0.051}").exit_code == 1
  })
}

test "any refusal's range starts at 0.1 or more, and both of its ends are accepted" (
  hundredths: u16,
  contrast: Percent?,
  is_match: Bool,
) with scenarios {
  set_time_limit(120s)
  with_tool(() => {
    command = command_for(hundredths, contrast, is_match)
    (bottom, top) = range_of(command)
    expect bottom.to_float() is some(least)
      and top.to_float() is some(most)
      and 0.1 <= least <= most
    for end in [bottom, top] {
      expect run_command("{command} --brightness {end}").exit_code == 0
    }
  })
}

fn brightest_white_of(file: Str) -> F64 {
  with Screen, Pause, Probe = bench_of(file) {
    target.choose(calibration.begin(meter.prepare()).mixer, none).white
  }
}

test "a black that timed out on one sensor sets a match's black" with scenarios {
  with_tool(() => {
    leak = `"red":{"bumps":[{"at":0,"width":0.2,"height":0.1}]}`
    write_file("wide.json", `{"gamut":"display_p3",` + leak + `,"noise":0}`)
    write_file("plain.json", `{"brightness":150,"noise":0}`)
    expect_refusal(
      "match wide.json plain.json --out tables --brightness 2",
      1,
      "these screens' --brightness can be from 2.6 to 150",
    )

    report = run_command("match wide.json plain.json --out tables").stdout
    expect report.contains("Black   D65 at 1.262 cd/m², set by wide\n")
    expect report.ends_with("\n20 of 20 colors agree\n")

    expect_report(
      "match wide.json plain.json --out tables --color 121212",
      "match_partly_timed_out",
    )
    expect crc_of("tables/wide.csv") == 0xc0c08ad5 and crc_of("tables/plain.csv") == 0x50e023f1
  })
}

test "a match's white that's only out of reach by rounding is still set by --brightness"
    with scenarios {
  with_tool(() => {
    write_file(
      "dimmed.json",
      `{"brightness":250,"contrast":1000,"flicker":{"hz":847,"duty":0.1},"red":{"gain":0.6}}`,
    )
    write_file("desk.json", `{"brightness":149.95,"contrast":600,"blue":{"gain":0.8},"noise":0}`)
    expect_report(
      "match dimmed.json desk.json --out tables --brightness 120 --color 64748b",
      "match_rounded_white",
    )
    expect crc_of("tables/dimmed.csv") == 0xef767b22 and crc_of("tables/desk.csv") == 0x2aef5487
  })
}

test "a wrong option or screen file stops a match with 2, before any measuring" with scenarios {
  with_tool(() => {
    // Measuring this screen would exit with 1.
    write_file("slow.json", `{"lag_ms":5000}`)
    write_file("bad.json", `{"red": {"gamma": 9}}`)
    expect_refusal("match slow.json bad.json -o t", 2, `bad.json: "red.gamma": must be 1 to 3`)
    expect_refusal("match slow.json x -o t", 2, `"x": no such file or folder`)
    expect_refusal("match slow.json -o t", 2, "SCREENS: needs two or more screens (see --help)")
    for options in ["", "-o t --color gray", "-o t --brightness 0", "-o t --tolerance 0"] {
      done = run_command("match slow.json oled.json {options}")
      expect done.exit_code == 2 and done.stdout == ""
    }
  })
}

test "match doesn't take --decimals" with scenarios {
  with_tool(() => {
    pair = write_team()
    expect_refusal("match {pair} -o t --decimals 2", 2, "unknown option --decimals (see --help)")
  })
}

test "two screens with one name exit with 2" with scenarios {
  with_tool(() => {
    write_file("east/desk.json", `{}`)
    write_file("west/desk.json", `{"brightness":300}`)
    expect_refusal(
      "match east/desk.json oled.json west/desk.json --out tables",
      2,
      "east/desk.json and west/desk.json are both named desk",
    )
  })
}

test "a match's tables never replace a screen file, their own or another's" with scenarios {
  with_tool(() => {
    write_file("one.json", `{}`)
    write_file("two.csv", `{}`)
    refusal = "the tables would replace the screen file"
    expect_refusal("match one.json two.csv --out .", 2, "{refusal} two.csv")

    write_file("tables/one.csv", `{"lag_ms":5000}`)
    scenarios.main_host().run_function(() => {
      file_details.make_symlink("tables/one.csv", "linked.json") catch e { panic("{e}") }
    })

    expect_refusal("match linked.json one.json --out tables", 2, "{refusal} linked.json")
  })
}

test "a match whose tables can't be saved names the file, and exits with 3" with scenarios {
  with_tool(() => {
    pair = write_team()
    write_file("file", "")
    expect run_command("match {pair} --out file")
      == failure(3, `file/desk.csv wasn't saved: "file": it isn't a folder`)

    write_file("tables/oled.csv/kept", "")
    expect run_command("match {pair} --out tables")
      == failure(3, `the tables weren't all saved: "tables/oled.csv": it's a folder`)
  })
}

test "whatever fails, each of a match's files has the old tables or the new" with scenarios {
  with_tool(() => {
    pair = write_team()
    write_file("tables/desk.csv", "old")
    write_file("tables/oled.csv", "old")
    other = each("tables/desk.csv", "tables/oled.csv")
    check_all_or_nothing("match {pair} -o tables", ignored_files: [other])
  })
}
