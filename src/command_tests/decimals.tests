import server/scenarios { read_file, run_command, write_file }
import ./setup { crc_of, expect_refusal, expect_report, with_tool, write_team }

test "read rounds each light to --decimals, and a half goes up" with scenarios {
  with_tool(() => {
    write_file(
      "office.json",
      `{"brightness":250,"contrast":1000,"red":{"gain":0.88,"gamma":2.05},`
        + `"flicker":{"hz":180,"duty":0.6},"noise":0}`,
    )
    expect run_command("read office.json ffffff 808080 64748b 000000 --decimals 2").stdout == """
      Flicker        180.00 Hz
      Exposure       200.0 ms
      Display delay  74.2 ms, with its safety margin

      Color         X  Y (cd/m²)       Z
      #ffffff  225.24     243.62  271.69
      #808080   51.79      54.79   59.95
      #64748b   41.18      43.42   68.63
      #000000    0.23       0.24    0.27

      """

    expect run_command("read office.json --decimals 2 404040 707070").stdout == """
      Flicker        180.00 Hz
      Exposure       200.0 ms
      Display delay  74.2 ms, with its safety margin

      Color        X  Y (cd/m²)      Z
      #404040  11.97      12.39  13.29
      #707070  39.00      41.07  44.78

      """
  })
}

test "with no decimals there's no point" with scenarios {
  with_tool(() => {
    write_file("desk.json", `{"brightness":100,"noise":0}`)
    expect run_command("read --decimals 0 desk.json ffffff c0c0c0 404040").stdout == """
      Flicker        none found
      Exposure       200.0 ms
      Display delay  66.3 ms, with its safety margin

      Color     X  Y (cd/m²)    Z
      #ffffff  95        100  109
      #c0c0c0  51         54   58
      #404040   5          5    5

      """
  })
}

test "--decimals leaves words as they are" with scenarios {
  with_tool(() => {
    write_file("wide.json", `{"brightness":300,"gamut":"display_p3","lag_ms":110,"noise":0}`)
    expect run_command("read wide.json ffffff ff0000 --decimals 1").stdout == """
      Flicker        none found
      Exposure       200.0 ms
      Display delay  172.5 ms, with its safety margin

      Color        X  Y (cd/m²)            Z
      #ffffff  285.1      300.0        326.7
      #ff0000  146.0       68.7  below range

      """
  })
}

test "a faint light is never rounded to zero" with scenarios {
  with_tool(() => {
    expect run_command("read oled.json 808080 040404 000000 --decimals {each(0, 1)}").stdout
      .lines()
      .any(line => line.words().list() == ["#040404", "0.01", "0.01", "0.02"])
  })
}

test "calibrate rounds its lights to --decimals" with scenarios {
  with_tool(() => {
    washed = `{"brightness":240,"contrast":200,"blue":{"gain":0.8,"gamma":2.4},`
      + `"flicker":{"hz":240},"noise":0}`
    write_file("screen.json", washed)
    expect_report("calibrate screen.json --out tables.csv --decimals 1", "calibrate_one_decimal")
    expect crc_of("tables.csv") == 0xf6650af8
  })
}

// Rounds a four-decimal figure as it's done by hand, going by the first digit that's dropped.
fn rounded_by_hand(whole: Str, fraction: Str, decimals: Int) -> Text {
  kept = "{whole}{fraction[..decimals]}".to_int() else panic("they're digits")
  goes_up = decimals < 4 and fraction[decimals] >= '5'
  digits = (if goes_up { kept + 1 } else { kept }).zero_pad(decimals + 1)
  point = digits.size - decimals
  if decimals == 0 { digits } else { "{digits[..point]}.{digits[point..]}" }
}

// What --decimals should make of a word in a report. Only the lights have four decimals.
fn trimmed(word: Str, decimals: Int, is_reading: Bool) -> Text {
  (whole, some(fraction)) = word.cut('.') else return word
  if fraction.size != 4 { return word }
  short = rounded_by_hand(whole, fraction, decimals)
  if is_reading and short.to_float() == 0.0 { trimmed(word, decimals + 1, true) } else { short }
}

test "--decimals changes each light's figure, and nothing else in the report or the tables"
    with scenarios {
  with_tool(() => {
    command = "calibrate oled.json {each("--tolerance 0.3", "--brightness 0.1")}"
    full = run_command("{command} -o full.csv").stdout.lines().map(line => Text(line))
    for decimals in 0..=4 {
      short = run_command("{command} -o short.csv --decimals {decimals}").stdout
      expect read_file("short.csv") is some(tables) and read_file("full.csv") == tables
      expect short.lines().size == full.size

      var is_in_checks = false
      for at, line in short.lines() {
        if line.contains("Y wanted") { is_in_checks = true }
        words = full[at].words().list()
        expect line.words().map(word => Text(word)) == List.filled_by(words.size, column => {
          trimmed(words[column], decimals, is_reading: not (is_in_checks and column == 1))
        })
      }
    }
  })
}

test "a wrong --decimals exits with 2, and nothing is measured or saved" with scenarios {
  with_tool(() => {
    // Measuring the second would exit with 1.
    write_file("desk.json", each(`{}`, `{"lag_ms":5000}`))
    for command in ["read desk.json ffffff", "calibrate desk.json --out desk.csv"] {
      for decimals in ["5", "-1", "1.5", "two", "99999999999999999999", ""] {
        done = run_command("{command} --decimals {decimals}")
        expect done.exit_code == 2 and done.stdout == "" and done.stderr.contains("--decimals")
      }
    }

    expect read_file("desk.csv") is none
  })
}

test "match doesn't take --decimals" with scenarios {
  with_tool(() => {
    pair = write_team()
    expect_refusal("match {pair} -o t --decimals 2", 2, "unknown option --decimals (see --help)")
  })
}
