import server/scenarios { check_all_or_nothing, read_file, run_command, write_file }
import ./setup { crc_of, expect_refusal, expect_report, failure, oled, with_tool }

test "calibrate prints its report, and saves three whole tables that never decrease"
    with scenarios {
  with_tool(() => {
    expect_report("calibrate oled.json -o tables.csv", "calibrate_oled")

    lines = (read_file("tables.csv") else panic("it wasn't saved")).lines().map(line => Text(line))
    expect lines.size == 257 and lines[0] == "level,red,green,blue"
    var earlier = [0; 3]
    for level, line in lines[1..] {
      [first, red, green, blue] =
        line.split(',').filter_map(cell => cell.to_int()) else panic("4 numbers")
      expect first == level and red >= earlier[0] and green >= earlier[1] and blue >= earlier[2]
      earlier = [red, green, blue]
    }

    // Red is this screen's weakest channel, so white needs all of it and less of the others.
    expect earlier[0] > 65_500 and earlier[1] < 64_000 and earlier[2] < 65_000
  })
}

test "a run with no mispredicted gray keeps its first tables and its first check" with scenarios {
  seen = `{"green":{"bumps":[{"at":0.31,"width":0.06,"height":0.02}]}}`
  hidden = `{"green":{"bumps":[{"at":0.44,"width":0.02,"height":0.1}]}}`
  (screen, options, report_name, tables_crc) = each<(Str, Str, Str, u32)>(
    (`{"flicker":{"hz":240}}`, "", "calibrate_flicker", 0x8528b64a),
    (`{"contrast":100,"blue":{"gain":0.6}}`, "", "calibrate_tinted_black", 0xe7dc1ee8),
    (seen, "--tolerance 5", "calibrate_tolerated_flaw", 0x4cda5163),
    (hidden, "", "calibrate_hidden_flaw", 0x9d31f54e),
  )

  with_tool(() => {
    write_file("screen.json", screen)
    expect_report("calibrate screen.json --out tables.csv {options}", report_name)
    expect crc_of("tables.csv") == tables_crc
  })
}

test "a run that went back lists every test patch, and shows the last check alone" with scenarios {
  with_tool(() => {
    write_file("screen.json", `{"green":{"bumps":[{"at":0.31,"width":0.06,"height":0.02}]}}`)
    expect_report("calibrate screen.json --out tables.csv", "calibrate_went_back")
    expect crc_of("tables.csv") == 0xbc3d6443
  })
}

test "a run that still mispredicts after going back four times saves its tables" with scenarios {
  with_tool(() => {
    write_file("noisy.json", `{"noise": 0.01}`)
    expect run_command("calibrate noisy.json --out tables.csv --tolerance 0.2").exit_code == 0
    expect read_file("tables.csv")?.lines().size == 257
  })
}

test "a channel that dips under its black is reported as it is" with scenarios {
  with_tool(() => {
    write_file("screen.json", `{"blue":{"bumps":[{"at":0,"width":0.05,"height":0.1}]}}`)
    expect_report("calibrate screen.json --out tables.csv", "calibrate_under_black")
    expect crc_of("tables.csv") == 0xa1992b91
  })
}

test "--tolerance sets the number of patches, and has to be above 0" with scenarios {
  with_tool(() => {
    report = run_command("calibrate oled.json -o t --tolerance 1e-9").stdout
    expect report.contains("259 test patches")
    expect run_command("calibrate oled.json -o t --tolerance 0").exit_code == 2
  })
}

test "a calibration that fails leaves the old tables" with scenarios {
  with_tool(() => {
    write_file("tables.csv", "old")
    expect_refusal(
      "calibrate oled.json -o tables.csv --brightness 500",
      1,
      "this screen's --brightness can be from 0.1 to 279",
    )
    expect read_file("tables.csv") == "old"
  })
}

test "the tables never replace the screen file" with scenarios {
  with_tool(() => {
    expect_refusal("calibrate oled.json -o ./oled.json", 2, "--out would replace the screen file")
    expect read_file("oled.json") == oled.utf8_lossy()
  })
}

test "tables that can't be saved exit with 3" with scenarios {
  with_tool(() => {
    expect run_command("calibrate oled.json -o nowhere/t")
      == failure(3, `the tables weren't saved: "nowhere/t": no such file or folder`)
    expect read_file("nowhere/t") is none and read_file("oled.json") == oled.utf8_lossy()
  })
}

test "whatever fails, the file has the old tables or the new" with scenarios {
  with_tool(() => {
    write_file("tables.csv", "old")
    check_all_or_nothing("calibrate oled.json -o tables.csv")
  })
}
