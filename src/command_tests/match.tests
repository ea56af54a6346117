import file_details
import server/scenarios { check_all_or_nothing, read_file, run_command, write_file }
import ../team
import ./setup { bench_of, crc_of, expect_refusal, expect_report, failure, with_tool, write_team }

test "match makes the grays agree, and says which other colors don't" with scenarios {
  with_tool(() => {
    pair = write_team()
    expect_report(
      "match {pair} --out tables --color 64748b --color #6b7280 --color 00FF00",
      "match_tinted_colors",
    )

    // Each file has its own screen's tables.
    done = team.run([bench_of("team/desk.json"), bench_of("team/oled.json")], none, 0.3, [])
    expect read_file("tables/desk.csv") == done.members[0].calibration.correction.csv()
    expect read_file("tables/oled.csv") == done.members[1].calibration.correction.csv()
  })
}

test "match names each screen by its file, and a tie goes to the first" with scenarios {
  with_tool(() => {
    twin = `{"brightness":48,"contrast":400,"green":{"gamma":2.0},"noise":0}`
    wide = `{"brightness":50,"contrast":2000,"gamut":"display_p3","red":{"gain":0.9},"noise":0}`
    write_file("team/wide.json", wide)
    write_file("team/left.json", twin)
    write_file("right.v2.json", twin)
    options = "--out tables --brightness 40 --color 94a3b8 --color 808080"
    expect_report(
      "match team/wide.json team/left.json right.v2.json {options}",
      "match_chosen_white",
    )
    expect read_file("tables/right.v2.csv") is some(tables)
      and read_file("tables/left.csv") == tables
  })
}

test "if every black timed out, a match's tables start at 0" with scenarios {
  with_tool(() => {
    write_file("a.json", `{"brightness":2000,"noise":0}`)
    write_file("b.json", `{"brightness":1900,"red":{"gamma":2.4},"noise":0}`)
    expect_report("match a.json b.json --out .", "match_no_black")
    for name in ["a.csv", "b.csv"] {
      expect read_file(name)?.starts_with("level,red,green,blue\n0,0,0,0\n") == true
    }
  })
}

test "a black that timed out on one sensor sets a match's black" with scenarios {
  with_tool(() => {
    leak = `"red":{"bumps":[{"at":0,"width":0.2,"height":0.1}]}`
    write_file("wide.json", `{"gamut":"display_p3",` + leak + `,"noise":0}`)
    write_file("plain.json", `{"brightness":150,"noise":0}`)
    report = run_command("match wide.json plain.json --out tables").stdout
    expect report.contains("Black   D65 at 1.262 cd/m², set by wide\n")
    expect report.ends_with("\n20 of 20 colors agree\n")

    expect_report(
      "match wide.json plain.json --out tables --color 121212",
      "match_partly_timed_out",
    )
    expect crc_of("tables/wide.csv") == 0xc0c08ad5 and crc_of("tables/plain.csv") == 0x50e023f1
  })
}

test "a screen with a steep dip agrees at the grays that are clear of it" with scenarios {
  with_tool(() => {
    dip = `"green":{"bumps":[{"at":0.382,"width":0.01,"height":-0.25}]}`
    write_file("dip.json", `{"brightness":50,"contrast":250,` + dip + `,"noise":0}`)
    write_file("plain.json", `{"brightness":55,"contrast":500,"noise":0}`)
    expect_report("match dip.json plain.json --out tables --tolerance 1e-9", "match_steep_dip")
  })
}

test "match goes by the tolerance" with scenarios {
  with_tool(() => {
    write_file("plain.json", `{}`)
    expect run_command("match plain.json oled.json -o t --tolerance 1e-9").stdout.count(" 259 ")
      == 2
  })
}

test "screens that can't be matched exit with 1" with scenarios {
  with_tool(() => {
    write_file("good.json", `{}`)
    write_file("sluggish.json", `{"lag_ms":5000}`)
    expect_refusal(
      "match good.json sluggish.json --out tables",
      1,
      "sluggish: the screen didn't change between white and black within 1.5 s",
    )

    write_file("dim.json", `{"brightness":60}`)
    write_file("washed.json", `{"brightness":2000,"contrast":50}`)
    expect_refusal(
      "match dim.json washed.json --out tables",
      1,
      "the white of dim is under twice the black of washed",
    )
  })
}

test "a wrong option or screen file stops a match with 2, before any measuring" with scenarios {
  with_tool(() => {
    // Measuring this screen would exit with 1.
    write_file("slow.json", `{"lag_ms":5000}`)
    write_file("bad.json", `{"red": {"gamma": 9}}`)
    expect_refusal("match slow.json bad.json -o t", 2, `bad.json: "red.gamma": must be 1 to 3`)
    expect_refusal("match slow.json x -o t", 2, `"x": no such file or folder`)
    expect_refusal("match slow.json -o t", 2, "SCREENS: needs two or more screens (see --help)")
    for options in ["", "-o t --color gray", "-o t --brightness 0", "-o t --tolerance 0"] {
      done = run_command("match slow.json oled.json {options}")
      expect done.exit_code == 2 and done.stdout == ""
    }
  })
}

test "two screens with one name exit with 2" with scenarios {
  with_tool(() => {
    write_file("east/desk.json", `{}`)
    write_file("west/desk.json", `{"brightness":300}`)
    expect_refusal(
      "match east/desk.json oled.json west/desk.json --out tables",
      2,
      "east/desk.json and west/desk.json are both named desk",
    )
  })
}

test "a match's tables never replace a screen file, their own or another's" with scenarios {
  with_tool(() => {
    write_file("one.json", `{}`)
    write_file("two.csv", `{}`)
    refusal = "the tables would replace the screen file"
    expect_refusal("match one.json two.csv --out .", 2, "{refusal} two.csv")

    write_file("tables/one.csv", `{"lag_ms":5000}`)
    scenarios.main_host().run_function(() => {
      file_details.make_symlink("tables/one.csv", "linked.json") catch e { panic("{e}") }
    })

    expect_refusal("match linked.json one.json --out tables", 2, "{refusal} linked.json")
  })
}

test "a match whose tables can't be saved names the file, and exits with 3" with scenarios {
  with_tool(() => {
    pair = write_team()
    write_file("file", "")
    expect run_command("match {pair} --out file")
      == failure(3, `file/desk.csv wasn't saved: "file": it isn't a folder`)

    write_file("tables/oled.csv/kept", "")
    expect run_command("match {pair} --out tables")
      == failure(3, `the tables weren't all saved: "tables/oled.csv": it's a folder`)
  })
}

test "whatever fails, each of a match's files has the old tables or the new" with scenarios {
  with_tool(() => {
    pair = write_team()
    write_file("tables/desk.csv", "old")
    write_file("tables/oled.csv", "old")
    other = each("tables/desk.csv", "tables/oled.csv")
    check_all_or_nothing("match {pair} -o tables", ignored_files: [other])
  })
}
