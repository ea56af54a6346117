// Where tables may be saved, and the saving of a match's. This is a part of main, which is the one
// module that may use files.
part of main

// A link can make any screen's file the same as the tables', whatever its name.
fn would_replace(tables: Path, screen: cli.File) -> Bool {
  io.is_same_file(screen.path(), tables) catch e { fail Failure.write_failed("{e}") }
}

// Refuses a match whose tables would replace each other, or any screen's file.
fn refuse_clashes(screens: [cli.File], names: [Text], folder: Path) {
  if screen_name.find_repeat(names) is some((earlier, at)) {
    fail Failure.bad_input("{screens[earlier]} and {screens[at]} are both named {names[at]}")
  }

  for name in names {
    tables = tables_path(folder, name)
    for screen in screens {
      if would_replace(tables, screen) {
        fail Failure.bad_input("the tables would replace the screen file {screen}")
      }
    }
  }
}

fn tables_path(folder: Path, name: Str) -> Path {
  file = "{name}.csv"
  "{folder}/{file}"
}

fn save_tables(done: team.Match, folder: Path, names: [Text]) {
  // Each screen's file gets that screen's tables.
  claim before io.save(path, contents) {
    at = io.save.calls.size
    at < done.members.size
      and at < names.size
      and identical(path, tables_path(folder, names[at]))
      and contents == done.members[at].calibration.correction.csv().bytes
  }

  claim if succeeds {
    io.save.calls.size == done.members.size and io.save never failed
  }

  io.make_folders(folder) catch e {
    fail Failure.write_failed("{tables_path(folder, names[0])} wasn't saved: {e}")
  }

  for at, member in done.members {
    io.save(tables_path(folder, names[at]), member.calibration.correction.csv()) catch e {
      fail Failure.write_failed("the tables weren't all saved: {e}")
    }
  }
}
