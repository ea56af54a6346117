// Reads the command line and the screen file, and runs the driver on the simulated hardware.
part table_files

import cli
import io
import system
import ./calibration
import ./css_color { Color }
import ./delay
import ./figure { Decimals }
import ./hardware { Pause, Probe, Screen }
import ./meter { Meter }
import ./refusal
import ./report
import ./screen_name
import ./simulator/bench { Bench }
import ./simulator/monitor
import ./survey
import ./team
import ./team_target

// Every reading is made by `Meter.read`, which waits for its meter's delay. That meter is one that
// was prepared in this run, so its delay and its flicker were measured on this screen.
claim never uses Probe.count except [Meter.read]
claim never uses Probe.time except [Meter.read]
claim never uses Probe.record except [meter.prepare]
claim before Meter.read(used, _) { delay.measure returned used.delay }
claim before Meter.read(used, _) { meter.prepare returned used }

// Measures a simulated screen with a light-counting probe. SCREEN is a JSON file that describes it.
type Command =
  | calibrate(screen: cli.File, Calibrate)  // build the correction tables, and report on them
  | read(screen: cli.File, colors: Colors, Read)  // measure some colors, such as 808080
  | match(screens: Screens, Match)  // build tables that make two or more screens agree

Command is cli.Cli

data Calibrate {
  out: cli.File,  // where to save the tables, as CSV
  brightness: Brightness?,  // white's luminance in cd/m² (default: the most that's neutral)
  tolerance: survey.Tolerance = 0.3,  // add patches where interpolation misses by more ΔE than this
  decimals: Decimals = 4,  // print each light with this many decimals
}

Calibrate is cli.Cli {
  out as "-o --out FILE",
  brightness as "--brightness NITS",
  tolerance as "--tolerance DE",
  decimals as "--decimals N"
}

data Read {
  decimals: Decimals = 4,  // print each light with this many decimals
}

Read is cli.Cli { decimals as "--decimals N" }

data Match {
  out: cli.File,  // where to save each screen's tables, as NAME.csv
  brightness: Brightness?,  // white's luminance in cd/m² (default: the most that all can show)
  tolerance: survey.Tolerance = 0.3,  // add patches where interpolation misses by more ΔE than this
  colors: List<Color>,  // also compare the screens at this color, such as 64748b
}

Match is cli.Cli {
  out as "-o --out FOLDER",
  brightness as "--brightness NITS",
  tolerance as "--tolerance DE",
  colors as "--color HEX"
}

type Screens = List<cli.File> where it.size >= 2, "needs two or more screens"
type Brightness = F64 where it > 0.0, "must be above 0"
type Colors = List<Color> where it.size > 0

// The ways that a run can fail. Each holds the message for the user.
type Failure = unusable_screen(Text) | bad_input(Text) | write_failed(Text)

fn set_up(screen: cli.File) -> Bench {
  source = io.read(screen.path()) catch e { fail Failure.bad_input("{e}") }
  Bench(monitor.parse(source) catch e { fail Failure.bad_input("{screen}: {e}") })
}

fn print(text: Str) {
  io.write_stdout(text) catch e { fail Failure.write_failed("the report is incomplete: {e}") }
}

fn prepare() -> Meter {
  meter.prepare() catch problem { fail Failure.unusable_screen(refusal.of_timing(problem)) }
}

fn calibrate(screen: cli.File, options: Calibrate) {
  // What's saved is the tables that were checked on the screen, and a run that succeeds has saved
  // them.
  claim before io.save(_, contents) {
    any calibration.run returned done { contents == done.correction.csv().bytes }
  }

  claim if succeeds { io.save returned _ }

  // The calibration goes by the user's options.
  claim before calibration.run(_, brightness, tolerance) {
    identical(brightness, options.brightness) and identical(tolerance, options.tolerance)
  }

  // What's reported is the calibration as it was measured, with the user's decimals.
  claim before report.outcome(reported, decimals) {
    decimals == options.decimals and any calibration.run returned done { identical(reported, done) }
  }

  var rig = set_up(screen)
  if would_replace(options.out.path(), screen) {
    fail Failure.bad_input("--out would replace the screen file")
  }

  with Screen, Pause, Probe = edit rig {
    prepared = prepare()
    done = calibration.run(prepared, options.brightness, options.tolerance) catch problem {
      fail Failure.unusable_screen(refusal.of_target(problem))
    }

    io.save(options.out.path(), done.correction.csv()) catch e {
      fail Failure.write_failed("the tables weren't saved: {e}")
    }

    print("{report.timing(prepared)}\n{report.outcome(done, options.decimals)}")
  }
}

fn read(screen: cli.File, colors: [Color], options: Read) {
  with Screen, Pause, Probe = set_up(screen) {
    prepared = prepare()
    readings = colors.map(color => (color, prepared.read(color.patch())))
    print("{report.timing(prepared)}\n{report.readings(readings, options.decimals)}")
  }
}

fn match_screens(screens: Screens, options: Match) {
  // Nothing is made or changed until the screens have been matched, and then it can't be refused.
  claim never uses files except [files.read, save_tables]
  claim before save_tables(saved, _, _) {
    any team.run returned done { identical(saved, done) }
  }

  claim if save_tables called { succeeds or fails Failure.write_failed(_) }

  // What's reported is the match whose tables were saved.
  claim team.run.calls.size <= 1
  claim before report.match_outcome(reported, _) {
    any save_tables(saved, _, _) returned _ { identical(saved, reported) }
  }

  claim if succeeds { save_tables returned _ }

  // The match goes by the user's options.
  claim before team.run(_, brightness, tolerance, extra) {
    identical(brightness, options.brightness)
      and identical(tolerance, options.tolerance)
      and extra == options.colors
  }

  rigs = screens.map(screen => set_up(screen))
  names = screens.map(screen => screen_name.of_file(screen.text()))
  folder = options.out.path()
  refuse_clashes(screens, names, folder)

  done = team.run(rigs, options.brightness, options.tolerance, options.colors) catch e {
    fail Failure.unusable_screen(match e {
      team.Unusable(screen) => refusal.of_member(screen, names)
      team_target.Problem(problem) => refusal.of_team_target(problem, names)
    })
  }

  save_tables(done, folder, names)
  print(report.match_outcome(done, names))
}

fn run(command: Command) {
  match command {
    :calibrate(screen, options) => calibrate(screen, options)
    :read(screen, colors, options) => read(screen, colors, options)
    :match(screens, options) => match_screens(screens, options)
  }
}

fn report_error(exit_code: u8, message: Str) -> u8 {
  io.report(exit_code, "probe: {system.unquoted_line(message)}")
}

fn main() -> u8 {
  command = cli.read<Command>("probe") catch e { return cli.report(e) }
  run(command) catch failure {
    return match failure {
      :unusable_screen(message) => report_error(1, message)
      :bad_input(message) => report_error(2, message)
      :write_failed(message) => report_error(3, message)
    }
  }

  0
}
