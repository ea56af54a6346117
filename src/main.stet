// Reads the command line and the screen file, and runs the driver on the simulated hardware.
import cli
import io
import system
import ./calibration
import ./css_color { Color }
import ./delay
import ./hardware { Pause, Probe, Screen }
import ./meter { Meter }
import ./report
import ./simulator/bench { Bench }
import ./simulator/monitor
import ./survey
import ./target

// Every reading is made by `Meter.read`, which waits for its meter's delay. That meter is one that
// was prepared in this run, so its delay and its flicker were measured on this screen.
claim never uses Probe.count except [Meter.read]
claim never uses Probe.time except [Meter.read]
claim never uses Probe.record except [meter.prepare]
claim before Meter.read(used, _) { delay.measure returned used.delay }
claim before Meter.read(used, _) { meter.prepare returned used }

// Measures a simulated screen with a light-counting probe. SCREEN is a JSON file that describes it.
type Command =
  | calibrate(screen: cli.File, Calibrate)  // build the correction tables, and report on them
  | read(screen: cli.File, colors: Colors)  // measure some colors, such as 808080

Command is cli.Cli

data Calibrate {
  out: cli.File,  // where to save the tables, as CSV
  brightness: Brightness?,  // white's luminance in cd/m² (default: the most that's neutral)
  tolerance: survey.Tolerance = 0.3,  // add patches where interpolation misses by more ΔE than this
}

Calibrate is cli.Cli {
  out as "-o --out FILE", brightness as "--brightness NITS", tolerance as "--tolerance DE"
}

type Brightness = F64 where it > 0.0, "must be above 0"
type Colors = List<Color> where it.size > 0

// The ways that a run can fail. Each holds the message for the user.
type Failure = unusable_screen(Text) | bad_input(Text) | write_failed(Text)

fn set_up(screen: cli.File) -> Bench {
  source = io.read(screen.path()) catch e { fail Failure.bad_input("{e}") }
  Bench(monitor.parse(source) catch e { fail Failure.bad_input("{screen}: {e}") })
}

fn print(text: Str) {
  io.write_stdout(text) catch e { fail Failure.write_failed("the report is incomplete: {e}") }
}

fn prepare() -> Meter {
  meter.prepare() catch problem { fail Failure.unusable_screen("{problem.message}") }
}

fn explain(problem: target.Problem) -> Text {
  match problem {
    :no_neutral_white => "the screen can't show a neutral white"
    :out_of_reach(dimmest, brightest) => {
      // Both ends are rounded inward, so that either can be asked for as it's printed.
      (low, high) = ((dimmest * 10.0).ceil() / 10.0, (brightest * 10.0).floor() / 10.0)
      "this screen's --brightness can be from {low} to {high}"
    }
  }
}

fn calibrate(screen: cli.File, options: Calibrate) {
  // What's saved is the tables that were checked on the screen, and a run that succeeds has saved
  // them.
  claim before io.save(_, contents) {
    any calibration.run returned done { contents == done.correction.csv().bytes }
  }

  claim if succeeds { io.save returned _ }

  // The calibration goes by the user's options.
  claim before calibration.run(_, brightness, tolerance) {
    identical(brightness, options.brightness) and identical(tolerance, options.tolerance)
  }

  var rig = set_up(screen)
  is_screen = io.is_same_file(screen.path(), options.out.path()) catch e {
    fail Failure.write_failed("{e}")
  }

  if is_screen {
    fail Failure.bad_input("--out would replace the screen file")
  }

  with Screen, Pause, Probe = edit rig {
    prepared = prepare()
    done = calibration.run(prepared, options.brightness, options.tolerance) catch problem {
      fail Failure.unusable_screen(explain(problem))
    }

    io.save(options.out.path(), done.correction.csv()) catch e {
      fail Failure.write_failed("the tables weren't saved: {e}")
    }

    print("{report.timing(prepared)}\n{report.outcome(done)}")
  }
}

fn read(screen: cli.File, colors: [Color]) {
  with Screen, Pause, Probe = set_up(screen) {
    prepared = prepare()
    readings = colors.map(color => (color, prepared.read(color.patch())))
    print("{report.timing(prepared)}\n{report.readings(readings)}")
  }
}

fn run(command: Command) {
  match command {
    :calibrate(screen, options) => calibrate(screen, options)
    :read(screen, colors) => read(screen, colors)
  }
}

fn report_error(exit_code: u8, message: Str) -> u8 {
  io.report(exit_code, "probe: {system.unquoted_line(message)}")
}

fn main() -> u8 {
  command = cli.read<Command>("probe") catch e { return cli.report(e) }
  run(command) catch failure {
    return match failure {
      :unusable_screen(message) => report_error(1, message)
      :bad_input(message) => report_error(2, message)
      :write_failed(message) => report_error(3, message)
    }
  }

  0
}
