// Reads the command line and the screen file, and runs the driver on the simulated hardware.
import cli
import io
import system
import ./css_color { Color }
import ./hardware { Pause, Probe, Screen }
import ./meter
import ./report
import ./simulator/bench { Bench }
import ./simulator/monitor

// Measures a simulated screen with a light-counting probe. SCREEN is a JSON file that describes it.
type Command =
  | read(screen: cli.File, colors: Colors)  // measure some colors, such as 808080

Command is cli.Cli

type Colors = List<Color> where it.size > 0

// The ways that a run can fail. Each holds the message for the user.
type Failure = unusable_screen(Text) | bad_input(Text) | write_failed(Text)

fn set_up(screen: cli.File) -> Bench {
  source = io.read(screen.path()) catch e { fail Failure.bad_input("{e}") }
  Bench(monitor.parse(source) catch e { fail Failure.bad_input("{screen}: {e}") })
}

fn print(text: Str) {
  io.write_stdout(text) catch e { fail Failure.write_failed("the report is incomplete: {e}") }
}

fn read(screen: cli.File, colors: [Color]) {
  with Screen, Pause, Probe = set_up(screen) {
    prepared = meter.prepare() catch problem { fail Failure.unusable_screen("{problem.message}") }
    readings = colors.map(color => (color, prepared.read(color.patch())))
    print("{report.timing(prepared)}\n{report.readings(readings)}")
  }
}

fn run(command: Command) {
  match command {
    :read(screen, colors) => read(screen, colors)
  }
}

fn report_error(exit_code: u8, message: Str) -> u8 {
  io.report(exit_code, "probe: {system.unquoted_line(message)}")
}

fn main() -> u8 {
  command = cli.read<Command>("probe") catch e { return cli.report(e) }
  run(command) catch failure {
    return match failure {
      :unusable_screen(message) => report_error(1, message)
      :bad_input(message) => report_error(2, message)
      :write_failed(message) => report_error(3, message)
    }
  }

  0
}
