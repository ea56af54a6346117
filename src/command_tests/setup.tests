// The tests in this folder run the real main on a simulated machine. There's a file for each
// command, and for each of --brightness and --decimals.
import crc
import server/scenarios { CommandResult, read_file, run_command, write_file }
import ../main
import ../simulator/bench { Bench }
import ../simulator/monitor

pub const oled: [u8] = embed "../../screens/oled.json"
const reports = embed "../../test/reports/"

pub fn with_tool(scene: fn()) {
  scenarios.run(main.main, autostart: false, () => {
    write_file("oled.json", oled)
    scene()
  })
}

pub fn failure(exit_code: u8, message: Str) -> CommandResult {
  CommandResult { exit_code, stderr: "probe: {message}\n" }
}

// Runs a command, and expects it to print this report from test/reports/.
pub fn expect_report(command: Str, report_name: Str) {
  (_, expected) =
    reports.first_where(((name, _)) => name == "{report_name}.report") else panic("no report")
  expect run_command(command) == CommandResult { stdout: expected.utf8_lossy() }
}

// Expects a command to be refused, with no report and no change to any file or folder.
pub fn expect_refusal(command: Str, exit_code: u8, message: Str) {
  changes = scenarios.main_host().edit_disk(disk => disk.changes_tried)
  expect run_command(command) == failure(exit_code, message)
  expect scenarios.main_host().edit_disk(disk => disk.changes_tried) == changes
}

pub fn crc_of(file: Str) -> u32 { crc.crc32(0, read_file(file) else panic("it wasn't saved")) }

// A bench with the screen that a test has written to this file.
pub fn bench_of(file: Str) -> Bench {
  Bench(monitor.parse(read_file(file) else panic("it was written")))
}

// Writes two dim screens, and returns their files as a match's operands.
pub fn write_team() -> Str {
  write_file(
    "team/desk.json",
    `{"brightness":40,"contrast":200,"blue":{"gain":0.8,"gamma":2.4},`
      + `"flicker":{"hz":240},"noise":0}`,
  )
  write_file("team/oled.json", `{"brightness":45,"gamut":"display_p3","lag_ms":110,"noise":0}`)
  "team/desk.json team/oled.json"
}
