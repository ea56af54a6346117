// These tests run the real main on a simulated machine.
import server/scenarios { CommandResult, run_command, write_file }

const oled: [u8] = embed "../screens/oled.json"

fn with_tool(scene: fn()) {
  scenarios.run(main, autostart: false, () => {
    write_file("oled.json", oled)
    scene()
  })
}

fn failure(exit_code: u8, message: Str) -> CommandResult {
  CommandResult { exit_code, stderr: "probe: {message}\n" }
}

test "read prints the screen's timing, and each color's light" with scenarios {
  with_tool(() => {
    expect run_command("read oled.json ffffff 808080 ff0000 040404 000000").stdout == """
      Flicker        59.94 Hz
      Exposure       200.2 ms
      Display delay  186.8 ms, with its safety margin

      Color              X    Y (cd/m²)            Z
      #ffffff     273.1348     294.4794     317.3279
      #808080      52.1172      55.1396      62.6489
      #ff0000     135.7637      63.8884  below range
      #040404       0.0127       0.0122       0.0180
      #000000  below range  below range  below range

      """
  })
}

test "a screen that can't be measured exits with 1" with scenarios {
  with_tool(() => {
    write_file("slow.json", `{"lag_ms": 3000}`)
    expect run_command("read slow.json ffffff")
      == failure(1, "the screen didn't show a patch within 1.5 s")
  })
}

test "a wrong screen file or color exits with 2" with scenarios {
  with_tool(() => {
    expect run_command("read x ffffff") == failure(2, `"x": no such file or folder`)
    write_file("bad.json", `{"red": {"gamma": 9}}`)
    expect run_command("read bad.json ffffff")
      == failure(2, `bad.json: "red.gamma": must be 1 to 3`)
    expect run_command("read oled.json gray").exit_code == 2
    expect run_command("read oled.json").exit_code == 2
  })
}
