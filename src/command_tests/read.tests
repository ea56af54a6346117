import server/scenarios { run_command, write_file }
import ./setup { expect_refusal, with_tool }

test "read prints the screen's timing, and each color's light" with scenarios {
  with_tool(() => {
    expect run_command("read oled.json ffffff 808080 ff0000 040404 000000").stdout == """
      Flicker        59.94 Hz
      Exposure       200.2 ms
      Display delay  203.5 ms, with its safety margin

      Color              X    Y (cd/m²)            Z
      #ffffff     273.1348     294.4913     317.3279
      #808080      52.1172      55.1396      62.6489
      #ff0000     135.7614      63.8884  below range
      #040404       0.0127       0.0122       0.0180
      #000000  below range  below range  below range

      """
  })
}

test "read is right between short flashes" with scenarios {
  with_tool(() => {
    write_file(
      "dimmed.json",
      `{"brightness":130,"flicker":{"hz":847,"duty":0.1},"red":{"gain":0.3},"noise":0}`,
    )
    expect run_command("read dimmed.json 6c6c6c --decimals 1").stdout == """
      Flicker        847.00 Hz
      Exposure       200.7 ms
      Display delay  70.2 ms, with its safety margin

      Color       X  Y (cd/m²)     Z
      #6c6c6c  13.0       16.7  21.1

      """

    write_file(
      "dimmed.json",
      `{"brightness":155,"flicker":{"hz":1057,"duty":0.05},"red":{"gain":0.5},"noise":0}`,
    )
    expect run_command("read dimmed.json 626262 --decimals 1").stdout == """
      Flicker        1057.01 Hz
      Exposure       200.6 ms
      Display delay  61.2 ms, with its safety margin

      Color       X  Y (cd/m²)     Z
      #626262  14.1       16.9  20.4

      """
  })
}

test "read is right under flicker that's too fast to find, even where a sensor times out"
    with scenarios {
  with_tool(() => {
    write_file("fast.json", `{"gamut":"display_p3","flicker":{"hz":4321,"duty":0.1}}`)
    expect run_command("read fast.json ffffff 4e4e4e 9c0000 9c0001 020202").stdout == """
      Flicker        none found
      Exposure       200.0 ms
      Display delay  60.0 ms, with its safety margin

      Color           X  Y (cd/m²)            Z
      #ffffff  190.2764   200.1905     218.0162
      #4e4e4e   14.0366    14.7681      16.0833
      #9c0000   33.0167    15.5373  below range
      #9c0001   33.0058    15.5320  below range
      #020202    0.0045     0.0047       0.0051

      """
  })
}

test "a screen that can't be measured exits with 1" with scenarios {
  with_tool(() => {
    write_file("slow.json", `{"lag_ms": 3000}`)
    expect_refusal(
      "read slow.json ffffff",
      1,
      "the screen didn't change between white and black within 1.5 s",
    )
  })
}

test "a wrong screen file or color exits with 2" with scenarios {
  with_tool(() => {
    expect_refusal("read x ffffff", 2, `"x": no such file or folder`)
    write_file("bad.json", `{"red": {"gamma": 9}}`)
    expect_refusal("read bad.json ffffff", 2, `bad.json: "red.gamma": must be 1 to 3`)
    expect run_command("read oled.json gray").exit_code == 2
    expect run_command("read oled.json").exit_code == 2
  })
}
