// What the command prints.
import unicode
import ./css_color { Color }
import ./meter { Meter }
import ./reading { Reading }

// What was found out about the screen's timing.
pub fn timing(meter: Meter) -> Text {
  flicker = match meter.backlight {
    :steady => "none found"
    :periodic(period) => "{(1e9 / F64(period)).to_fixed(2)} Hz"
  }

  unicode.format_table(
    [
      ["Flicker", flicker],
      ["Exposure", milliseconds(meter.exposure())],
      ["Display delay", "{milliseconds(meter.delay)}, with its safety margin"],
    ],
    [],
  )
}

fn milliseconds(time: Duration) -> Text { "{(F64(time.micros()) / 1000.0).to_fixed(1)} ms" }

pub fn readings(colors: [(Color, Reading)]) -> Text {
  var rows: List<List<Text>> = [["Color", "X", "Y (cd/m²)", "Z"]]
  for (color, [x, y, z]) in colors { rows.push(["{color}", x.text(), y.text(), z.text()]) }
  unicode.format_table(rows, [:left, :right, :right, :right])
}
