// What the command prints.
import math
import unicode
import ./calibration { Calibration, Check }
import ./css_color { Color }
import ./meter { Meter }
import ./reading { Reading }

// What was found out about the screen's timing.
pub fn timing(meter: Meter) -> Text {
  flicker = match meter.backlight {
    :steady => "none found"
    :periodic(period) => "{(1e9 / F64(period)).to_fixed(2)} Hz"
  }

  unicode.format_table(
    [
      ["Flicker", flicker],
      ["Exposure", milliseconds(meter.exposure())],
      ["Display delay", "{milliseconds(meter.delay)}, with its safety margin"],
    ],
    [],
  )
}

fn milliseconds(time: Duration) -> Text { "{(F64(time.micros()) / 1000.0).to_fixed(1)} ms" }

pub fn readings(colors: [(Color, Reading)]) -> Text {
  var rows: List<List<Text>> = [["Color", "X", "Y (cd/m²)", "Z"]]
  for (color, [x, y, z]) in colors { rows.push(["{color}", x.text(), y.text(), z.text()]) }
  unicode.format_table(rows, [:left, :right, :right, :right])
}

// The patches that the tables were built from, and the error that's left with the tables in use.
pub fn outcome(done: Calibration) -> Text {
  patches = done.test_patches.map(((patch, found)) => (css_color.nearest(patch), found))
  sections: List<Text> = [
    "{patches.size} test patches\n{readings(patches.sorted_by(((color, _)) => order(color)))}",
    "{done.checks.size} grays, checked through the tables\n{checks(done)}",
    summary(done),
  ]

  sections.join("\n")
}

// The primaries come first, and then the grays from dark to light.
fn order(color: Color) -> Int {
  level = color.levels[0]
  if color == css_color.gray(level) { Int(level) } else { -1 }
}

fn checks(done: Calibration) -> Text {
  var rows: List<List<Text>> = [["Color", "Y wanted", "Y measured", "ΔE before", "ΔE after"]]
  for check in done.checks {
    rows.push([
      "{css_color.gray(check.level)}",
      if check.level == 0 { "black" } else { done.target.light(check.level)[1].to_fixed(4) },
      luminance(check.reading),
      check.error_before.to_fixed(2),
      check.error_after.to_fixed(2),
    ])
  }

  unicode.format_table(rows, [:left, :right, :right, :right, :right])
}

// A gray's one number can't be trusted if any of its sensors timed out.
fn luminance(found: Reading) -> Text {
  claim if found.any(value => value is :below_range(_)) { result == "below range" }
  claim if found.all(value => value is :measured(_)) { result == found[1].text() }

  (found.first_where(value => value is :below_range(_)) else found[1]).text()
}

fn summary(done: Calibration) -> Text {
  unicode.format_table(
    [
      ["Target", "sRGB grays, with a D65 white of {done.target.white.to_fixed(1)} cd/m²"],
      ["Error before", "{errors(done.checks, check => check.error_before)} (predicted)"],
      ["Remaining error", errors(done.checks, check => check.error_after)],
    ],
    [],
  )
}

fn errors(checked: [Check], error: fn(Check) -> F64) -> Text {
  mean = math.sum_of(checked, error) / F64(checked.size)
  worst = checked.max_by(error) else panic("some grays are always checked")
  "mean ΔE {mean.to_fixed(2)}, worst {error(worst).to_fixed(2)} at {css_color.gray(worst.level)}"
}
