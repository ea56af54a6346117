// What the command prints.
import math
import unicode
import ./agreement { Spread }
import ./calibration { Calibration, Check }
import ./css_color { Color }
import ./figure { Decimals, Figure }
import ./meter { Meter }
import ./reach
import ./reading { Reading }
import ./team { Match, Member }
import ./team_target { TeamTarget }

// What was found out about the screen's timing.
pub fn timing(meter: Meter) -> Text {
  unicode.format_table(
    [
      ["Flicker", flicker(meter)],
      ["Exposure", milliseconds(meter.exposure())],
      ["Display delay", "{milliseconds(meter.delay)}, with its safety margin"],
    ],
    [],
  )
}

fn flicker(meter: Meter) -> Text {
  match meter.backlight {
    :steady => "none found"
    :periodic(period) => "{(1e9 / F64(period)).to_fixed(2)} Hz"
  }
}

fn milliseconds(time: Duration) -> Text { "{(F64(time.micros()) / 1000.0).to_fixed(1)} ms" }

pub fn readings(colors: [(Color, Reading)], decimals: Decimals) -> Text {
  var rows: List<List<Text>> = [["Color", "X", "Y (cd/m²)", "Z"]]
  for (color, [x, y, z]) in colors {
    rows.push(["{color}", x.text(decimals), y.text(decimals), z.text(decimals)])
  }

  unicode.format_table(rows, [:left, :right, :right, :right])
}

// The patches that the tables were built from, and the error that's left with the tables in use.
pub fn outcome(done: Calibration, decimals: Decimals) -> Text {
  patches = done.test_patches.map(((patch, found)) => (css_color.nearest(patch), found))
  in_order = patches.sorted_by(((color, _)) => order(color))
  sections: List<Text> = [
    "{patches.size} test patches\n{readings(in_order, decimals)}",
    "{done.checks.size} grays, checked through the tables\n{checks(done, decimals)}",
    summary(done),
  ]

  sections.join("\n")
}

// The primaries come first, and then the grays from dark to light.
fn order(color: Color) -> Int {
  level = color.levels[0]
  if color == css_color.gray(level) { Int(level) } else { -1 }
}

fn checks(done: Calibration, decimals: Decimals) -> Text {
  var rows: List<List<Text>> = [["Color", "Y wanted", "Y measured", "ΔE before", "ΔE after"]]
  for check in done.checks {
    rows.push([
      "{css_color.gray(check.level)}",
      if check.level == 0 { "black" } else { figure.text(wanted(done, check), decimals) },
      luminance(check.reading, decimals),
      check.error_before.to_fixed(2),
      check.error_after.to_fixed(2),
    ])
  }

  unicode.format_table(rows, [:left, :right, :right, :right, :right])
}

fn wanted(done: Calibration, check: Check) -> Figure {
  Figure.read(done.target.light(check.level)[1].to_fixed(4))
    else panic("a target is no brighter than its screen")
}

// A gray's one number can't be trusted if any of its sensors timed out.
fn luminance(found: Reading, decimals: Decimals) -> Text {
  claim if found.any(value => value is :below_range(_)) { result == "below range" }
  claim if found.all(value => value is :measured(_)) { result == found[1].text(decimals) }

  (found.first_where(value => value is :below_range(_)) else found[1]).text(decimals)
}

fn summary(done: Calibration) -> Text {
  unicode.format_table(
    [
      ["Target", "sRGB grays, with a D65 white of {reach.white_text(done.target.white)} cd/m²"],
      ["Error before", "{errors(done.checks, check => check.error_before)} (predicted)"],
      ["Remaining error", errors(done.checks, check => check.error_after)],
    ],
    [],
  )
}

fn errors(checked: [Check], error: fn(Check) -> F64) -> Text {
  mean = math.sum_of(checked, error) / F64(checked.size)
  worst = checked.max_by(error) else panic("some grays are always checked")
  "mean ΔE {mean.to_fixed(2)}, worst {error(worst).to_fixed(2)} at {css_color.gray(worst.level)}"
}

// What a match aimed for, how each screen fared, and how far apart they are. `names` has a name for
// each screen, in the order given.
pub fn match_outcome(done: Match, names: [Text]) -> Text {
  agreeing = done.colors.count(((_, spread)) => spread.agrees())
  sections: List<Text> = [
    shared_target(done.target, names),
    members(done.members, names),
    spreads(done.colors, names),
    "{agreeing} of {done.colors.size} colors agree\n",
  ]

  sections.join("\n")
}

fn shared_target(chosen: TeamTarget, names: [Text]) -> Text {
  white_from = if chosen.white_from is some(at) { names[at] } else { "--brightness" }
  black = if chosen.black_from is some(at) {
    "D65 at {chosen.aim.black.to_fixed(3)} cd/m², set by {names[at]}"
  } else {
    "below range"
  }

  unicode.format_table(
    [
      ["Target", "sRGB grays"],
      ["White", "D65 at {reach.white_text(chosen.aim.white)} cd/m², set by {white_from}"],
      ["Black", black],
    ],
    [],
  )
}

fn members(screens: [Member], names: [Text]) -> Text {
  var rows: List<List<Text>> = [
    ["Screen", "Flicker", "Display delay", "Test patches", "Worst ΔE left"],
  ]
  for at, member in screens {
    errors_left = member.calibration.checks.map(check => check.error_after)
    rows.push([
      names[at],
      flicker(member.meter),
      milliseconds(member.meter.delay),
      "{member.calibration.test_patches.size}",
      (errors_left.max() else panic("some grays are always checked")).to_fixed(1),
    ])
  }

  unicode.format_table(rows, [:left, :right, :right, :right, :right])
}

fn spreads(colors: [(Color, Spread)], names: [Text]) -> Text {
  var rows: List<List<Text>> = [["Color", "ΔE apart", "Verdict"]]
  for (color, spread) in colors {
    rows.push(["{color}", spread.apart.to_fixed(1), verdict(spread, names)])
  }

  unicode.format_table(rows, [:left, :right, :left])
}

fn verdict(spread: Spread, names: [Text]) -> Text {
  caveat = if spread.is_below_range { ", below range" } else { "" }
  if spread.agrees() { return "agree{caveat}" }
  "{names[spread.first]} and {names[spread.second]} differ{caveat}"
}
