// A channel's tone curve, drawn through a few measured points. It's smooth, and stays between
// each point and the next. It falls wherever the screen's light does, since a table can only jump
// over a dip that the curve shows.

// How much light a channel gave for a signal from 0 to 1. The amount is 0 at black and about 1 at
// full drive, and is negative where the channel gives less light than it does at drive 0.
pub data Point { signal: F64, amount: F64 }

// A tone curve is close to a power of its signal. So the cubics go through each amount's root,
// where a plain power is a straight line, and what's left to interpolate is only how the screen
// differs.
pub type Curve { gamma: F64, knots: List<Knot> } where knots.size >= 2

// The slope is that of the root.
data Knot { point: Point, parts: Parts, slope: F64 }

// An amount, as it's interpolated. Light under black has no root, so it's kept apart.
data Parts { root: F64, under_black: F64 }

fn split(amount: F64, gamma: F64) -> Parts {
  Parts { root: max(amount, 0.0).pow(1.0 / gamma), under_black: min(amount, 0.0) }
}

fn Parts.joined(self, gamma: F64) -> F64 { max(@root, 0.0).pow(gamma) + @under_black }

// The points have to be in order of their signals, with none repeated.
pub fn fit(points: [Point]) -> Curve {
  require points.size >= 3

  gamma = gamma_through(points.min_by(point => (point.signal - 0.5).abs()) else panic("it has 3"))
  parts = points.map(point => split(point.amount, gamma))
  widths = List.filled_by(points.size - 1, at => points[at + 1].signal - points[at].signal)
  chords = List.filled_by(widths.size, at => (parts[at + 1].root - parts[at].root) / widths[at])
  knots = List.filled_by(points.size, at => Knot {
    point: points[at],
    parts: parts[at],
    slope: slope_at(at, widths, chords),
  })

  Curve { gamma, knots }
}

// The amount of light at a signal between the first point's and the last's.
pub fn Curve.at(self, signal: F64) -> F64 {
  after = 1 + @knots[1..@knots.size - 1].partition_point(knot => knot.point.signal <= signal)
  (left, right) = (@knots[after - 1], @knots[after])
  width = right.point.signal - left.point.signal
  along = (signal - left.point.signal) / width
  rest = 1.0 - along

  // The root follows the cubic that has both knots' roots and slopes, and the light under black
  // follows a straight line.
  (from, to) = (left.parts, right.parts)
  root = from.root
    + (to.root - from.root) * along * along * (3.0 - 2.0 * along)
    + width * along * rest * (left.slope * rest - right.slope * along)
  Parts { root, under_black: from.under_black * rest + to.under_black * along }.joined(@gamma)
}

// A stretch from one point to the next where the light rises. A plain power's steepness is 1.
pub data Rise { from: Point, to: Point, steepness: F64 } where from.amount < to.amount

pub fn Rise.passes(self, amount: F64) -> Bool { @from.amount < amount <= @to.amount }

// In order of their signals.
pub fn Curve.rises(self) -> List<Rise> {
  var rises = List<Rise>()
  for at in 1..@knots.size {
    (left, right) = (@knots[at - 1], @knots[at])
    (from, to) = (left.point, right.point)
    if from.amount < to.amount {
      steepness = (right.parts.root - left.parts.root) / (to.signal - from.signal)
      rises.push(Rise { from, to, steepness })
    }
  }

  rises
}

// The power that passes through a point. Any power would give a curve through all the points, so if
// the screen is far from every likely one, the usual 2.2 will do.
fn gamma_through(point: Point) -> F64 {
  gamma = point.amount.ln() / point.signal.ln()
  if 0.5 <= gamma <= 4.0 { gamma } else { 2.2 }
}

// Fritsch and Butland's slopes, which keep each cubic from overshooting its knots. `chords` has the
// slope of the straight line from each knot to the next.
fn slope_at(knot: Int, widths: [F64], chords: [F64]) -> F64 {
  if knot == 0 { return end_slope(0, 1, widths, chords) }
  if knot == chords.size { return end_slope(knot - 1, knot - 2, widths, chords) }
  (before, after) = (chords[knot - 1], chords[knot])
  if before * after <= 0.0 { return 0.0 }
  weight_before = widths[knot - 1] + 2.0 * widths[knot]
  weight_after = 2.0 * widths[knot - 1] + widths[knot]
  (weight_before + weight_after) / (weight_before / before + weight_after / after)
}

// The slope of the parabola through the three knots at one end, as far as it doesn't overshoot.
fn end_slope(outer: Int, inner: Int, widths: [F64], chords: [F64]) -> F64 {
  bend = (chords[outer] - chords[inner]) * widths[outer] / (widths[outer] + widths[inner])
  steepest = 3.0 * chords[outer]
  (chords[outer] + bend).clamp(min(steepest, 0.0), max(steepest, 0.0))
}
