// A channel's tone curve, drawn through a few measured points. It's smooth, and stays between
// each point and the next. It falls wherever the screen's light does, since a table can only jump
// over a dip that the curve shows.

// How much light a channel gave for a signal. Both run from 0 to about 1.
pub data Point { signal: F64, amount: F64 }

// A tone curve is close to a power of its signal. So the cubics go through each amount's root,
// where a plain power is a straight line, and what's left to interpolate is only how the screen
// differs.
pub type Curve { gamma: F64, knots: List<Knot> } where knots.size >= 2

data Knot { point: Point, root: F64, slope: F64 }

// The points have to be in order of their signals, with none repeated.
pub fn fit(points: [Point]) -> Curve {
  require points.size >= 3

  gamma = gamma_through(points.min_by(point => (point.signal - 0.5).abs()) else panic("it has 3"))

  // An amount under black's has no root. `at` adds it back.
  roots = points.map(point => max(point.amount, 0.0).pow(1.0 / gamma))
  widths = List.filled_by(points.size - 1, at => points[at + 1].signal - points[at].signal)
  chords = List.filled_by(widths.size, at => (roots[at + 1] - roots[at]) / widths[at])
  knots = List.filled_by(points.size, at => Knot {
    point: points[at],
    root: roots[at],
    slope: slope_at(at, widths, chords),
  })

  Curve { gamma, knots }
}

// The amount of light at a signal between the first point's and the last's.
pub fn Curve.at(self, signal: F64) -> F64 {
  after = 1 + @knots[1..@knots.size - 1].partition_point(knot => knot.point.signal <= signal)
  (left, right) = (@knots[after - 1], @knots[after])
  width = right.point.signal - left.point.signal
  along = (signal - left.point.signal) / width
  rest = 1.0 - along

  // This is the cubic that has both knots' roots and slopes.
  root = left.root
    + (right.root - left.root) * along * along * (3.0 - 2.0 * along)
    + width * along * rest * (left.slope * rest - right.slope * along)

  // A channel can give less light than at drive 0. That part is interpolated in a straight line.
  under_black = min(left.point.amount, 0.0) * rest + min(right.point.amount, 0.0) * along
  max(root, 0.0).pow(@gamma) + under_black
}

// A stretch from one point to the next where the light rises. A plain power's steepness is 1.
pub data Rise { from: Point, to: Point, steepness: F64 } where from.amount < to.amount

pub fn Rise.passes(self, amount: F64) -> Bool { @from.amount < amount <= @to.amount }

// In order of their signals.
pub fn Curve.rises(self) -> List<Rise> {
  var rises = List<Rise>()
  for at in 1..@knots.size {
    (left, right) = (@knots[at - 1], @knots[at])
    (from, to) = (left.point, right.point)
    if from.amount < to.amount {
      rises.push(Rise { from, to, steepness: (right.root - left.root) / (to.signal - from.signal) })
    }
  }

  rises
}

// The power that passes through a point. Any power would give a curve through all the points, so if
// the screen is far from every likely one, the usual 2.2 will do.
fn gamma_through(point: Point) -> F64 {
  gamma = point.amount.ln() / point.signal.ln()
  if 0.5 <= gamma <= 4.0 { gamma } else { 2.2 }
}

// Fritsch and Butland's slopes, which keep each cubic from overshooting its knots. `chords` has the
// slope of the straight line from each knot to the next.
fn slope_at(knot: Int, widths: [F64], chords: [F64]) -> F64 {
  if knot == 0 { return end_slope(0, 1, widths, chords) }
  if knot == chords.size { return end_slope(knot - 1, knot - 2, widths, chords) }
  (before, after) = (chords[knot - 1], chords[knot])
  if before * after <= 0.0 { return 0.0 }
  weight_before = widths[knot - 1] + 2.0 * widths[knot]
  weight_after = 2.0 * widths[knot - 1] + widths[knot]
  (weight_before + weight_after) / (weight_before / before + weight_after / after)
}

// The slope of the parabola through the three knots at one end, as far as it doesn't overshoot.
fn end_slope(outer: Int, inner: Int, widths: [F64], chords: [F64]) -> F64 {
  bend = (chords[outer] - chords[inner]) * widths[outer] / (widths[outer] + widths[inner])
  steepest = 3.0 * chords[outer]
  (chords[outer] + bend).clamp(min(steepest, 0.0), max(steepest, 0.0))
}
