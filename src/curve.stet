// A channel's tone curve, drawn through a few measured points. It's smooth, and stays between
// each point and the next. It falls wherever the screen's light does, since a table can only jump
// over a dip that the curve shows.

// How much light a channel gave for a signal. Both run from 0 to about 1.
pub data Point { signal: F64, amount: F64 }

// A tone curve is close to a power of its signal. So the cubics go through each amount's root,
// where a plain power is a straight line, and what's left to interpolate is only how the screen
// differs.
pub type Curve { gamma: F64, knots: List<Knot> } where knots.size >= 2

data Knot { signal: F64, amount: F64, root: F64, slope: F64 }

// The points have to be in order of their signals, with none repeated.
pub fn fit(points: [Point]) -> Curve {
  require points.size >= 3

  gamma = gamma_through(points.min_by(point => (point.signal - 0.5).abs()) else panic("it has 3"))

  // An amount under black's has no root. `at` adds it back.
  roots = points.map(point => max(point.amount, 0.0).pow(1.0 / gamma))
  widths = List.filled_by(points.size - 1, at => points[at + 1].signal - points[at].signal)
  rises = List.filled_by(widths.size, at => (roots[at + 1] - roots[at]) / widths[at])
  knots = List.filled_by(points.size, at => Knot {
    signal: points[at].signal,
    amount: points[at].amount,
    root: roots[at],
    slope: slope_at(at, widths, rises),
  })

  Curve { gamma, knots }
}

// The amount of light at a signal between the first point's and the last's.
pub fn Curve.at(self, signal: F64) -> F64 {
  after = 1 + @knots[1..@knots.size - 1].partition_point(knot => knot.signal <= signal)
  (left, right) = (@knots[after - 1], @knots[after])
  width = right.signal - left.signal
  along = (signal - left.signal) / width
  rest = 1.0 - along

  // This is the cubic that has both knots' roots and slopes.
  root = left.root
    + (right.root - left.root) * along * along * (3.0 - 2.0 * along)
    + width * along * rest * (left.slope * rest - right.slope * along)

  // A channel can give less light than at drive 0. That part is interpolated in a straight line.
  under_black = min(left.amount, 0.0) * rest + min(right.amount, 0.0) * along
  max(root, 0.0).pow(@gamma) + under_black
}

// The signals between which the light rises through some amount.
pub data Rise { from: F64, to: F64 }

// A plain power's steepness is 1. Much over this, and the light between two neighboring levels can
// be far from the curve.
const gentle = 2.0

// Chooses where to give each of these amounts, which have to be in rising order. A curve that dips
// rises through some of them twice, and the steep side of a bump can't be trusted. So each gets the
// first gentle rise that doesn't go back. With none it gets the first of any, since a later one
// could skip a sound stretch. An amount that's no more than black's gets signal 0, and one that's
// never reached gets 1.
pub fn Curve.rises_through(self, amounts: [F64]) -> List<Rise> {
  var rises = List<Rise>()
  for amount in amounts {
    earliest = rises.last()?.from else 0.0
    rises.push(
      if amount <= 0.0 { Rise { from: 0.0, to: 0.0 } } else { @best_rise(amount, earliest) }
    )
  }

  rises
}

fn Curve.best_rise(self, amount: F64, earliest: F64) -> Rise {
  var first: Rise? = none
  for at in 1..@knots.size {
    (left, right) = (@knots[at - 1], @knots[at])
    if left.signal < earliest or not (left.amount < amount <= right.amount) { continue }
    rise = Rise { from: left.signal, to: right.signal }
    if right.root - left.root <= gentle * (right.signal - left.signal) { return rise }
    if first is none { first = rise }
  }

  first else Rise { from: 1.0, to: 1.0 }
}

// The power that passes through a point. Any power would give a curve through all the points, so if
// the screen is far from every likely one, the usual 2.2 will do.
fn gamma_through(point: Point) -> F64 {
  gamma = point.amount.ln() / point.signal.ln()
  if 0.5 <= gamma <= 4.0 { gamma } else { 2.2 }
}

// Fritsch and Butland's slopes, which keep each cubic from overshooting its knots. `rises` has the
// slope of the straight line from each knot to the next.
fn slope_at(knot: Int, widths: [F64], rises: [F64]) -> F64 {
  if knot == 0 { return end_slope(0, 1, widths, rises) }
  if knot == rises.size { return end_slope(knot - 1, knot - 2, widths, rises) }
  (before, after) = (rises[knot - 1], rises[knot])
  if before * after <= 0.0 { return 0.0 }
  weight_before = widths[knot - 1] + 2.0 * widths[knot]
  weight_after = 2.0 * widths[knot - 1] + widths[knot]
  (weight_before + weight_after) / (weight_before / before + weight_after / after)
}

// The slope of the parabola through the three knots at one end, as far as it doesn't overshoot.
fn end_slope(outer: Int, inner: Int, widths: [F64], rises: [F64]) -> F64 {
  bend = (rises[outer] - rises[inner]) * widths[outer] / (widths[outer] + widths[inner])
  steepest = 3.0 * rises[outer]
  (rises[outer] + bend).clamp(min(steepest, 0.0), max(steepest, 0.0))
}
