import ./color

fn evenly(amounts: [F64]) -> List<Point> {
  List.filled_by(amounts.size, at => Point {
    signal: F64(at) / F64(amounts.size - 1),
    amount: amounts[at],
  })
}

fn sampled(count: Size, shape: fn(F64) -> F64) -> List<Point> {
  evenly(List.filled_by(count, at => shape(F64(at) / F64(count - 1))))
}

test "three points are enough for a plain power" {
  gamma = each(1.0, 1.8, 2.6)
  curve = fit(sampled(3, signal => signal.pow(gamma)))
  for point in sampled(256, signal => signal.pow(gamma)) {
    expect curve.at(point.signal).is_near(point.amount, 1e-12)
  }
}

// sRGB is a straight line near black, which is nothing like a power. That takes more points there.
test "nine points are close to sRGB's curve, from the second one up" {
  curve = fit(sampled(9, color.srgb_light))
  for point in sampled(256, color.srgb_light)[32..] {
    expect curve.at(point.signal).is_near(point.amount, 0.0015)
  }
}

test "a curve passes through every point, whether they rise or fall, even under black" (
  steps: List<i8>,
) {
  var amounts: List<F64> = [0.0, 0.0, 0.01]
  for step in steps { amounts.push(amounts[amounts.size - 1] + F64(step) / 500.0) }

  curve = fit(evenly(amounts))
  for point in evenly(amounts) { expect curve.at(point.signal).is_near(point.amount, 1e-9) }
}

test "a curve only goes the way from each point to the next, whatever was measured" (
  first: [i8; 3],
  more: List<i8>,
) {
  points = evenly(first.map(n => F64(n) / 100.0) + more.map(n => F64(n) / 100.0))
  curve = fit(points)
  for at in 1..points.size {
    (from, to) = (points[at - 1], points[at])
    along = List.filled_by(101, step => {
      curve.at(from.signal + (to.signal - from.signal) * F64(step) / 100.0)
    })

    rising = if from.amount <= to.amount { along } else { along.reversed() }
    for step in 0..100 { expect rising[step + 1] >= rising[step] - 1e-12 }
  }
}
