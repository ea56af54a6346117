// Apart from those given, each of its 21 points has a twentieth more than the last.
fn line_with(changed: [(Int, F64)]) -> Curve {
  var points =
    List.filled_by(21, at => curve.Point { signal: F64(at) / 20.0, amount: F64(at) / 20.0 })
  for (at, amount) in changed { points[at].amount = amount }
  curve.fit(points)
}

// The points, by their positions, that each amount's rise starts from.
fn rise_starts(changed: [(Int, F64)], amounts: [F64]) -> List<Int> {
  for_amounts(amounts, line_with(changed)).map(goal => {
    :on_rise(rise, _) = goal else panic("it isn't on a rise")
    (rise.from.signal * 20.0).round().to_int_clamped(0, 20)
  })
}

test "amounts are given before a dip, and after a peak, and not on their steep sides" {
  expect rise_starts([(6, 0.0)], [0.02, 0.22, 0.27, 0.37]) == [0, 4, 6, 7]
  expect rise_starts([(6, 0.9)], [0.22, 0.27, 0.37, 0.87]) == [4, 5, 7, 17]
}

test "an amount with only steep rises doesn't skip the stretch between a peak and a dip" {
  expect rise_starts([(6, 1.0), (11, 0.0)], [0.3, 0.42, 0.47]) == [5, 8, 9]
}

test "an amount that's no more than black's, or never reached, gets that end of the curve" {
  dipped = line_with([(2, -0.1)])
  [:black, :black, :on_rise(last, _), :out_of_reach] =
    for_amounts([-0.05, 0.0, 1.0, 1.01], dipped) else panic("a goal is of the wrong kind")
  expect last.from.signal == 0.95
  expect Goal.black.is_met_by(0, dipped)
  expect Goal.out_of_reach.is_met_by(65535, dipped)
    and not Goal.out_of_reach.is_met_by(65534, dipped)
}
