// The counts of a light that gives `rate` pulses a slot, all in the first `duty` of each period.
fn flickering(period: F64, duty: F64, rate: F64) -> List<Pulses> {
  totals = List.filled_by(4097, slot => {
    periods = F64(slot) / period
    lit = periods.floor() + min((periods - periods.floor()) / duty, 1.0)
    (lit * period * rate).floor().to_int() else panic("it's finite")
  })

  List.filled_by(4096, slot => Pulses(totals[slot + 1] - totals[slot]))
}

test "a period is found to one part in ten thousand" {
  period = each(6.3, 10.0, 25.5, 138.89, 417.08, 990.0)
  found = find_period(flickering(period, each(0.05, 0.5, 0.8), 8.3)) else panic("none was found")
  expect found.is_near(period, period / 10_000.0)
}

test "the pattern in a steady light's counts isn't taken for flicker" (hundredths: u16) {
  expect find_period(flickering(100.0, 1.0, F64(hundredths) / 100.0)) is none
}

test "a light that changes once has no period" {
  step = each(100, 2048, 4000)
  expect find_period(List.filled_by(4096, slot => Pulses(if slot < step { 2 } else { 9 }))) is none
}

test "any pattern has a period that fits in its trace, or none" (pattern: List<Pulses>, times: u8) {
  trace = List.filled(times % 16, pattern).join([])
  if find_period(trace) is some(period) { expect 0.0 < period < F64(trace.size) }
}

test "a signal's correlation agrees with the textbook's formula" {
  values = List.filled_by(100, index => F64(index * index % 17))
  lag = each(1, 17, 60)
  (early, late) = (centered(values[..100 - lag]), centered(values[lag..]))
  plain = math.dot(early, late) / (math.dot(early, early) * math.dot(late, late)).sqrt()
  expect Signal(values).correlation(lag).is_near(plain, 1e-12)
}

fn centered(values: [F64]) -> List<F64> {
  mean = math.sum(values) / F64(values.size)
  values.map(value => value - mean)
}
