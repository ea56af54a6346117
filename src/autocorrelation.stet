// Finds the period of the flicker in a trace of pulse counts.
//
// A slot holds only a few pulses, and even a steady light counts as 4, 4, 5, 4, 4, 5, which
// repeats. So this works on the running total's lead over a steady rate. Rounding to whole pulses
// moves that by less than one pulse for each sensor, while flicker builds up over half a period.
import math
import ./hardware { Pulses }

// Rounding alone gives three sensors a variance of at most 0.75 square pulses.
const least_variance = 1.5

// Half a period away, the correlation is -0.5 or less, and a whole period away it's near 1.
const trough = -0.25
const peak = 0.6

// Returns the period in slots, or none if nothing repeats at least four times.
pub fn find_period(trace: [Pulses]) -> F64? {
  if trace.size < 16 { return none }
  signal = Signal(lead(trace))
  if signal.spread(0, trace.size) < least_variance * F64(trace.size) { return none }

  // A peak's place is known to a fraction of a slot, however many periods away it is. So each
  // doubling halves the error, and keeps the guess close enough to the next peak.
  var period = F64(try signal.first_peak()), periods = 1.0
  while period * periods < F64(trace.size / 2) {
    period = signal.peak_near(period * periods, period) / periods
    periods *= 2.0
  }

  period
}

// The running total of the pulses, less the straight line that fits it best.
fn lead(trace: [Pulses]) -> List<F64> {
  var totals = List<F64>(), total = 0
  for pulses in trace {
    total += pulses
    totals.push(F64(total))
  }

  middle = F64(trace.size - 1) / 2.0
  places = List.filled_by(trace.size, slot => F64(slot) - middle)
  mean = math.sum(totals) / F64(trace.size)
  rate = math.dot(totals, places) / math.dot(places, places)
  for slot, place in places { totals[slot] -= mean + rate * place }
  totals
}

// `sums[n]` and `squares[n]` cover the first n values, so a correlation takes one dot product.
type Signal { values: List<F64>, sums: List<F64>, squares: List<F64> }

fn Signal.new(take values: List<F64>) -> Signal {
  var sums: List<F64> = [0.0], squares: List<F64> = [0.0]
  for index, value in values {
    sums.push(sums[index] + value)
    squares.push(squares[index] + value * value)
  }

  Signal { values, sums, squares }
}

fn Signal.sum(self, from: Int, to: Int) -> F64 { @sums[to] - @sums[from] }

// The sum of the values' squared distances from their mean.
fn Signal.spread(self, from: Int, to: Int) -> F64 {
  @squares[to] - @squares[from] - @sum(from, to).powi(2) / F64(to - from)
}

// Pearson's correlation of the signal with itself, `lag` slots later.
simd fn Signal.correlation(self, lag: Int) -> F64 {
  size = @values.size
  overlap = size - lag
  products = math.dot(@values[..overlap], @values[lag..])
  covariance = products - @sum(0, overlap) * @sum(lag, size) / F64(overlap)
  covariance / (@spread(0, overlap) * @spread(lag, size)).sqrt()
}

// The best lag in the first high run that follows a trough.
fn Signal.first_peak(self) -> Int? {
  var is_past_trough = false, best_lag: Int? = none, best = peak
  for lag in 1..@values.size / 4 {
    correlation = @correlation(lag)
    if correlation < trough {
      if best_lag is not none { break }
      is_past_trough = true
    } else if is_past_trough and correlation > best {
      (best_lag, best) = (lag, correlation)
    }
  }

  best_lag
}

// The highest peak within an eighth of a period of this guess, placed between slots by the parabola
// through its top. Just climbing from the guess won't do, as rounding makes faint flicker's bumpy.
fn Signal.peak_near(self, guess: F64, period: F64) -> F64 {
  middle = guess.round().to_int() else panic("a lag is finite")
  reach = (period / 8.0).ceil().to_int() else panic("a period is finite")
  first = middle - reach - 1
  heights = List.filled_by(2 * reach + 3, offset => @correlation(first + offset))
  top = 1 + (heights[1..heights.size - 1].find_max_by(height => height) else panic("it has some"))
  (before, here, after) = (heights[top - 1], heights[top], heights[top + 1])
  bend = 2.0 * here - before - after
  is_peak = here >= before and here >= after and bend > 0.0
  F64(first + top) + if is_peak { (after - before) / (2.0 * bend) } else { 0.0 }
}
