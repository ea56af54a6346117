// How far apart several screens show one color.
import ./color
import ./reading { Reading }

// A screen is known by its position among those given.
pub data Spread {
  apart: F64,  // The ΔE between the furthest pair, rounded as it's printed.
  first: Int,
  second: Int,
  is_below_range: Bool,
}

pub fn Spread.agrees(self) -> Bool { @apart < 1.0 }

// Whether a pair is no further apart than the one that's named, and if it's earlier, not as far.
spec fn is_outdone(
  first: Int,
  second: Int,
  readings: [Reading],
  white_luminance: F64,
  named: (Int, Int),
  apart: F64,
) -> Bool {
  if not (0 <= first < second < readings.size) { return true }
  found = distance(readings[first], readings[second], white_luminance)
  is_earlier = first < named.0 or (first == named.0 and second < named.1)
  not (found > apart) and not (is_earlier and found == apart)
}

// Compares each screen's reading with every other's. A tie goes to the earliest pair.
pub fn compare(readings: [Reading], white_luminance: F64) -> Spread {
  require readings.size >= 2

  // The figure is that of the pair that's named.
  claim 0 <= result.first < result.second < readings.size
    and identical(
      result.apart,
      distance(readings[result.first], readings[result.second], white_luminance),
    )

  // No pair is further apart, and no earlier one is as far.
  claim every second in 0..readings.size {
    every first in 0..second {
      is_outdone(
        first,
        second,
        readings,
        white_luminance,
        (result.first, result.second),
        result.apart,
      )
    }
  }

  claim result.is_below_range == any found in readings {
    any sensor in 0..3 { found[sensor] is :below_range(_) }
  }

  var furthest = (0, 1), apart = distance(readings[0], readings[1], white_luminance)
  for first in 0..readings.size {
    for second in first + 1..readings.size {
      invariant 0 <= furthest.0 < furthest.1 < readings.size
      invariant furthest == (0, 1)
        or furthest.0 < first
        or (furthest.0 == first and furthest.1 < second)
      invariant identical(
        apart,
        distance(readings[furthest.0], readings[furthest.1], white_luminance),
      )
      invariant every later in 0..readings.size {
        every earlier in 0..first {
          is_outdone(earlier, later, readings, white_luminance, furthest, apart)
        }
      }

      invariant every later in 0..second {
        is_outdone(first, later, readings, white_luminance, furthest, apart)
      }

      found = distance(readings[first], readings[second], white_luminance)
      if found > apart { (furthest, apart) = ((first, second), found) }
    }
  }

  is_below_range = readings.any(found => reading.has_timed_out(found))
  Spread { apart, first: furthest.0, second: furthest.1, is_below_range }
}

// The most that two readings could be apart, as ΔE to one decimal.
fn distance(one: Reading, other: Reading, white_luminance: F64) -> F64 {
  others = reading.extremes(other)
  var worst = 0.0
  for a in reading.extremes(one) {
    for b in others { worst = max(worst, color.difference(a, b, white_luminance)) }
  }

  worst.round_to(1)
}
