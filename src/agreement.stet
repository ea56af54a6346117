// How far apart several screens show one color.
import ./color
import ./reading { Reading }

// A screen is known by its position among those given.
pub data Spread {
  apart: F64,  // The ΔE between the furthest pair, rounded as it's printed.
  first: Int,
  second: Int,
  is_below_range: Bool,
}

pub fn Spread.agrees(self) -> Bool { @apart < 1.0 }

// Compares each screen's reading with every other's. A tie goes to the earliest pair.
pub fn compare(readings: [Reading], white_luminance: F64) -> Spread {
  require readings.size >= 2

  var furthest = (0, 1), apart = distance(readings[0], readings[1], white_luminance)
  for first in 0..readings.size {
    for second in first + 1..readings.size {
      found = distance(readings[first], readings[second], white_luminance)
      if found > apart { (furthest, apart) = ((first, second), found) }
    }
  }

  is_below_range = readings.any(found => reading.has_timed_out(found))
  Spread { apart, first: furthest.0, second: furthest.1, is_below_range }
}

// The most that two readings could be apart, as ΔE to one decimal.
fn distance(one: Reading, other: Reading, white_luminance: F64) -> F64 {
  others = reading.extremes(other)
  var worst = 0.0
  for a in reading.extremes(one) {
    for b in others { worst = max(worst, color.difference(a, b, white_luminance)) }
  }

  worst.round_to(1)
}
