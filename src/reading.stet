// Turns a sensor's pulses into light. Nothing here can express a light of zero, since no length of
// waiting for a pulse can show that there's none.
import ./color { Xyz }
import ./figure { Decimals, Figure }
import ./flicker { Flicker }
import ./hardware { Divider, Gate, Sensitivity, Stamps }
import ./triple

// In cd/m².
pub type Light = Figure where it > 0

// What one sensor saw. If it timed out, all that's known is a limit that its light is under.
pub type Value = measured(Light) | below_range(limit: Light)

// The values of X, Y and Z.
pub type Reading = [Value; 3]

// Whether this is the light that gives this many pulses in this many microseconds, rounded up.
pub spec fn is_light(found: Light, pulses: Int, microseconds: Int, sensitivity: Int) -> Bool {
  (found.units - 1) * microseconds * sensitivity < pulses * 10_000_000_000
    and found.units * microseconds * sensitivity >= pulses * 10_000_000_000
}

// The light that gives this many pulses in this time.
pub fn light(pulses: Int, time: Duration, sensitivity: Sensitivity) -> Light {
  require 0 < pulses < 1 << 30, 0s < time < 2h

  // It's rounded up, so that the faintest light is still some.
  claim is_light(result, pulses, time.micros(), sensitivity)

  units = pulses.mul_div(10_000_000_000, time.micros() * sensitivity, :ceiling)
  Light.units(units else panic("the ranges above keep it within an Int"))
}

// The value of a sensor whose pulses were timed. It has timed out if it didn't give two stamps.
pub fn from_stamps(
  stamps: Stamps,
  divider: Divider,
  timeout: Gate,
  sensitivity: Sensitivity,
  backlight: Flicker,
) -> Value {
  claim (result is :below_range(_)) == (stamps.size < 2)

  // The light is the rate of the pulses between two stamps, and no other two match the flicker
  // better.
  claim if result is :measured(found) {
    any best_pair(_, _) returned (first, last) {
      is_best_pair(stamps, first, last, backlight)
        and is_light(found, (last - first) * divider, stamps[last] - stamps[first], sensitivity)
    }
  }

  if stamps.size < 2 {
    return :below_range(light(divider + 1, timeout, sensitivity))
  }

  (first, last) = best_pair(stamps, backlight)
  time = Int(stamps[last] - stamps[first]) * 1us
  :measured(light((last - first) * divider, time, sensitivity))
}

// Whether one gap between stamps has no more error for its length than another. A gap's error is
// its distance from whole periods, and a tick of the probe's clock.
spec fn matches_as_well(gap: Int, other: Int, backlight: Flicker) -> Bool {
  opaque

  (flicker.distance_from_whole_periods(backlight, gap) + 1000) * other
    <= (flicker.distance_from_whole_periods(backlight, other) + 1000) * gap
}

// Whether a gap matches as well as each one that ends at one of the first `count` stamps.
spec fn matches_best(gap: Int, stamps: [u32], count: Int, backlight: Flicker) -> Bool {
  every later in 0..stamps.size {
    every earlier in 0..later {
      later >= count or matches_as_well(gap, stamps[later] - stamps[earlier], backlight)
    }
  }
}

spec fn is_best_pair(stamps: [u32], first: Int, last: Int, backlight: Flicker) -> Bool {
  0 <= first < last < stamps.size
    and matches_best(stamps[last] - stamps[first], stamps, stamps.size, backlight)
}

// The pulses decide when a timing starts and ends, so it can't be matched to the flicker
// beforehand. Instead this picks the two stamps whose gap has the least error for its length.
fn best_pair(stamps: Stamps, backlight: Flicker) -> (Int, Int) {
  require stamps.size >= 2
  claim is_best_pair(stamps, result.0, result.1, backlight)

  // With no flicker to match, none of the timing is thrown away.
  claim if backlight is :steady { result == (0, stamps.size - 1) }

  var best = (0, 1), best_gap = stamps[1] - stamps[0]
  var best_error = backlight.gap_error(best_gap)
  for last in 1..stamps.size {
    for first in 0..last {
      invariant 0 <= best.0 < best.1 < stamps.size and best_gap == stamps[best.1] - stamps[best.0]
      invariant matches_best(best_gap, stamps, last, backlight)
      invariant every earlier in 0..first {
        matches_as_well(best_gap, stamps[last] - stamps[earlier], backlight)
      }

      gap = stamps[last] - stamps[first]
      if matches_better(gap, best_gap, best_error, backlight) {
        (best, best_gap, best_error) = ((first, last), gap, backlight.gap_error(gap))
      }
    }
  }

  best
}

// Compares each gap's error over its length, multiplied out so that it's exact.
fn matches_better(gap: u32, other: u32, other_error: Int, backlight: Flicker) -> Bool {
  proved require other_error == flicker.distance_from_whole_periods(backlight, other) + 1000
  claim result == not matches_as_well(other, gap, backlight)

  // What beats a gap also beats all that that gap beats.
  claim if result and other > 0 {
    matches_as_well(gap, other, backlight) and every third: u32 {
      if matches_as_well(other, third, backlight) { matches_as_well(gap, third, backlight) }
    }
  }

  backlight.gap_error(gap) * other < other_error * gap
}

pub fn Value.text(self, decimals: Decimals = 4) -> Text {
  claim self is not :below_range(_) or result == "below range"
  claim if self is :measured(light) { result == figure.nonzero_text(light, decimals) }
  claim if self is :measured(light) and decimals == 4 { result == light.text() }

  match self {
    :measured(light) => figure.nonzero_text(light, decimals)
    :below_range(_) => "below range"
  }
}

pub fn has_timed_out(reading: Reading) -> Bool { reading.any(value => value is :below_range(_)) }

// The least and the most that the light could be.
pub fn Value.bounds(self) -> (F64, F64) {
  match self {
    :measured(light) => (F64(light), F64(light))
    :below_range(limit) => (0.0, F64(limit))
  }
}

// Each light that a reading could be, if every sensor that timed out saw either nothing or its
// limit. No light between those is further in ΔE from any other.
pub fn extremes(reading: Reading) -> List<Xyz> {
  [xs, ys, zs] = triple.map(reading, value => value.ends())
  xs.flat_map(x => ys.flat_map(y => zs.map(z => [x, y, z])))
}

fn Value.ends(self) -> List<F64> {
  (least, most) = @bounds()
  if least == most { [least] } else { [least, most] }
}

// The best guess at the light, which is halfway to the limit for a sensor that timed out.
pub fn estimate(reading: Reading) -> Xyz {
  triple.map(reading, value => {
    (least, most) = value.bounds()
    (least + most) / 2.0
  })
}
