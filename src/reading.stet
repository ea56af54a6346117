// Turns a sensor's pulses into light. Nothing here can express a light of zero, since no length of
// waiting for a pulse can show that there's none.
import ./color { Xyz }
import ./flicker { Flicker }
import ./hardware { Divider, Gate, Sensitivity, Stamps }
import ./triple

// In cd/m².
pub type Light = Decimal(4) where it > 0

// What one sensor saw. If it timed out, all that's known is a limit that its light is under.
pub type Value = measured(Light) | below_range(limit: Light)

// The values of X, Y and Z.
pub type Reading = [Value; 3]

// The light that gives this many pulses in this time.
pub fn light(pulses: Int, time: Duration, sensitivity: Sensitivity) -> Light {
  require 0 < pulses < 1 << 30, 0s < time < 2h

  // It's rounded up, so that the faintest light is still some.
  claim (result.units - 1) * time.micros() * sensitivity < pulses * 10_000_000_000
  claim result.units * time.micros() * sensitivity >= pulses * 10_000_000_000

  units = pulses.mul_div(10_000_000_000, time.micros() * sensitivity, :ceiling)
  Light.units(units else panic("the ranges above keep it within an Int"))
}

// The value of a sensor whose pulses were timed. It has timed out if it didn't give two stamps.
pub fn from_stamps(
  stamps: Stamps,
  divider: Divider,
  timeout: Gate,
  sensitivity: Sensitivity,
  backlight: Flicker,
) -> Value {
  claim (result is :below_range(_)) == (stamps.size < 2)

  if stamps.size < 2 {
    return :below_range(light(divider + 1, timeout, sensitivity))
  }

  (first, last) = best_pair(stamps, backlight)
  time = Int(stamps[last] - stamps[first]) * 1us
  :measured(light((last - first) * divider, time, sensitivity))
}

// The pulses decide when a timing starts and ends, so it can't be matched to the flicker
// beforehand. Instead this picks the two stamps whose gap has the least error for its length: its
// distance from whole periods, and a tick of the probe's clock.
fn best_pair(stamps: Stamps, backlight: Flicker) -> (Int, Int) {
  require stamps.size >= 2
  claim 0 <= result.0 < result.1 < stamps.size

  var best = (0, 1), best_error = F64.infinity()
  for last in 1..stamps.size {
    for first in 0..last {
      gap = stamps[last] - stamps[first]
      error = F64(backlight.mismatch(gap) + 1000) / F64(gap)
      if error < best_error { (best, best_error) = ((first, last), error) }
    }
  }

  best
}

pub fn Value.text(self) -> Text {
  claim self is not :below_range(_) or result == "below range"
  claim if self is :measured(light) { result == light.text() }

  match self {
    :measured(light) => light.text()
    :below_range(_) => "below range"
  }
}

// The least and the most that the light could be.
pub fn Value.bounds(self) -> (F64, F64) {
  match self {
    :measured(light) => (F64(light), F64(light))
    :below_range(limit) => (0.0, F64(limit))
  }
}

// The best guess at the light, which is halfway to the limit for a sensor that timed out.
pub fn estimate(reading: Reading) -> Xyz {
  triple.map(reading, value => {
    (least, most) = value.bounds()
    (least + most) / 2.0
  })
}
