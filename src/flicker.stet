// Finds the backlight's flicker, and matches exposures to it.
import math
import ./autocorrelation
import ./hardware { Gate, Probe }

// In nanoseconds, from 4 kHz down to 20 Hz. Any exposure is long enough to average a faster one.
pub type Period = Int where 250_000 <= it <= 50_000_000

pub type Flicker = steady | periodic(Period)

// Flicker that's too fast for the slots shows up as a slower one, whose period depends on the
// slots' length. So a period only counts if traces with different slots agree on it.
const slot_lengths = [40us, 37us, 43us]
const slots = 8192

// A trace holds only eight periods of the slowest flicker, and if that's faint, rounding to whole
// pulses can put its period out by about 1%.
const agreement = 0.02

// Looks for flicker in what the screen is showing, which should be bright and settled.
pub fn find() -> Flicker {
  var periods = List<F64>()
  for slot in slot_lengths {
    in_slots = autocorrelation.find_period(Probe.record(slot, slots)) else return :steady
    periods.push(in_slots * F64(slot.micros() * 1000))
  }

  mean = math.sum(periods) / F64(periods.size)
  if not periods.all(period => period.is_near(mean, mean * agreement)) { return :steady }
  nanoseconds = mean.round().to_int() else panic("a period fits in its trace")
  if Period.of(nanoseconds) is some(period) { :periodic(period) } else { :steady }
}

pub type Exposure = Duration where 0s < it <= 1s

// The shortest exposure that lasts this long and takes in whole periods.
pub fn Flicker.match_exposure(self, at_least: Exposure) -> Gate {
  claim result >= at_least
  claim self is not :steady or result == at_least

  // It's within half a microsecond of a whole number of periods, and has none to spare.
  claim if self is :periodic(period) {
    (result.micros() * 1000 + 500) % period <= 1000
      and result.micros() * 1000 <= at_least.micros() * 1000 + period + 500
  }

  :periodic(period) = self else return at_least
  periods = (at_least.micros() * 1000).ceil_div(period)
  (periods * period + 500) / 1000 * 1us
}

// The nanoseconds from this many microseconds to the nearest whole number of periods. Any time at
// all suits a steady light.
pub spec fn distance_from_whole_periods(backlight: Flicker, microseconds: Int) -> Int {
  :periodic(period) = backlight else return 0
  nearest = (microseconds * 1000 + period / 2) / period
  (microseconds * 1000 - nearest * period).abs()
}

// How far this many microseconds are from a whole number of periods, in nanoseconds.
fn Flicker.mismatch(self, microseconds: u32) -> Int {
  claim result == distance_from_whole_periods(self, microseconds)
  claim if self is :periodic(period) {
    every periods: u32 { result <= (microseconds * 1000 - periods * period).abs() }
  }

  :periodic(period) = self else return 0
  over = Int(microseconds) * 1000 % period
  min(over, period - over)
}

// The error of a gap between two stamps that are this many microseconds apart, in nanoseconds. It's
// their mismatch, and a tick of the probe's clock.
pub fn Flicker.gap_error(self, microseconds: u32) -> Int { @mismatch(microseconds) + 1000 }
