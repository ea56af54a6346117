// Judges from a timing's own stamps how far the flicker may have put it out.
//
// A gap between stamps that isn't quite whole periods takes in too much or too little of a flash,
// and a short flash is many times brighter than the average. Usually some gap is near enough. But
// if the stamps fall in step with the flashes, none is.
import ./flicker { Flicker, Period }
import ./hardware { Pulses, Stamps }
import ./triple

// A timing will do if it's about as exact as a count, which is to within this share of the light.
const allowed = 0.0002

// Under this many pulses in an exposure, that share is less than a reading's last digit.
const faint_pulses = 50.0

// The stamps only hint at a short flash, which also magnifies any error in the period that was
// found. So a doubt is up to this many times the error that they show.
const most_margin = 4.0

pub fn is_allowed(doubt: F64) -> Bool { doubt <= allowed }

// The most that any sensor may be out, as a share of its light. It counts for less in a faint
// light, which is told by what each sensor counted in an exposure.
pub fn of_timing(stamps: [Stamps; 3], counts: [Pulses; 3], backlight: Flicker) -> F64 {
  shares = of_sensors(stamps, backlight)
  [x, y, z] = triple.filled_by(sensor => {
    shares[sensor] * min(F64(counts[sensor]) / faint_pulses, 1.0)
  })

  max(x, max(y, z))
}

// How far out each sensor's light may be, as a share of that light.
fn of_sensors(stamps: [Stamps; 3], backlight: Flicker) -> [F64; 3] {
  :periodic(period) =
    backlight else return triple.map(stamps, times => most_margin * unevenness(times))

  // All three saw the same flashes, though one's stamps may have missed them.
  fits = triple.map(stamps, times => fit_of(times, backlight))
  steepness = fits.filter_map(fit => fit?.steepness).max() else return [0.0; 3]
  triple.filled_by(sensor => {
    fit = fits[sensor] else return 0.0
    if periods_in_step(stamps[sensor], period) is some(periods) { return most_margin / periods }
    shown_error = fit.relative_error * steepness
    shown_error * margin_for(steepness)
  })
}

// Steeper flashes are shorter, so the stamps see less of them and the margin has to be wider.
fn margin_for(steepness: F64) -> F64 { steepness.clamp(1.0, most_margin) }

// Flicker that was too fast or too faint to find still holds some stamps back. This is by how much,
// as a share of the whole timing.
fn unevenness(stamps: Stamps) -> F64 {
  if stamps.size < 2 { return 0.0 }
  gaps = List.filled_by(stamps.size - 1, at => stamps[at + 1] - stamps[at]).sorted()
  F64(gaps[gaps.size - 1] - gaps[0]) / F64(gaps.sum())
}

// How many periods the stamps cover, if they never drift through a whole one. They then show
// nothing of the flashes, and the timing may be out by a whole period's light.
fn periods_in_step(stamps: Stamps, period: Period) -> F64? {
  require stamps.size >= 2

  periods = F64(stamps[stamps.size - 1] - stamps[0]) * 1000.0 / F64(period)
  steps = F64(stamps.size - 1)
  drift = periods - (periods / steps).round() * steps
  if drift.abs() < 1.0 { periods } else { none }
}

// The error between two stamps as a share of their gap, and the light between them, in stamps to a
// microsecond. A reading is taken from the gap with the least relative error.
data Gap { relative_error: F64, rate: F64 }

// The best gap's relative error, and the most that such an error is seen to be magnified in the
// light.
data Fit { relative_error: F64, steepness: F64 }

fn fit_of(stamps: Stamps, backlight: Flicker) -> Fit? {
  gaps = gaps_of(stamps, backlight)
  best = try gaps.min_by(gap => gap.relative_error)
  slopes = gaps.map(gap => {
    (gap.rate / best.rate - 1.0).abs() / (gap.relative_error + best.relative_error)
  })

  Fit { relative_error: best.relative_error, steepness: try slopes.max() }
}

fn gaps_of(stamps: Stamps, backlight: Flicker) -> List<Gap> {
  var gaps = List<Gap>()
  for last in 1..stamps.size {
    for first in 0..last {
      length = stamps[last] - stamps[first]
      gaps.push(Gap {
        relative_error: F64(backlight.gap_error(length)) / F64(Int(length) * 1000),
        rate: F64(last - first) / F64(length),
      })
    }
  }

  gaps
}
