// A simulated monitor, as a screen file describes it, and the light that it gives.
// The driver never sees any of this. It has only the probe's pulses to go by.
import json { Json }
import math
import ../color { Primaries, Xyz }
import ../hardware { Patch }
import ../triple

type Brightness = F64 where 10.0 <= it <= 2000.0, "must be 10 to 2000"
type Contrast = F64 where 50.0 <= it <= 1e9, "must be 50 to 1e9"
type Gain = F64 where 0.25 <= it <= 1.0, "must be 0.25 to 1"
type Gamma = F64 where 1.0 <= it <= 3.0, "must be 1 to 3"
type Share = F64 where 0.0 <= it <= 1.0, "must be 0 to 1"
type Width = F64 where 0.01 <= it <= 1.0, "must be 0.01 to 1"
type Height = F64 where -0.25 <= it <= 0.25, "must be -0.25 to 0.25"
type Frequency = F64 where 25.0 <= it <= 50_000.0, "must be 25 to 50000"
type Duty = F64 where 0.05 <= it <= 1.0, "must be 0.05 to 1"
type Noise = F64 where 0.0 <= it <= 0.01, "must be 0 to 0.01"
type Milliseconds = Int where 0 <= it <= 60_000

pub data Monitor is Json {
  brightness: Brightness = 200.0,  // The luminance of white in cd/m², if every gain is 1.
  contrast: Contrast? = none,      // White over black. With none, black gives no light at all.
  gamut: Gamut = :srgb,
  red: Channel = Channel {},
  green: Channel = Channel {},
  blue: Channel = Channel {},
  flicker: Flicker? = none,
  lag_ms: Milliseconds = 20,      // How long a patch takes to reach the panel.
  response_ms: Milliseconds = 5,  // How long the panel then takes to change.
  noise: Noise = 0.0002,          // The most that the light strays, from one exposure to the next.
}

pub type Gamut = srgb | display_p3

pub data Channel { gain: Gain = 1.0, gamma: Gamma = 2.2, bumps: List<Bump> = [] }

// A flaw in a tone curve. It shifts the signals within `width` of `at`, by up to `height`.
pub data Bump { at: Share, width: Width, height: Height }

// The backlight is on for `duty` of each period, and loses `depth` of its light for the rest.
pub data Flicker { hz: Frequency, duty: Duty = 0.5, depth: Share = 1.0 }

// Reads a screen file, and refuses a field that it doesn't know.
pub fn parse(source: [u8]) -> Monitor { json.decode_strict<Monitor>(source) }

// The light of a patch once the panel has settled, averaged over the flicker.
pub fn Monitor.light(self, patch: Patch) -> Xyz {
  leak = if @contrast is some(contrast) { 1.0 / contrast } else { 0.0 }
  amounts = [
    @red.amount(hardware.signal(patch[0]), leak),
    @green.amount(hardware.signal(patch[1]), leak),
    @blue.amount(hardware.signal(patch[2]), leak),
  ]

  // Each channel is as strong as it takes for the three to make a neutral white.
  primaries = @gamut.primaries()
  balance = primaries.unmix(color.neutral(@brightness))
  primaries.mix(triple.filled_by(channel => balance[channel] * amounts[channel]))
}

fn Gamut.primaries(self) -> Primaries {
  blue = color.from_chromaticity(0.15, 0.06, 1.0)
  match self {
    :srgb => Primaries {
      red: color.from_chromaticity(0.64, 0.33, 1.0),
      green: color.from_chromaticity(0.3, 0.6, 1.0),
      blue,
    }
    :display_p3 => Primaries {
      red: color.from_chromaticity(0.68, 0.32, 1.0),
      green: color.from_chromaticity(0.265, 0.69, 1.0),
      blue,
    }
  }
}

fn Channel.amount(self, signal: F64, leak: F64) -> F64 {
  // A panel can't be more than fully shut or fully open, so a bump at either end flattens it.
  opening = (signal + math.sum_of(@bumps, bump => bump.shift(signal))).clamp(0.0, 1.0)
  @gain * (leak + (1.0 - leak) * opening.pow(@gamma))
}

fn Bump.shift(self, signal: F64) -> F64 {
  distance = (signal - @at).abs() / @width
  if distance < 1.0 { @height * (1.0 + (math.pi * distance).cos()) / 2.0 } else { 0.0 }
}

// The backlight's output from time 0 up to `time`, in seconds of its average output.
pub fn Monitor.backlight_until(self, time: Duration) -> F64 {
  flicker = @flicker else return time.float_seconds()
  periods = time.float_seconds() * flicker.hz
  whole = periods.floor()
  time_on = whole * flicker.duty + min(periods - whole, flicker.duty)
  output = periods * (1.0 - flicker.depth) + time_on * flicker.depth
  average = 1.0 - flicker.depth + flicker.duty * flicker.depth
  output / average / flicker.hz
}
