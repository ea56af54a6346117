// Parts of a screen for tests to draw. Floats that are generated would seldom be in range, so each
// is drawn as a step along its range.
import ./monitor { Bump, Channel, Flicker, Gamut, Monitor }

pub type Percent = Int where 0 <= it <= 100

pub fn between(low: F64, high: F64, percent: Percent) -> F64 {
  min(low + (high - low) * F64(percent) / 100.0, high)
}

// Each step is the same multiple of the last, which suits a range that's very wide.
pub fn scaled_between(low: F64, high: F64, percent: Percent) -> F64 {
  min(low * (high / low).pow(F64(percent) / 100.0), high)
}

pub data DrawnChannel { gain: Percent, gamma: Percent, bump: [Percent; 3]? }

pub fn DrawnChannel.channel(self) -> Channel {
  var bumps = List<Bump>()
  if @bump is some([at, width, height]) {
    bumps.push(Bump {
      at: between(0.0, 1.0, at),
      width: between(0.01, 1.0, width),
      height: between(-0.25, 0.25, height),
    })
  }

  Channel { gain: between(0.25, 1.0, @gain), gamma: between(1.0, 3.0, @gamma), bumps }
}

// A channel with no bump.
pub data DrawnPower { gain: Percent, gamma: Percent }

pub fn DrawnPower.channel(self, least_gain: F64) -> Channel {
  Channel { gain: between(least_gain, 1.0, @gain), gamma: between(1.0, 3.0, @gamma) }
}

// A timing can go wrong in a band that's under 1% wide, so `fine` goes between the steps of `hz`.
pub data DrawnFlicker { hz: Percent, fine: Percent, duty: Percent, depth: Percent }

pub fn DrawnFlicker.flicker(self) -> Flicker {
  [low, high] = [@hz, min(@hz + 1, 100)].map(step => scaled_between(25.0, 50_000.0, Percent(step)))
    else panic("there are two")
  Flicker {
    hz: between(low, high, @fine),
    duty: between(0.05, 1.0, @duty),
    depth: between(0.0, 1.0, @depth),
  }
}

// What a screen has besides its channels.
pub data DrawnPanel {
  brightness: Percent,
  contrast: Percent?,
  gamut: Gamut,
  backlight: DrawnFlicker?,
}

pub fn DrawnPanel.screen(self, channels: [Channel; 3], most_brightness: F64 = 2000.0) -> Monitor {
  Monitor {
    brightness: between(100.0, most_brightness, @brightness),
    contrast: @contrast.map(percent => scaled_between(50.0, 5000.0, percent)),
    gamut: @gamut,
    red: channels[0],
    green: channels[1],
    blue: channels[2],
    flicker: @backlight?.flicker(),
  }
}
