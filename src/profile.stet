// What has been learned of a screen, from which the light of any patch can be predicted.
import ./color { Amounts, Primaries, Xyz }
import ./css_color { Level }
import ./curve { Curve }
import ./hardware { Patch }
import ./triple

// A screen's light is taken to be its black, plus what each channel adds by itself.
pub data Mixer { black: Xyz, primaries: Primaries }

// Reads black, and each channel when it's fully on.
pub fn measure_mixer(read: fn(Patch) -> Xyz) -> Mixer {
  full = hardware.full_drive
  black = read(hardware.black)
  primaries = Primaries {
    red: color.minus(read([full, 0, 0]), black),
    green: color.minus(read([0, full, 0]), black),
    blue: color.minus(read([0, 0, full]), black),
  }

  Mixer { black, primaries }
}

pub fn Mixer.mix(self, amounts: Amounts) -> Xyz { color.plus(@black, @primaries.mix(amounts)) }
pub fn Mixer.unmix(self, light: Xyz) -> Amounts { @primaries.unmix(color.minus(light, @black)) }

// A level that was sent to all three channels uncorrected, and the light that it gave.
pub data Gray { level: Level, light: Xyz }

pub data Profile { mixer: Mixer, curves: [Curve; 3] }

// The three sensors tell the channels apart, so each gray is a point on all three curves. The grays
// have to be in order of their levels.
pub fn fit(mixer: Mixer, grays: [Gray]) -> Profile {
  curves: [Curve; 3] = triple.filled_by(channel => {
    curve.fit(grays.map(gray => curve.Point {
      signal: hardware.signal(css_color.uncorrected(gray.level)),
      amount: mixer.unmix(gray.light)[channel],
    }))
  })

  Profile { mixer, curves }
}

pub fn Profile.predict(self, patch: Patch) -> Xyz {
  @mixer.mix(triple.filled_by(channel => @curves[channel].at(hardware.signal(patch[channel]))))
}
