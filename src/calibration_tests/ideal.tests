// The tests' own account of what the tables should give. It's worked out from the simulator's true
// light, with nothing from the target or the profile that they were built from.
import ../color
import ../simulator/monitor { Monitor }
import ../triple

pub data Ideal { black: color.Xyz, primaries: color.Primaries, white: F64 }

pub fn Ideal.new(screen: Monitor) -> Ideal {
  black = screen.light([0, 0, 0])
  primaries = color.Primaries {
    red: color.minus(screen.light([65535, 0, 0]), black),
    green: color.minus(screen.light([0, 65535, 0]), black),
    blue: color.minus(screen.light([0, 0, 65535]), black),
  }

  // The white is the brightest neutral that needs no more of any channel than it has.
  var white = 0.0, step = 2048.0
  while step > 1e-6 {
    needed = primaries.unmix(color.minus(color.neutral(white + step), black))
    if needed.all(amount => amount <= 1.0) { white += step }
    step /= 2.0
  }

  Ideal { black, primaries, white }
}

// A level's gray on sRGB's curve. A tinted black can have too much of a channel for the darkest
// grays, and then the best that a table can do is to leave that channel off.
pub fn Ideal.light(self, level: Int) -> color.Xyz {
  gray = color.neutral(@black[1] + (@white - @black[1]) * color.srgb_light(F64(level) / 255.0))
  needed = @primaries.unmix(color.minus(gray, @black))
  color.plus(@black, @primaries.mix(triple.map(needed, amount => max(amount, 0.0))))
}
