// The colorimetry that the driver and the simulated screen share.
import ./triple

// CIE X, Y and Z, scaled so that Y is the luminance in cd/m².
pub type Xyz = [F64; 3]

// How much light the red, green and blue channels give, each as a share of its most.
pub type Amounts = [F64; 3]

// The light of the chromaticity (x, y) at this luminance.
pub fn from_chromaticity(x: F64, y: F64, luminance: F64) -> Xyz {
  [luminance * x / y, luminance, luminance * (1.0 - x - y) / y]
}

// A neutral gray, which is one with the chromaticity of D65, the white of sRGB.
pub fn neutral(luminance: F64) -> Xyz { from_chromaticity(0.3127, 0.329, luminance) }

pub fn plus(a: Xyz, b: Xyz) -> Xyz { [a[0] + b[0], a[1] + b[1], a[2] + b[2]] }
pub fn minus(a: Xyz, b: Xyz) -> Xyz { [a[0] - b[0], a[1] - b[1], a[2] - b[2]] }
pub fn scaled(light: Xyz, factor: F64) -> Xyz { triple.map(light, part => part * factor) }

// The light that each channel adds when it's fully on.
pub data Primaries { red: Xyz, green: Xyz, blue: Xyz }

pub fn Primaries.mix(self, amounts: Amounts) -> Xyz {
  plus(plus(scaled(@red, amounts[0]), scaled(@green, amounts[1])), scaled(@blue, amounts[2]))
}

// Undoes `mix`, by Cramer's rule. An amount is outside 0 to 1 if the channels can't make this
// light, and isn't finite if they don't have three different colors.
pub fn Primaries.unmix(self, light: Xyz) -> Amounts {
  whole = determinant(@red, @green, @blue)
  [
    determinant(light, @green, @blue) / whole,
    determinant(@red, light, @blue) / whole,
    determinant(@red, @green, light) / whole,
  ]
}

fn determinant(a: Xyz, b: Xyz, c: Xyz) -> F64 {
  a[0] * (b[1] * c[2] - b[2] * c[1])
    - a[1] * (b[0] * c[2] - b[2] * c[0])
    + a[2] * (b[0] * c[1] - b[1] * c[0])
}

// The share of white's light that sRGB gives a signal from 0 to 1.
pub fn srgb_light(signal: F64) -> F64 {
  if signal <= 0.04045 { signal / 12.92 } else { ((signal + 0.055) / 1.055).pow(2.4) }
}

// How different two colors look beside a neutral white of this luminance, as CIE 1976 ΔE*ab.
// A difference of 1 is about the least that a person can see.
pub fn difference(a: Xyz, b: Xyz, white_luminance: F64) -> F64 {
  white = neutral(white_luminance)
  x = compressed(a[0] / white[0]) - compressed(b[0] / white[0])
  y = compressed(a[1] / white[1]) - compressed(b[1] / white[1])
  z = compressed(a[2] / white[2]) - compressed(b[2] / white[2])
  (116.0 * y).hypot(500.0 * (x - y)).hypot(200.0 * (y - z))
}

// CIELAB's response to a share of white: a cube root, with a straight part near black.
fn compressed(share: F64) -> F64 {
  if share > 216.0 / 24389.0 { share.cbrt() } else { (share * 24389.0 / 27.0 + 16.0) / 116.0 }
}
