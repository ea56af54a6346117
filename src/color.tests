// The columns of sRGB's published matrix, for a white of 100 cd/m².
const srgb = Primaries {
  red: [41.24, 21.26, 1.93],
  green: [35.76, 71.52, 11.92],
  blue: [18.05, 7.22, 95.05],
}

test "sRGB's channels add up to a neutral white" {
  expect difference(srgb.mix([1.0, 1.0, 1.0]), neutral(100.0), 100.0) < 0.02
}

test "unmixing undoes mixing" (red: u8, green: u8, blue: u8) {
  amounts = [F64(red) / 255.0, F64(green) / 255.0, F64(blue) / 255.0]
  found = srgb.unmix(srgb.mix(amounts))
  for channel in 0..3 { expect found[channel].is_near(amounts[channel], 1e-12) }
}

test "sRGB's curve has its published values" {
  expect srgb_light(0.0) == 0.0
  expect srgb_light(10.0 / 255.0).is_near(0.003035, 1e-6)
  expect srgb_light(128.0 / 255.0).is_near(0.215861, 1e-6)
  expect srgb_light(1.0).is_near(1.0, 1e-12)
}

test "differences agree with published CIELAB values" {
  black = neutral(0.0)
  expect difference(neutral(100.0), black, 100.0).is_near(100.0, 1e-9)
  expect difference(neutral(18.0), black, 100.0).is_near(49.496, 0.001)
  expect difference(neutral(0.5), black, 100.0).is_near(4.516, 0.001)

  // Red is L* 53.24, a* 80.09, b* 67.20.
  expect difference(srgb.red, black, 100.0).is_near(117.32, 0.05)
}
