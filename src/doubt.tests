import ./reading

// The stamps of a light that's all in the first tenth of each millisecond, and that gives a stamp
// for every `periods` periods' worth of it.
fn flashing(periods: F64) -> Stamps {
  List.filled_by(64, at => {
    light = 0.05 + F64(at) * periods
    u32((1000.0 * light.floor() + 100.0 * (light - light.floor())).to_int_clamped(0, 1_000_000))
  })
}

const backlight: Flicker = :periodic(1_000_000)

// How far out the light is that's timed from these stamps, as a share of it.
fn true_error(periods: F64) -> F64 {
  found = reading.from_stamps(flashing(periods), 1000, 4s, 100, backlight).bounds().0
  (found * periods / 10_000.0 - 1.0).abs()
}

test "the doubt is never less than the true error, in step with the flashes or not" (step: u16) {
  periods = 3.0 + F64(step % 3000) / 1000.0
  expect of_sensors([flashing(periods); 3], backlight)[0] >= true_error(periods)
}

test "stamps that are in step with the flashes are doubted, though they look steady" {
  expect true_error(4.01) > 0.002 and of_sensors([flashing(4.01); 3], backlight)[0] > 0.002
}

test "flicker that wasn't found is doubted, and a steady light isn't" {
  steady: Stamps = List.filled_by(64, at => u32(at * 47_003 / 10))
  [even, uneven, timed_out] = of_sensors([steady, flashing(4.7), []], :steady)
  expect even < 0.00002 and uneven > 0.003 and timed_out == 0.0
}

test "a timing's doubt is its worst sensor's, which counts for less under 50 pulses" {
  stamps: [Stamps; 3] = [[], flashing(4.7), []]
  share = of_sensors(stamps, :steady)[1]
  expect of_timing(stamps, [0, each(50, 3000), 0], :steady) == share
  expect of_timing(stamps, [3000, 25, 3000], :steady) == share / 2.0
}
