import ./hardware { Pause, Pulses, Screen }
import ./simulator/bench { Bench }
import ./simulator/drawn { DrawnFlicker, Percent, scaled_between }
import ./simulator/monitor { Monitor }

fn found_on(take screen: Monitor) -> Flicker {
  with Screen, Pause, Probe = Bench(screen) {
    Screen.show(hardware.white)
    Pause.wait(1s)
    find()
  }
}

test "a screen's flicker is found to one part in ten thousand" {
  hz = each(25.0, 59.94, 240.0, 973.5, 3900.0)
  backlight = monitor.Flicker { hz, duty: each(0.1, 0.7) }
  :periodic(period) = found_on(Monitor { flicker: backlight }) else panic("none was found")
  expect (1e9 / F64(period)).is_near(hz, hz / 10_000.0)
}

test "shallow flicker is found, and so is flicker on a dim screen" {
  screen = each(
    Monitor { flicker: monitor.Flicker { hz: 200.0, depth: 0.05 } },
    Monitor { flicker: monitor.Flicker { hz: 200.0 }, brightness: 10.0 },
  )

  expect found_on(screen) is :periodic(4_999_000..=5_001_000)
}

test "flicker that's barely above the rounding of pulses is found to one part in a thousand" {
  (hz, duty, depth, brightness) =
    each((112.43, 0.86, 0.47, 6.5), (159.37, 0.285, 0.149, 30.0), (66.34, 0.066, 0.31, 15.0))
  dim = monitor.Channel { gain: 0.25 }
  backlight = monitor.Flicker { hz, duty, depth }
  screen = Monitor {
    flicker: backlight,
    brightness: 4.0 * brightness,
    red: dim,
    green: dim,
    blue: dim,
  }

  :periodic(period) = found_on(screen) else panic("none was found")
  expect (1e9 / F64(period)).is_near(hz, hz / 1000.0)
}

// The only way to a white of under 10 cd/m² is through the channels' gains.
fn with_white(luminance: F64, backlight: monitor.Flicker) -> Monitor {
  channel = monitor.Channel { gain: min(luminance / 10.0, 1.0) }
  Monitor {
    brightness: max(luminance, 10.0),
    flicker: backlight,
    red: channel,
    green: channel,
    blue: channel,
  }
}

// How many pulses a flash puts the probe ahead of a steady light. The three sensors together give
// 1,119 a second for each cd/m² of a neutral white.
fn pulses_moved(luminance: F64, backlight: monitor.Flicker) -> F64 {
  average = 1.0 - backlight.depth * (1.0 - backlight.duty)
  1119.0 * luminance / backlight.hz * backlight.duty * (1.0 / average - 1.0)
}

test "slow flicker on a dim screen is found, though its traces differ a little" {
  hz = each(25.25, 26.06, 31.89, 35.64, 39.31, 43.6, 47.58, 51.49)
  (duty, depth) = each((0.26, 0.3), (0.77, 0.6))
  screen = with_white(3.0, monitor.Flicker { hz, duty, depth })
  :periodic(period) = found_on(screen) else panic("none was found")
  expect (1e9 / F64(period)).is_near(hz, hz / 100.0)
}

test "on any screen, flicker is only missed if it's too fast or too faint" (
  white: Percent,
  drawn: DrawnFlicker,
) {
  (luminance, backlight) = (scaled_between(2.5, 2000.0, white), drawn.flicker())
  match found_on(with_white(luminance, backlight)) {
    :periodic(period) => expect (1e9 / F64(period)).is_near(backlight.hz, backlight.hz / 100.0)
    :steady => expect backlight.hz > 4000.0 or pulses_moved(luminance, backlight) < 5.0
  }
}

test "a steady screen has no flicker" {
  expect found_on(Monitor { brightness: each(10.0, 123.4, 2000.0) }) == :steady
}

test "flicker that's too fast to follow isn't taken for a slower one" {
  backlight = monitor.Flicker { hz: each(8000.0, 20_000.0, 24_900.0, 26_013.5), duty: 0.2 }
  expect found_on(Monitor { flicker: backlight, brightness: 2000.0 }) == :steady
}

test "no flicker over 4 kHz is taken for a slower one" (above: u16, duty: Percent) {
  backlight = monitor.Flicker {
    hz: 4001.0 + F64(above % 46_000),
    duty: scaled_between(0.05, 1.0, duty),
  }

  expect found_on(with_white(2000.0, backlight)) == :steady
}

test "an exposure is stretched to the end of a period" {
  expect Flicker.periodic(16_683_350).match_exposure(200ms) == 200_200us
  expect Flicker.periodic(5_000_000).match_exposure(200ms) == 200ms
  expect Flicker.periodic(40_000_000).match_exposure(5ms) == 40ms
  expect Flicker.steady.match_exposure(200ms) == 200ms
}

test "a mismatch is to the nearest whole period" {
  expect Flicker.periodic(5_000_000).mismatch(10_003) == 3000
  expect Flicker.periodic(5_000_000).mismatch(9996) == 4000
}

// What's found if the three traces show square waves with these periods, in microseconds.
fn found_in_traces(periods: [Int; 3]) -> Flicker {
  with Probe = Bench(Monitor {}) {
    for at, slot in slot_lengths {
      Probe.record.answer_next(List.filled_by(slots, index => {
        Pulses(if index * slot.micros() % periods[at] < periods[at] / 2 { 20 } else { 0 })
      }))
    }

    find()
  }
}

test "traces only agree on a period if each is within 2% of their mean" {
  (odd_one, direction) = (each(0..3), each(-1, 1))
  var near = [10_000; 3], far = [10_000; 3]
  near[odd_one] += direction * 270
  far[odd_one] += direction * 330
  :periodic(period) = found_in_traces(near) else panic("none was found")
  expect F64(period).is_near(F64(near.sum()) * 1000.0 / 3.0, 2000.0)
  expect found_in_traces(far) == :steady
}
