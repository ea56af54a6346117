import ./hardware { Pause }
import ./simulator/bench { Bench }
import ./simulator/drawn { DrawnFlicker, Percent, between, scaled_between }
import ./simulator/monitor { Channel, Monitor }

fn measured_on(take screen: Monitor) -> Delay {
  with Screen, Pause, Probe = Bench(screen) {
    Screen.show(hardware.white)
    Pause.wait(longest)
    measure(flicker.find())
  }
}

// This skips the search for flicker, which is most of the work, so a test can try many screens.
fn measured_with(backlight: Flicker, take screen: Monitor) -> Delay {
  with Screen, Pause, Probe = Bench(screen) {
    Screen.show(hardware.white)
    Pause.wait(longest)
    measure(backlight)
  }
}

const one_frame = 17ms

test "the delay covers the slowest change that the screen can make, and isn't much more" {
  lag_ms = each(0, 7, 45, 900)
  response_ms = each(0, 25, 500)
  backlight = each(none, monitor.Flicker { hz: 240.0, duty: 0.1 }, monitor.Flicker { hz: 4100.0 })
  slowest = (lag_ms + response_ms) * 1ms + one_frame
  delay = measured_on(Monitor { lag_ms, response_ms, flicker: backlight, contrast: 50.0 })
  expect slowest <= delay <= slowest * 5 / 4 + 35ms
}

// The longest that the simulator can take to show a patch.
fn slowest_change_of(screen: Monitor) -> Duration {
  (screen.lag_ms + screen.response_ms) * 1ms + one_frame
}

// Where the flashes fall in a slot depends on the frequency, and on when the trace begins.
test "the delay covers a change that ends in the dark between two short flashes" {
  (hz, lag_ms, response_ms) = (each(25..=75), each(1, 16, 64), each(2, 14))
  screen = Monitor { flicker: monitor.Flicker { hz: F64(hz), duty: 0.05 }, lag_ms, response_ms }
  slowest = slowest_change_of(screen)
  delay = measured_with(:periodic(1_000_000_000 / hz), screen)
  expect slowest <= delay <= slowest * 5 / 4 + 20ms + 1s / hz * 9 / 4
}

test "the delay covers a change that's a small part of a very dim screen's long slot" {
  sag = monitor.Bump { at: 1.0, width: 1.0, height: -0.25 }
  dim = Channel { gain: F64(each(250..350)) / 1000.0, gamma: 3.0, bumps: [sag] }
  screen = Monitor { brightness: 10.0, red: dim, green: dim, blue: dim, lag_ms: 6, response_ms: 0 }

  expect measured_with(:steady, screen) >= slowest_change_of(screen)
}

test "on any screen, the delay covers the slowest change, unless the screen is refused as slow" (
  brightness: Percent,
  gain: Percent,
  lifted_black: Percent,
  backlight: DrawnFlicker?,
  lag: Percent,
  response: Percent,
  noise: Percent,
) {
  channel = Channel {
    gain: between(0.25, 1.0, gain),
    gamma: 1.0,
    bumps: [monitor.Bump { at: 0.0, width: 0.1, height: between(0.0, 0.25, lifted_black) }],
  }

  screen = Monitor {
    brightness: scaled_between(10.0, 2000.0, brightness),
    red: channel,
    green: channel,
    blue: channel,
    flicker: backlight?.flicker(),
    lag_ms: scaled_between(1.0, 3000.0, lag).to_int_clamped(1, 3000) - 1,
    response_ms: scaled_between(1.0, 5000.0, response).to_int_clamped(1, 5000) - 1,
    noise: between(0.0, 0.01, noise),
  }

  delay = measured_on(screen) catch problem {
    // A change is timed in whole slots, and these screens' are at most 120 ms.
    expect problem is :too_slow and slowest_change_of(screen) > 1.5s - 120ms
    return
  }

  expect delay >= slowest_change_of(screen)
}

test "a dim screen's delay is measured with longer slots" {
  dim = Channel { gain: 0.25 }
  screen = Monitor { brightness: 10.0, red: dim, green: dim, blue: dim, lag_ms: 100 }
  expect 122ms <= measured_on(screen) <= 250ms
}

test "a screen that's too slow is refused, and an earlier patch isn't taken for a later one" {
  slow = each(1700, 2100, 2400, 2900, 3500, 4700, 6500, 60_000)
  screen = each(Monitor { lag_ms: slow }, Monitor { response_ms: slow })
  expect measured_on(screen) fails Problem.too_slow
}

test "a screen with almost no light is refused" {
  sag = monitor.Bump { at: 1.0, width: 1.0, height: -0.25 }
  dark = Channel { gain: 0.25, bumps: [sag, sag] }
  screen = Monitor { brightness: 10.0, red: dark, green: dark, blue: dark }
  expect measured_on(screen) fails Problem.too_dim
}

test "a dim screen with slow flicker isn't taken for a slow one" {
  hz = each(25.25, 39.31, 46.58, 47.58, 51.49)
  dim = Channel { gain: each(0.25, 0.32, 0.35) }
  backlight = monitor.Flicker { hz, duty: each(0.26, 0.77) }
  screen = Monitor { brightness: 10.0, red: dim, green: dim, blue: dim, flicker: backlight }
  expect measured_on(screen) succeeds
}

test "a screen whose black is far from dark isn't taken for a slow one" {
  lifted = Channel {
    gamma: 1.0,
    bumps: [monitor.Bump { at: 0.0, width: 0.01, height: each(0.11, 0.25) }],
  }

  screen = Monitor { red: lifted, green: lifted, blue: lifted, lag_ms: 0, response_ms: 22 }
  expect 39ms <= measured_on(screen) <= 85ms
}

test "a change has ended after the last slot that strays" {
  expect slots_to_follow([200, 0], [0, 0, 100, 195, 260, 200, 201], 200) == 5
  expect slots_to_follow([200, 75, 61, 60], [200], 200) == 2
  expect slots_to_follow([1, 0, 0], [199, 200], 200) == 0
}

test "a change that doesn't get far enough has no end" {
  expect slots_to_follow([200, 200, 100], [200], 200) is none
  expect slots_to_follow([0], [0, 150], 200) is none
  expect slots_to_follow([], [], 200) is none
}
