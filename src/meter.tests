import ./simulator/bench { Bench }
import ./simulator/drawn { DrawnFlicker, Percent, scaled_between }
import ./simulator/monitor { Monitor }

fn read_on(screen: Monitor, patch: Patch) -> Reading {
  with Screen, Pause, Probe = Bench(screen) { prepare().read(patch) }
}

test "readings are within 0.1% of the true light, however the screen flickers" {
  backlight = each(
    none,
    monitor.Flicker { hz: 59.94, duty: 0.3 },
    monitor.Flicker { hz: 243.0, duty: 0.1 },
    monitor.Flicker { hz: 1234.5, depth: 0.5 },
    monitor.Flicker { hz: 21_111.0, duty: 0.2 },
  )

  screen = Monitor { flicker: backlight, contrast: 1000.0, noise: 0.0 }
  with Screen, Pause, Probe = Bench(screen) {
    meter = prepare()
    for drive in [u16(65535), 0, 40_000, 3000, 20_000, 9000] {
      light = screen.light([drive; 3])
      for sensor, found in reading.estimate(meter.read([drive; 3])) {
        expect found.is_near(light[sensor], light[sensor] / 1000.0)
      }
    }
  }
}

// A light is rounded up to a ten-thousandth of a cd/m², which is a large share of the faintest.
test "on any screen, a reading is within 1% of the true light, however dark the patch" (
  brightness: Percent,
  backlight: DrawnFlicker,
  drives: [Percent; 6],
) {
  screen = Monitor {
    brightness: scaled_between(10.0, 2000.0, brightness),
    flicker: backlight.flicker(),
    noise: 0.0,
  }

  with Screen, Pause, Probe = Bench(screen) {
    meter = prepare()
    for drive in drives {
      patch = [u16(scaled_between(100.0, 65535.0, drive).to_int_clamped(0, 65535)); 3]
      for sensor, value in meter.read(patch) {
        light = screen.light(patch)[sensor]
        match value {
          :measured(found) => expect F64(found).is_near(light, light / 100.0 + 0.0001)
          :below_range(limit) => expect light < F64(limit) and limit < 0.002
        }
      }
    }
  }
}

// An error that the sensors share only changes a gray's brightness, which is hard to see. One that
// they don't share tints it. The README's bounds need that to be about as small as a count's.
test "at any frequency and duty, flashes don't tint a reading" (
  brightness: Percent,
  backlight: DrawnFlicker,
) {
  set_time_limit(120s)
  flashes = monitor.Flicker {
    hz: backlight.flicker().hz,
    duty: scaled_between(0.05, 1.0, backlight.duty),
  }

  screen = Monitor { brightness: scaled_between(25.0, 100.0, brightness), flicker: flashes }
  with Screen, Pause, Probe = Bench(screen) {
    meter = prepare()
    for drive in 15_000..65_535 by 5000 {
      light = screen.light([u16(drive); 3])
      found = reading.estimate(meter.read([u16(drive); 3]))
      [x, y, z] = triple.filled_by(sensor => found[sensor] / light[sensor])
      expect max(x, max(y, z)) - min(x, min(y, z)) < 0.0008
    }
  }
}

// So few pulses come that no two need be whole periods apart, and the light is then rounded up too.
test "the faintest patch between slow, short flashes is within 1% and 0.0002 cd/m²" {
  (brightness, hz) = each((12.361, 25.441), (10.026, 25.878), (15.624, 25.871))
  screen = Monitor { brightness, flicker: monitor.Flicker { hz, duty: 0.05 }, noise: 0.0 }
  with Screen, Pause, Probe = Bench(screen) {
    meter = prepare()
    for _ in 0..20 {
      light = screen.light([5 * 257; 3])
      for sensor, found in reading.estimate(meter.read([5 * 257; 3])) {
        expect found.is_near(light[sensor], light[sensor] / 100.0 + 0.0002)
      }
    }
  }
}

test "a dark patch is timed well between the short flashes of a slow flicker" {
  screen = Monitor {
    flicker: monitor.Flicker { hz: each(25.0, 31.7, 47.3, 74.9), duty: 0.05 },
    noise: 0.0,
  }

  with Screen, Pause, Probe = Bench(screen) {
    meter = prepare()
    for drive in 1500..20_000 by 900 {
      light = screen.light([u16(drive); 3])
      for sensor, found in reading.estimate(meter.read([u16(drive); 3])) {
        expect found.is_near(light[sensor], light[sensor] / 1000.0 + 0.0001)
      }
    }
  }
}

test "an exposure that isn't matched to the flicker would be out by several percent" {
  screen = Monitor { flicker: monitor.Flicker { hz: 62.5, duty: 0.3 } }
  with Screen, Pause, Probe = Bench(screen) {
    matched = prepare()
    unmatched = Meter { ..matched, backlight: :steady }
    expect worst_error_of_white(matched) < 0.1
    expect worst_error_of_white(unmatched) > 4.0
  }
}

// The error depends on where in a period the exposure starts, so this reads it many times.
fn worst_error_of_white(meter: Meter) -> F64 {
  var worst = 0.0
  for _ in 0..20 {
    worst = max(worst, (reading.estimate(meter.read(hardware.white))[1] - 200.0).abs())
  }

  worst
}

test "a bright patch is counted, and a dark one is timed"
    with Screen, Pause, Probe = Bench(Monitor {}) {
  meter = prepare()
  _ = meter.read(hardware.white)
  expect Probe.time never called
  _ = meter.read([10_000; 3])
  expect Probe.time.calls.size == 1
}

test "a patch is only timed again if the flicker leaves it in doubt" {
  (backlight, is_in_doubt) = each<(monitor.Flicker?, Bool)>(
    (none, false),
    (monitor.Flicker { hz: 240.0 }, false),
    (monitor.Flicker { hz: 847.0, duty: 0.1 }, true),
    (monitor.Flicker { hz: 4321.0, duty: 0.1 }, true),
  )

  with Screen, Pause, Probe = Bench(Monitor { flicker: backlight }) {
    _ = prepare().read([20_000; 3])
    expect (Probe.time.calls.size > 1) == is_in_doubt
  }
}

test "a sensor that timed out stays below range, though the patch is timed again for longer" {
  screen = Monitor { gamut: :display_p3, flicker: monitor.Flicker { hz: 4321.0, duty: 0.1 } }
  with Screen, Pause, Probe = Bench(screen) {
    // This much blue gives Z a pulse about every 4.5 s.
    found = prepare().read([40_000, 0, 216])
    expect Probe.time.calls[1].result is some(stamps) and stamps[2].size >= 2
    expect found[2] == :below_range(0.0017)
  }
}

test "a black with no light is below range, even just after white on a slow screen" {
  screen = Monitor { brightness: 2000.0, lag_ms: each(0, 300), response_ms: each(0, 800) }
  expect read_on(screen, hardware.black).all(value => value is :below_range(_))
}

test "one sensor can time out while the others are bright" {
  [x, y, z] = read_on(Monitor { gamut: :display_p3 }, [65535, 0, 0])
  expect x is :measured(_) and y is :measured(_) and z is :below_range(_)
}

test "the true light is under the limit of a sensor that timed out" (drive: u8) {
  screen = Monitor { noise: 0.0 }
  patch = [u16(drive) * 2; 3]
  with Screen, Pause, Probe = Bench(screen) {
    meter = Meter { sensitivities: Probe.sensitivities(), backlight: :steady, delay: 100ms }
    for sensor, value in meter.read(patch) {
      if value is :below_range(limit) { expect screen.light(patch)[sensor] < F64(limit) }
    }
  }
}

test "whatever the probe answers, a reading is above zero" (meter: Meter, patch: Patch) {
  expect reading.estimate(meter.read(patch)).all(light => light > 0.0)
}
