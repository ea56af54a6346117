// A neutral white of 100 cd/m² has X 95.05 and Z 108.91.
const steady = Monitor { brightness: 100.0, noise: 0.0 }

fn show_settled(patch: Patch) {
  Screen.show(patch)
  Pause.wait(1s)
}

test "pulses come at a rate that's proportional to the light" {
  with Screen, Pause, Probe = Bench(steady) {
    show_settled(hardware.white)
    for sensor, pulses in Probe.count(1s) {
      expect (pulses - [36_117, 42_000, 33_761][sensor]).abs() <= 1
    }

    show_settled(hardware.black)
    expect Probe.count(1s) == [0, 0, 0]
  }
}

test "a patch appears after the lag, at a frame, and takes the response time to finish" {
  with Screen, Pause, Probe = Bench(Monitor { ..steady, lag_ms: 40, response_ms: 16 }) {
    show_settled(hardware.black)
    Screen.show(hardware.white)
    trace = Probe.record(1ms, 80)

    // The frame is at 1,050 ms, and the trace starts at 1,001 ms.
    expect trace[..51].all(pulses => pulses == 0)
    expect trace[51..65].all(pulses => 10 < pulses < 102)
    expect trace[66..].all(pulses => 109 <= pulses <= 114)
  }
}

test "a reading that doesn't wait for its patch is noticed" {
  var bench = Bench(steady)
  with Screen, Pause, Probe = edit bench {
    Screen.show(hardware.white)
    _ = Probe.count(1s)
    _ = Probe.count(1s)
  }

  expect bench.early_readings == 1
}

test "the probe stamps one pulse in every divider, and stops when it's full" {
  var bench = Bench(steady)
  with Screen, Pause, Probe = edit bench {
    show_settled(hardware.white)
    stamps = Probe.time([42, 42, 42], 4s)[1]
    expect stamps.size == 64
    expect (Int(stamps[63]) - Int(stamps[0]) - 63_000).abs() <= 1
  }

  expect bench.now < 1.1s
}

test "with no light, the probe stops at the timeout" {
  var bench = Bench(steady)
  with Screen, Pause, Probe = edit bench {
    show_settled(hardware.black)
    expect Probe.time([1, 1, 1], 4s).all(stamps => stamps.is_empty())
  }

  expect bench.now == 5001ms
}

test "a flickering backlight gives no pulses while it's off" {
  flicker = monitor.Flicker { hz: 100.0, duty: 0.3 }
  with Screen, Pause, Probe = Bench(Monitor { ..steady, flicker }) {
    show_settled(hardware.white)
    expect Probe.record(1ms, 10).map(pulses => pulses > 0)
      == [true, true, false, false, false, false, false, false, false, true]
  }
}
