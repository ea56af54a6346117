// Shows a patch and reads it. Every reading goes through here.
import ./delay { Delay }
import ./doubt
import ./flicker { Flicker }
import ./hardware { Divider, Gate, Patch, Pause, Probe, Pulses, Screen, Sensitivity, Stamps }
import ./reading { Reading }
import ./triple

const shortest_exposure = 200ms

// A count can be out by one pulse. With fewer than this, timing them is more exact.
const enough_pulses = 4000

// A faint light may have no two pulses that are whole periods apart. The part of a period that's
// left over only stops mattering if there are many of them.
const timed_periods = 200
const shortest_timing = 300ms

// A timing that's in doubt is followed by these in turn. They're uneven, so that no flicker is in
// step with them all. A long one usually has the better gaps, but in that time a fast flicker can
// drift away from the period that was found.
const retry_lengths: List<Gate> = [
  9910ms,
  470ms,
  9670ms,
  830ms,
  9790ms,
  610ms,
  9470ms,
  9590ms,
  9310ms,
  9730ms,
]

// A sensor that doesn't give two pulses in this time is below range.
const timeout: Gate = 4s

// The probe, and what has been found out about the screen that it rests on.
pub type Meter {
  sensitivities: [Sensitivity; 3],
  pub readonly backlight: Flicker,
  pub readonly delay: Delay,
}

// The flicker comes first, since it would hide when a change has settled.
pub fn prepare() -> Meter {
  // The meter holds just what was found, and its delay allows for the flicker that was found.
  claim if succeeds {
    flicker.find returned result.backlight
      and delay.measure(result.backlight) returned result.delay
      and Probe.sensitivities returned result.sensitivities
  }

  claim before flicker.find() {
    last Screen.show(hardware.white) returned _ and has_waited(delay.longest)
  }

  Screen.show(hardware.white)
  Pause.wait(delay.longest)
  backlight = flicker.find()
  Meter { sensitivities: Probe.sensitivities(), backlight, delay: delay.measure(backlight) }
}

pub fn Meter.exposure(self) -> Gate { @backlight.match_exposure(shortest_exposure) }

// Whether there's been a wait of this length since each patch was sent.
spec fn has_waited(time: Duration) -> Bool {
  after Screen.show(_) returned _ {
    any Pause.wait(waited) returned _ { waited >= time }
  }
}

// Whether a sensor's value is what its own stamps and divider give.
spec fn is_from(
  found: Reading,
  sensor: Int,
  stamps: [Stamps; 3],
  dividers: [Divider; 3],
  limit: Gate,
  meter: Meter,
) -> Bool {
  found[sensor] == reading.from_stamps(
    stamps[sensor],
    dividers[sensor],
    limit,
    meter.sensitivities[sensor],
    meter.backlight,
  )
}

pub fn Meter.read(self, patch: Patch) -> Reading {
  // The probe only reads this patch, and only once the display delay has passed.
  claim before Probe.count(_) { last Screen.show(patch) returned _ and has_waited(@delay) }
  claim before Probe.time(_, _) { last Screen.show(patch) returned _ and has_waited(@delay) }

  // Pulses are counted for whole periods of the flicker, to within half a microsecond.
  claim before Probe.count(exposure) {
    if @backlight is :periodic(period) { (exposure.micros() * 1000 + 500) % period <= 1000 }
  }

  // A sensor is below range if it timed out, and not otherwise.
  claim every sensor in 0..3 {
    (result[sensor] is :below_range(_))
      == any Probe.time(_, _) returned stamps { stamps[sensor].size < 2 }
  }

  // A timed light comes from that sensor's own stamps and divider, matched to this screen's
  // flicker.
  claim if Probe.time called {
    every sensor in 0..3 {
      any Probe.time(dividers, limit) returned stamps {
        is_from(result, sensor, stamps, dividers, limit, self)
      }
    }
  }

  // All that are in range come from the same timing.
  claim if Probe.time called {
    any Probe.time(dividers, limit) returned stamps {
      every sensor in 0..3 {
        result[sensor] is :below_range(_) or is_from(result, sensor, stamps, dividers, limit, self)
      }
    }
  }

  // Any other comes from that sensor's count, which is then enough to be exact.
  claim Probe.time called
    or any Probe.count(exposure) returned counts {
      every sensor in 0..3 {
        counts[sensor] >= 4000
          and result[sensor] is :measured(found)
          and reading.is_light(found, counts[sensor], exposure.micros(), @sensitivities[sensor])
      }
    }

  Screen.show(patch)
  Pause.wait(@delay)
  exposure = @exposure()
  counts = Probe.count(exposure)
  if counts.all(pulses => pulses >= enough_pulses) {
    return triple.filled_by(sensor => {
      :measured(reading.light(counts[sensor], exposure, @sensitivities[sensor]))
    })
  }

  reading_from(@time_until_sure(counts))
}

data Timing { found: Reading, doubt: F64 }

// Whether each of these is a timing that the probe made.
spec fn are_from_probe(timings: [Timing], meter: Meter) -> Bool {
  every timing in timings {
    any Probe.time(dividers, limit) returned stamps {
      every sensor in 0..3 {
        is_from(timing.found, sensor, stamps, dividers, limit, meter)
          and (timing.found[sensor] is :below_range(_)) == (stamps[sensor].size < 2)
      }
    }
  }
}

spec fn hold_every_timeout(timings: [Timing]) -> Bool {
  every Probe.time(_, _) returned stamps {
    every sensor in 0..3 { stamps[sensor].size >= 2 or has_timed_out(timings, sensor) }
  }
}

spec fn has_timed_out(timings: [Timing], sensor: Int) -> Bool {
  any timing in timings { timing.found[sensor] is :below_range(_) }
}

// Times the patch, and again for as long as every timing is in doubt.
fn Meter.time_until_sure(self, counts: [Pulses; 3]) -> List<Timing> {
  claim Probe.time called and are_from_probe(result, self) and hold_every_timeout(result)

  var timings: List<Timing> = [@time(counts, @first_length(), timeout)]
  for length in @later_lengths() {
    if timings.any(timing => doubt.is_allowed(timing.doubt)) { break }
    timings.push(@time(counts, length, hardware.longest_gate))
  }

  timings
}

// The light strays from one timing to the next, so mixing their sensors would give a false tint.
// They're all read from the one with the least doubt.
fn reading_from(timings: [Timing]) -> Reading {
  claim every sensor in 0..3 {
    (result[sensor] is :below_range(_)) == has_timed_out(timings, sensor)
      and any timing in timings { result[sensor] == timing.found[sensor] }
  }

  claim any timing in timings {
    every sensor in 0..3 {
      result[sensor] is :below_range(_) or result[sensor] == timing.found[sensor]
    }
  }

  best = timings.min_by(timing => timing.doubt) else panic("a patch is timed at least once")
  triple.filled_by(sensor => first_timeout(timings, sensor) else best.found[sensor])
}

// A sensor that has timed out stays below range, though a longer timing might read it.
fn first_timeout(timings: [Timing], sensor: Int) -> reading.Value? {
  timings.first_where(timing => timing.found[sensor] is :below_range(_))?.found[sensor]
}

fn Meter.first_length(self) -> Duration {
  match @backlight {
    :steady => shortest_timing
    :periodic(period) => max(period * timed_periods / 1000 * 1us, shortest_timing)
  }
}

// A length that's shorter than the first would take in too few periods.
fn Meter.later_lengths(self) -> List<Gate> {
  retry_lengths.filter(length => length >= @first_length())
}

// Spreads each sensor's stamps over about this length of time, going by what it counted.
fn Meter.time(self, counts: [Pulses; 3], length: Gate, limit: Gate) -> Timing {
  dividers = triple.map(counts, counted => @divider_for(counted, length))
  stamps = Probe.time(dividers, limit)
  found: Reading = triple.filled_by(sensor => {
    reading.from_stamps(stamps[sensor], dividers[sensor], limit, @sensitivities[sensor], @backlight)
  })

  Timing { found, doubt: doubt.of_timing(stamps, counts, @backlight) }
}

fn Meter.divider_for(self, counted: Pulses, length: Gate) -> Divider {
  counted * length.micros() / (@exposure().micros() * hardware.max_stamps) + 1
}
