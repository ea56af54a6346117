// Shows a patch and reads it. Every reading goes through here.
import ./delay { Delay }
import ./flicker { Flicker }
import ./hardware { Divider, Gate, Patch, Pause, Probe, Pulses, Screen, Sensitivity }
import ./reading { Reading }
import ./triple

const shortest_exposure = 200ms

// A count can be out by one pulse. With fewer than this, timing them is more exact.
const enough_pulses = 4000

// A faint light may have no two pulses that are whole periods apart. The part of a period that's
// left over only stops mattering if there are many of them.
const timed_periods = 200
const shortest_timing = 300ms

// A sensor that doesn't give two pulses in this time is below range.
const timeout: Gate = 4s

// The probe, and what has been found out about the screen that it rests on.
pub type Meter {
  sensitivities: [Sensitivity; 3],
  pub readonly backlight: Flicker,
  pub readonly delay: Delay,
}

// The flicker comes first, since it would hide when a change has settled.
pub fn prepare() -> Meter {
  // The meter holds just what was found, and its delay allows for the flicker that was found.
  claim if succeeds {
    flicker.find returned result.backlight
      and delay.measure(result.backlight) returned result.delay
      and Probe.sensitivities returned result.sensitivities
  }

  claim before flicker.find() {
    last Screen.show(hardware.white) returned _ and has_waited(delay.longest)
  }

  Screen.show(hardware.white)
  Pause.wait(delay.longest)
  backlight = flicker.find()
  Meter { sensitivities: Probe.sensitivities(), backlight, delay: delay.measure(backlight) }
}

pub fn Meter.exposure(self) -> Gate { @backlight.match_exposure(shortest_exposure) }

// Whether there's been a wait of this length since each patch was sent.
spec fn has_waited(time: Duration) -> Bool {
  after Screen.show(_) returned _ {
    any Pause.wait(waited) returned _ { waited >= time }
  }
}

pub fn Meter.read(self, patch: Patch) -> Reading {
  // The probe only reads this patch, and only once the display delay has passed.
  claim before Probe.count(_) { last Screen.show(patch) returned _ and has_waited(@delay) }
  claim before Probe.time(_, _) { last Screen.show(patch) returned _ and has_waited(@delay) }

  // Pulses are counted for whole periods of the flicker, to within half a microsecond.
  claim before Probe.count(exposure) {
    if @backlight is :periodic(period) { (exposure.micros() * 1000 + 500) % period <= 1000 }
  }

  // A sensor is below range if it timed out, and not otherwise.
  claim every sensor in 0..3 {
    (result[sensor] is :below_range(_))
      == any Probe.time(_, _) returned stamps { stamps[sensor].size < 2 }
  }

  // A timed light comes from that sensor's own stamps and divider, matched to this screen's
  // flicker.
  claim every Probe.time(dividers, limit) returned stamps {
    every sensor in 0..3 {
      result[sensor] == reading.from_stamps(
        stamps[sensor],
        dividers[sensor],
        limit,
        @sensitivities[sensor],
        @backlight,
      )
    }
  }

  // Any other comes from that sensor's count, which is then enough to be exact.
  claim Probe.time called
    or any Probe.count(exposure) returned counts {
      every sensor in 0..3 {
        counts[sensor] >= 4000
          and result[sensor] is :measured(found)
          and reading.is_light(found, counts[sensor], exposure.micros(), @sensitivities[sensor])
      }
    }

  Screen.show(patch)
  Pause.wait(@delay)
  exposure = @exposure()
  counts = Probe.count(exposure)
  if counts.all(pulses => pulses >= enough_pulses) {
    return triple.filled_by(sensor => {
      :measured(reading.light(counts[sensor], exposure, @sensitivities[sensor]))
    })
  }

  dividers = triple.map(counts, counted => @divider_for(counted))
  stamps = Probe.time(dividers, timeout)
  triple.filled_by(sensor => {
    reading.from_stamps(
      stamps[sensor],
      dividers[sensor],
      timeout,
      @sensitivities[sensor],
      @backlight,
    )
  })
}

// The divider that spreads a sensor's stamps over enough time, going by what it counted.
fn Meter.divider_for(self, counted: Pulses) -> Divider {
  time = match @backlight {
    :steady => shortest_timing
    :periodic(period) => max(period * timed_periods / 1000 * 1us, shortest_timing)
  }

  counted * time.micros() / (@exposure().micros() * hardware.max_stamps) + 1
}
