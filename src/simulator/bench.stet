// A simulated probe that rests on a simulated monitor. Time is simulated too, so a run that would
// take a minute takes milliseconds, and always has the same result.
import random
import ../color { Xyz }
import ../hardware { Divider, Gate, Patch, Pause, Probe, Pulses, Screen, Sensitivity, Stamps }
import ../triple
import ./monitor { Monitor }

const sensitivities: [Sensitivity; 3] = [380, 420, 310]

// The time that a command takes to reach the probe.
const command_time = 1ms

// A panel only starts to change at a new frame, so its delay differs from patch to patch.
const frame = 16_667us

// A panel gets from one color to the next in this many equal steps.
const response_steps = 8

// The screen gives this light from `start` until the next step.
data Step { start: Duration, light: Xyz }

pub type Bench {
  monitor: Monitor,
  pub readonly now: Duration = 0s,

  // The step that's showing, and then those to come, in order.
  steps: List<Step>,

  // How far each sensor has got toward its next pulse, from 0 to 1.
  charges: [F64; 3] = [0.25, 0.5, 0.75],
  rng: random.Rng = random.new(1),

  // How many times the driver began to count or time pulses before its patch was fully shown.
  pub readonly early_readings: Int = 0,
}

// The screen starts out showing a mid-gray desktop.
pub fn Bench.new(take monitor: Monitor) -> Bench {
  Bench { steps: [Step { start: 0s, light: monitor.light([0x8000; 3]) }], monitor }
}

pub Bench is Screen {
  fn show(edit self, patch: Patch) {
    start = (@now + @monitor.lag_ms * 1ms).round_up(frame)
    @steps.retain(step => step.start <= start)
    from = @steps[@steps.size - 1].light
    to = @monitor.light(patch)
    for done in 1..=response_steps {
      share = F64(done) / F64(response_steps)
      @steps.push(Step {
        start: start + @monitor.response_ms * 1ms * done / response_steps,
        light: color.plus(color.scaled(from, 1.0 - share), color.scaled(to, share)),
      })
    }
  }
}

pub Bench is Pause {
  fn wait(edit self, time: Duration) { _ = @advance(time, 1.0) }
}

pub Bench is Probe {
  fn sensitivities(self) -> [Sensitivity; 3] { sensitivities }

  fn count(edit self, exposure: Gate) -> [Pulses; 3] {
    gain = @begin_reading()
    triple.map(@advance(exposure, gain), pulses => Pulses(pulses))
  }

  fn time(edit self, dividers: [Divider; 3], timeout: Gate) -> [Stamps; 3] {
    gain = @begin_reading()
    stamps: [Stamps; 3] =
      triple.filled_by(sensor => @stamps(sensor, dividers[sensor], timeout, gain))
    var length = 0s
    for times in stamps {
      is_full = times.size == hardware.max_stamps
      length = max(length, if is_full { Int(times[times.size - 1]) * 1us } else { timeout })
    }

    _ = @advance(length, gain)
    stamps
  }

  fn record(edit self, slot: Gate, slots: Size) -> List<Pulses> {
    gain = @begin_command()
    List.filled_by(slots, _ => Pulses(@advance(slot, gain).sum()))
  }
}

// Lets a command reach the probe, and returns how far the light strays while it runs, as a factor.
fn Bench.begin_command(edit self) -> F64 {
  _ = @advance(command_time, 1.0)
  1.0 + @monitor.noise * (2.0 * @rng.float() - 1.0)
}

fn Bench.begin_reading(edit self) -> F64 {
  gain = @begin_command()
  if @steps.size > 1 { @early_readings += 1 }
  gain
}

// Lets time pass, and returns the pulses that each sensor gave meanwhile.
fn Bench.advance(edit self, time: Duration, gain: F64) -> [Int; 3] {
  charges = @charges_after(time, gain)
  @charges = triple.map(charges, charge => charge - charge.floor())
  @now += time
  while @steps.size > 1 and @steps[1].start <= @now { _ = @steps.remove(0) }
  triple.map(charges, charge => charge.floor().to_int() else panic("the light is finite"))
}

// Each sensor's charge after this much more time. It gives a pulse at each whole number.
fn Bench.charges_after(self, time: Duration, gain: F64) -> [F64; 3] {
  var charges = @charges
  for index, step in @steps {
    from = max(step.start, @now)
    until = min(@steps.get(index + 1)?.start else @now + time, @now + time)
    if from >= until { continue }
    seconds = gain * (@monitor.backlight_until(until) - @monitor.backlight_until(from))
    for sensor in 0..3 {
      // Rounding can leave a color at the edge of the gamut a hair below zero.
      charges[sensor] += max(step.light[sensor] * seconds, 0.0) * F64(sensitivities[sensor])
    }
  }

  charges
}

// Finds the microsecond of each stamped pulse by bisection.
fn Bench.stamps(self, sensor: Int, divider: Divider, timeout: Gate, gain: F64) -> Stamps {
  last_charge = @charges_after(timeout, gain)[sensor]
  var stamps = List<u32>(), earlier = 0
  while stamps.size < hardware.max_stamps and earlier < timeout.micros() {
    pulse = F64(1 + stamps.size * divider)
    if last_charge < pulse { break }
    var later = timeout.micros()
    while later - earlier > 1 {
      middle = (earlier + later) / 2
      if @charges_after(middle * 1us, gain)[sensor] < pulse {
        earlier = middle
      } else {
        later = middle
      }
    }

    stamps.push(u32(later))
    earlier = later
  }

  stamps
}
