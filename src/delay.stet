// Measures the display delay: how long it takes from sending a patch until the screen shows it.
import ./flicker { Flicker }
import ./hardware { Probe, Pulses, Screen }

// No delay is longer than this, so it's how long to wait before one has been measured.
pub const longest = 2s
pub type Delay = Duration where 0s < it <= longest

pub table Problem | message: LogLine {
  too_dim         | "the probe sees too little light from a white patch"
  too_slow        | "the screen didn't show a patch within 1.5 s"
}

const slowest_change = 1.5s

// A change can just miss a frame, or take longer one way than the other.
const changes = 4
const frame_allowance = 20ms

// A slot holds at least this many of white's pulses, so that rounding can't look like a change.
const slot_pulses = 200
const shortest_slot = 5ms
const longest_slot = 200ms

// Flips the screen between white and black, and watches it follow. It should start out white and
// settled.
pub fn measure(backlight: Flicker) -> Delay {
  sample = Probe.record(backlight.match_exposure(longest_slot), 1)[0]
  if sample < slot_pulses { fail Problem.too_dim }
  slot = backlight.match_exposure(max(longest_slot * slot_pulses / sample, shortest_slot))
  white = Probe.record(slot, 1)[0]

  var slowest = 0s
  for change in 0..changes {
    is_rising = change % 2 == 1
    Screen.show(if is_rising { hardware.white } else { hardware.black })
    trace = Probe.record(slot, longest / slot)
    slots = slots_to_settle(trace, white, is_rising) else fail Problem.too_slow
    slowest = max(slowest, slot * slots)
  }

  if slowest > slowest_change { fail Problem.too_slow }
  with_margin(slowest)
}

// How many slots pass before the light stays within a tenth of white of where it ends. Returns none
// if it doesn't end near white after rising, or near black after falling.
fn slots_to_settle(trace: [Pulses], white: Pulses, is_rising: Bool) -> Int? {
  band = white / 10
  end = try trace.last()
  if (end - if is_rising { white } else { 0 }).abs() > band { return none }
  last_astray = trace.find_last_where(pulses => (pulses - end).abs() > band) else return 0
  last_astray + 1
}

// The last tenth of a change can't be told from noise in a trace, but it would swamp a dark patch.
fn with_margin(seen: Duration) -> Delay {
  require 0s <= seen <= slowest_change
  claim result >= seen + frame_allowance

  seen + seen / 4 + frame_allowance
}
