// Measures the display delay: how long it takes from sending a patch until the screen shows it.
import ./flicker { Flicker }
import ./hardware { Gate, Patch, Probe, Pulses, Screen }

// No delay is longer than this, so it's how long to wait before one has been measured.
pub const longest = 2s
pub type Delay = Duration where 0s < it <= longest

pub table Problem | message: LogLine {
  too_dim         | "the probe sees too little light from a white patch"
  too_slow        | "the screen didn't change between white and black within 1.5 s"
}

const slowest_change = 1.5s

// A change can just miss a frame, or take longer one way than the other.
const round_trips = 2
const frame_allowance = 20ms

// A slot holds at least this many of white's pulses, so that rounding can't look like a change.
const slot_pulses = 200
const shortest_slot = 5ms
const longest_slot = 200ms

// Matching a slot to the slowest flicker stretches it by up to 50 ms.
const longest_unseen = longest_slot + 51ms

// Flips the screen between white and black, and watches it follow. It should start out white and
// settled.
pub fn measure(backlight: Flicker) -> Delay {
  // The delay outlasts each change that was timed, with a frame at 60 Hz to spare. If the screen
  // flickers, it has a period to spare too, since a change can end in the dark between two flashes.
  claim if succeeds {
    time_round_trip.calls.size == round_trips and every time_round_trip(_, _) returned seen {
      result
        >= seen + 17ms + match backlight {
          :steady => 0s
          :periodic(period) => period / 1000 * 1us
        }
    }
  }

  sample = Probe.record(backlight.match_exposure(longest_slot), 1)[0]
  if sample < slot_pulses { fail Problem.too_dim }
  slot = backlight.match_exposure(max(longest_slot * slot_pulses / sample, shortest_slot))
  white = Probe.record(slot, 1)[0]

  var slowest = 0s
  for _ in 0..round_trips { slowest = max(slowest, time_round_trip(slot, white)) }
  if slowest > slowest_change { fail Problem.too_slow }
  with_margin(slowest, unseen_time(slot, backlight))
}

// Whether each slot from this one on is within `band` pulses of the last.
spec fn is_settled(trace: [Pulses], from: Int, band: Int) -> Bool {
  every at in 0..trace.size {
    at < from or -band <= trace[at] - trace[trace.size - 1] <= band
  }
}

// Whether from this slot on, both changes are within a tenth of the way between their ends.
spec fn are_settled(fall: [Pulses], rise: [Pulses], from: Int) -> Bool {
  if fall.is_empty() or rise.is_empty() { return false }
  band = (rise[rise.size - 1] - fall[fall.size - 1]) / 10
  is_settled(fall, from, band) and is_settled(rise, from, band)
}

// Changes to black and back, and returns how long the slower change was seen to take.
fn time_round_trip(slot: Gate, white: Pulses) -> Duration {
  claim if succeeds {
    any trace_of(first, fall_slot) returned fall {
      any trace_of(second, rise_slot) returned rise {
        first == hardware.black
          and second == hardware.white
          and fall_slot == slot
          and rise_slot == slot
          and are_settled(fall, rise, result.micros() / slot.micros())
      }
    }
  }

  fall = trace_of(hardware.black, slot)
  rise = trace_of(hardware.white, slot)
  slots = slots_to_follow(fall, rise, white) else fail Problem.too_slow
  slot * slots
}

fn trace_of(patch: Patch, slot: Gate) -> List<Pulses> {
  claim before Probe.record(_, _) { last Screen.show(patch) returned _ }
  claim Probe.record(slot, _) returned result

  Screen.show(patch)
  Probe.record(slot, longest / slot)
}

// How many slots the slower of the two changes takes to come within a tenth of its end, for good.
// Returns none unless the light falls by over half, and then comes back to white.
fn slots_to_follow(fall: [Pulses], rise: [Pulses], white: Pulses) -> Int? {
  claim if result is some(slots) {
    0 <= slots <= max(fall.size, rise.size)
      and are_settled(fall, rise, slots)
      and (slots == 0 or not are_settled(fall, rise, slots - 1))
  }

  (low, high) = (try fall.last(), try rise.last())
  if low * 2 >= white or (high - white).abs() > white / 10 { return none }
  band = (high - low) / 10
  max(slots_to_settle(fall, low, band), slots_to_settle(rise, high, band))
}

fn slots_to_settle(trace: [Pulses], end: Pulses, band: Int) -> Int {
  last_astray = trace.find_last_where(pulses => (pulses - end).abs() > band) else return 0
  last_astray + 1
}

// How far a change can run into a slot that looks settled. A flickering screen may give all of a
// slot's light at its very end, but a steady one would show a change that took half of it.
fn unseen_time(slot: Gate, backlight: Flicker) -> Duration {
  match backlight {
    :steady => slot / 2
    :periodic(_) => slot
  }
}

// The last tenth of a change can't be told from noise in a trace, but it would swamp a dark patch.
// Only that part of the margin is ever cut short by `longest`.
fn with_margin(seen: Duration, unseen: Duration) -> Delay {
  require 0s <= seen <= slowest_change, 0s <= unseen <= longest_unseen
  claim result >= seen + seen / 7 + unseen + frame_allowance

  min(seen + seen / 4 + unseen + frame_allowance, longest)
}
