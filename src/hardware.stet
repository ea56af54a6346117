// What the driver can ask of the hardware.

// What's sent to one channel of the screen, as in a graphics card's gamma ramp.
pub type Drive = u16

// A color that fills the screen: a drive each for red, green and blue.
pub type Patch = [Drive; 3]

pub const full_drive: Drive = 65535
pub const black: Patch = [0; 3]
pub const white: Patch = [full_drive; 3]

// A drive as a signal from 0 to 1.
pub fn signal(drive: Drive) -> F64 { F64(drive) / F64(full_drive) }

pub port Screen {
  // Sends a patch, which the screen only shows some time later.
  show(patch: Patch)
}

pub port Pause {
  wait(time: Duration)
}

// The probe's counters are 24 bits wide.
pub type Pulses = Int where 0 <= it < 1 << 24
pub type Divider = Int where 1 <= it < 1 << 24

// A sensor's pulses in a second, for each cd/m² of light.
pub type Sensitivity = Int where 100 <= it <= 1000

// How long the probe can be told to count or to listen for.
pub const longest_gate = 10s
pub type Gate = Duration where 0s < it <= longest_gate

// The probe has room for this many timestamps for each sensor.
pub const max_stamps = 64

// The times of a sensor's pulses, in microseconds since the probe began to listen.
pub type Stamps = List<u32>
  where it.size <= max_stamps and every i in 0..it.size {
    every j in 0..i { it[j] < it[i] }
  }

// The probe has three sensors, with filters for X, Y and Z. Each gives pulses at a rate that's
// proportional to its light.
pub port Probe {
  // The factory's calibration of each sensor.
  sensitivities() -> [Sensitivity; 3]

  // Counts each sensor's pulses.
  count(exposure: Gate) -> [Pulses; 3]

  // Stamps each sensor's first pulse, and then one pulse in every `divider`. It stops when it has
  // no room for any more, or else at the timeout.
  time(dividers: [Divider; 3], timeout: Gate) -> [Stamps; 3]

  // Counts the pulses of all the sensors together, in each of several slots with no gaps between.
  record(slot: Gate, slots: Size) -> List<Pulses>
    guarded claim result.size == slots
}
