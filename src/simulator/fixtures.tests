// Screens and channels that several tests use.
import ./monitor { Bump, Channel, Monitor }

const sample_files = embed "../../screens/"

pub fn samples() -> List<Monitor> { sample_files.map(((_, source)) => monitor.parse(source)) }

pub fn bumped(at: F64, width: F64, height: F64) -> Channel {
  Channel { bumps: [Bump { at, width, height }] }
}

// A screen that's the default but for one channel.
pub fn with_channel(position: Int, channel: Channel) -> Monitor {
  var channels = [Channel {}, Channel {}, Channel {}]
  channels[position] = channel
  Monitor { red: channels[0], green: channels[1], blue: channels[2] }
}

// It gives no more light at full drive than at none.
pub const dead_channel = Channel {
  bumps: List.filled(4, Bump { at: 1.0, width: 1.0, height: -0.25 }),
}

// Its black outshines half of any neutral white.
pub const washed_out = Monitor {
  red: Channel { gain: 0.25 },
  green: Channel { ..bumped(0.0, 0.5, 0.25), gamma: 1.0 },
}
