// A whole match: calibrates several screens to one target, and measures how far apart they are.
import ./agreement { Spread }
import ./calibration { Beginning, Calibration }
import ./css_color { Color }
import ./delay
import ./hardware { Pause, Probe, Screen }
import ./meter { Meter }
import ./reading { Reading }
import ./simulator/bench { Bench }
import ./survey { Tolerance }
import ./target { Target }
import ./team_target { Reach, TeamTarget }

pub data Match {
  target: TeamTarget,
  members: List<Member>,          // In the order that the screens were given.
  colors: List<(Color, Spread)>,  // The checked grays, and then the colors that were asked for.
}

// A screen that has been calibrated, and its reading of each of the match's colors.
pub data Member { meter: Meter, calibration: Calibration, readings: List<Reading> }

// The position of a screen that couldn't be calibrated even by itself, and why.
pub data Unusable { at: Int, cause: Cause }
pub type Cause = timing(delay.Problem) | grays(target.Problem)

// A screen that's waiting for the target. Its meter stays with it, as that suits no other screen.
data Station { rig: Bench, meter: Meter, begun: Beginning, reach: Reach }

pub fn run(rigs: [Bench], brightness: F64?, tolerance: Tolerance, extra: [Color]) -> Match {
  require rigs.size >= 2

  var stations = List<Station>()
  for at, rig in rigs {
    stations.push(begin(rig) catch cause { fail Unusable { at, cause } })
  }

  chosen = team_target.choose(stations.map(station => station.reach), brightness)
  members = stations.map(station => finish(station, chosen.aim, tolerance, extra))
  colors = calibration.check_levels.map(css_color.gray) + extra
  Match { target: chosen, colors: compare(colors, members, chosen.aim.white), members }
}

fn begin(take rig: Bench) -> Station {
  (prepared, begun) = with Screen, Pause, Probe = edit rig {
    prepared = meter.prepare() catch problem { fail Cause.timing(problem) }
    (prepared, calibration.begin(prepared))
  }

  reach = team_target.reach(begun.mixer, begun.black()) catch problem { fail Cause.grays(problem) }
  Station { rig, meter: prepared, begun, reach }
}

// The extra colors are read last, so that they can't change the tables.
fn finish(station: Station, aim: Target, tolerance: Tolerance, extra: [Color]) -> Member {
  with Screen, Pause, Probe = copy station.rig {
    done = calibration.finish(station.meter, station.begun, aim, tolerance)
    readings = done.checks.map(check => check.reading)
      + extra.map(color => station.meter.read(done.correction.patch(color)))
    Member { meter: station.meter, calibration: done, readings }
  }
}

fn compare(colors: [Color], members: [Member], white_luminance: F64) -> List<(Color, Spread)> {
  List.filled_by(colors.size, at => {
    (colors[at], agreement.compare(members.map(member => member.readings[at]), white_luminance))
  })
}
