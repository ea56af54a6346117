// A whole match: calibrates several screens to one target, and measures how far apart they are.
import ./agreement { Spread }
import ./calibration { Beginning, Calibration }
import ./correction
import ./css_color { Color }
import ./delay
import ./hardware { Pause, Probe, Screen }
import ./meter { Meter }
import ./reach { Reach }
import ./reading { Reading }
import ./simulator/bench { Bench }
import ./survey { Tolerance }
import ./target { Target }
import ./team_target { TeamTarget }

const grays = calibration.check_levels.map(css_color.gray)

pub data Match {
  target: TeamTarget,
  members: List<Member>,          // In the order that the screens were given.
  colors: List<(Color, Spread)>,  // The checked grays, and then the colors that were asked for.
}

// A screen that has been calibrated, and its reading of each of the match's colors.
pub data Member { meter: Meter, calibration: Calibration, readings: List<Reading> }

// The position of a screen that couldn't be calibrated even by itself, and why.
pub data Unusable { at: Int, cause: Cause }
pub type Cause = timing(delay.Problem) | grays(target.Problem)

// A screen that's waiting for the target. Its meter stays with it, as that suits no other screen.
data Station { rig: Bench, meter: Meter, begun: Beginning, reach: Reach }

// Whether each of a screen's readings is of that color, sent through the screen's own tables.
spec fn is_measured(member: Member, colors: [Color]) -> Bool {
  member.readings.size == colors.size and every at, color in colors {
    found = member.readings[at]
    Meter.read(patch: member.calibration.correction.patch(color)) returned found
  }
}

// Whether a screen's meter was prepared in this run.
spec fn is_prepared(own: Meter) -> Bool {
  meter.prepare returned own and delay.measure returned own.delay
}

pub fn run(rigs: [Bench], brightness: F64?, tolerance: Tolerance, extra: [Color]) -> Match {
  require rigs.size >= 2

  // There's one target, and every screen's tables are built for it.
  claim team_target.choose.calls.size <= 1
  claim before team_target.choose(reaches, asked) {
    reaches.size == rigs.size and identical(asked, brightness)
  }

  claim before correction.build(_, aim) {
    any team_target.choose(_, _) returned chosen { identical(aim, chosen.aim) }
  }

  claim if succeeds {
    result.members.size == rigs.size
      and every member in result.members { identical(member.calibration.target, result.target.aim) }
  }

  // Each color is measured on every screen, and all of those readings are compared.
  claim if succeeds {
    result.colors.size == 20 + extra.size and every at, (color, spread) in result.colors {
      color == (grays + extra)[at]
        and identical(spread, spread_at(at, result.members, result.target.aim.white))
    }
  }

  claim if succeeds {
    every member in result.members { is_measured(member, grays + extra) }
  }

  // A screen is finished with the meter that it began with.
  claim before finish(station, _, _, _) {
    any begin(_) returned begun { identical(station, begun) }
  }

  claim before Meter.read(used, _) { is_prepared(used) }

  // Every screen is judged by the user's tolerance.
  claim before calibration.finish(_, _, _, allowed) { identical(allowed, tolerance) }

  var stations = List<Station>()
  for at, rig in rigs {
    invariant every station in stations {
      is_prepared(station.meter) and any begin(_) returned begun { identical(station, begun) }
    }

    stations.push(begin(rig) catch cause { fail Unusable { at, cause } })
  }

  chosen = team_target.choose(stations.map(station => station.reach), brightness)
  members = stations.map(station => finish(station, chosen.aim, tolerance, extra))
  shown = grays + extra
  colors = List.filled_by(shown.size, at => (shown[at], spread_at(at, members, chosen.aim.white)))
  Match { target: chosen, members, colors }
}

fn begin(take rig: Bench) -> Station {
  claim if succeeds { is_prepared(result.meter) }
  claim before Meter.read(used, _) { is_prepared(used) }

  (prepared, begun) = with Screen, Pause, Probe = edit rig {
    prepared = meter.prepare() catch problem { fail Cause.timing(problem) }
    (prepared, calibration.begin(prepared))
  }

  reach = team_target.reach_of(begun.mixer, begun.black()) catch problem {
    fail Cause.grays(problem)
  }

  Station { rig, meter: prepared, begun, reach }
}

// The extra colors are read last, so that they can't change the tables.
fn finish(station: Station, aim: Target, tolerance: Tolerance, extra: [Color]) -> Member {
  claim result.meter == station.meter and is_measured(result, grays + extra)
  claim before Meter.read(used, _) { used == station.meter }
  claim before correction.build(_, built_for) { identical(built_for, aim) }
  claim identical(result.calibration.target, aim)

  with Screen, Pause, Probe = copy station.rig {
    done = calibration.finish(station.meter, station.begun, aim, tolerance)
    var readings = done.checks.map(check => check.reading)
    prove every at, check in done.checks {
      check.level == calibration.check_levels[at]
        and done.correction.gray(check.level) == done.correction.patch((grays + extra)[at])
    }

    for count, color in extra {
      invariant readings.size == 20 + count and every at, found in readings {
        Meter.read(patch: done.correction.patch((grays + extra)[at])) returned found
      }

      readings.push(station.meter.read(done.correction.patch(color)))
    }

    Member { meter: station.meter, calibration: done, readings }
  }
}

fn spread_at(color_index: Int, members: [Member], white_luminance: F64) -> Spread {
  // No screen is left out.
  claim any agreement.compare(readings, white) returned spread {
    identical((spread, white), (result, white_luminance))
      and readings.size == members.size
      and every at, member in members { readings[at] == member.readings[color_index] }
  }

  agreement.compare(members.map(member => member.readings[color_index]), white_luminance)
}
