// How one checked gray is judged. Whole calibrations are tested in calibration_tests/.
import ./exact
import ./simulator/drawn { Percent }
import ./simulator/monitor { Monitor }

test "a sensor that timed out counts as the worse of no light and its limit" (
  sensor: Percent,
  level: Level,
) {
  aim = Target { black: 0.0, white: 0.5 }
  var found: Reading = [:measured(0.001); 3], dark = [0.001; 3], lit = [0.001; 3]
  (found[sensor % 3], dark[sensor % 3], lit[sensor % 3]) = (:below_range(0.002), 0.0, 0.002)
  expect measured_error(aim, level, found) == max(aim.error(level, dark), aim.error(level, lit))
}

test "a gray that should be lit but timed out counts as its whole error" {
  dark: Reading = [:below_range(0.001); 3]
  expect measured_error(Target { black: 0.0, white: 100.0 }, 255, dark).is_near(100.0, 0.001)
}

test "a gray but black is mispredicted by more than the tolerance, and a timeout counts as half" {
  screen = Monitor {}
  (tables, aim) = exact.corrected(screen)
  curves = exact.profile_of(screen, aim.white)
  timed_out: Reading = [:below_range(2.0); 3]
  checks = [0, 5].map(level => Check {
    level: Level(level),
    reading: timed_out,
    error_before: 0.0,
    error_after: 0.0,
  })

  miss = color.difference(curves.predict(tables.gray(5)), [1.0; 3], aim.white)
  expect mispredicted_drives(checks, tables, curves, aim, miss) == []
  expect mispredicted_drives(checks, tables, curves, aim, miss * 0.999999) == tables.gray(5)[..]

  // A black that's corrected is judged like any other gray.
  raised = Target { ..aim, corrects_black: true }
  expect mispredicted_drives(checks, tables, curves, raised, miss * 0.999999)
    == tables.gray(0)[..] + tables.gray(5)[..]
}
