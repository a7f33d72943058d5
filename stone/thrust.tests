import ./blocks { two_stones, xyz }

fn starting_at(x: F64) -> ThrustLine {
  beds = two_stones()
  line_from(beds, Thrust.of(xyz(2.0, 0.0, 8.0), xyz(x, 0.0, 0.0)) - beds[0].load)
}

test "the left wall's force and moment fix the whole line" {
  line = starting_at(-4.25)
  expect line.crossings.map(crossing => (crossing.force, crossing.centre, crossing.reach)) == [
    (xyz(2.0, 0.0, 8.0), xyz(-4.25, 0.0, 0.0), 0.5),
    (xyz(2.0, 0.0, 0.0), xyz(0.0, 0.0, 5.0), 2.0),
    (xyz(-2.0, 0.0, 8.0), xyz(4.25, 0.0, 0.0), 0.5),
  ]

  expect line.reach == 2.0
  expect line.crossings[2].grips(0.25) and not line.crossings[2].grips(0.24)
}

expect not two_stones()[1].crossing(Thrust.zero()).grips(0.6)

test "a vault stands on a line that just touches its edge, and each line has its own fingerprint" {
  reports = [
    ThrustReport { line: starting_at(-4.125) },
    ThrustReport { line: starting_at(-4.125 - 1e-14) },
    ThrustReport { line: none },
  ]

  expect reports.map(report => report.stands()) == [true, false, false]
  expect Set.of(reports.map(report => report.fingerprint())).size == 3
}
