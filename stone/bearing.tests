import ./blocks { is_near, level, pier, xyz }

// A force that acts at (x, y) on the base of a unit cube.
fn on_square(force: Vector, x: F64, y: F64, friction: F64 = 0.6) -> JointReport {
  mesh = pier()
  section = Section(level(mesh, [0], 0.0).faces(mesh), mesh.points)
  judge(section, force, xyz(x - 0.5, y - 0.5, 0.0).cross(force), friction)
}

test "a square is closed within its kern, and opens from there to its edge" (
  across: i8,
  along: i8,
) {
  (x, y) = (F64(across) / 199.0, F64(along) / 199.0)
  report = on_square(xyz(3.0, -4.0, 10.0), 0.5 + x, 0.5 + y)
  expect report.pressing == 10.0 and report.shear == 5.0
  expect is_near(try report.pressure?.centre, xyz(0.5 + x, 0.5 + y, 0.0), 1e-14)
  expect report.verdict
    == if max(x.abs(), y.abs()) > 0.5 {
      :outside
    } else if x.abs() + y.abs() > 1.0 / 6.0 {
      :opens
    } else {
      :closed
    }
}

test "a joint that's pulled, or only sheared, isn't pressed" {
  report = on_square(xyz(1.0, 0.0, each(0.0, -1.0)), 0.5, 0.5)
  expect report.verdict == :not_pressed and report.pressure is none
}

test "a joint slips only once its shear exceeds the friction's" {
  expect on_square(xyz(3.0, 4.0, 10.0), 0.5, 0.5, friction: 0.5).pressure?.slips == false
  expect on_square(xyz(3.0, 4.0, 10.0), 0.5, 0.5, friction: 0.499).pressure?.slips == true
  expect on_square(xyz(0.0, 0.0, 10.0), 0.5, 0.5, friction: 0.0).pressure?.slips == false
}

test "a change to any part of a report changes its fingerprint" {
  (report, other) = (on_square(xyz(3.0, 4.0, 10.0), 0.6, 0.5), xyz(7.0, 7.0, 7.0))
  pressure = try report.pressure
  reports = [
    report,
    JointReport { ..report, area: 7.0 },
    JointReport { ..report, centroid: other },
    JointReport { ..report, normal: other },
    JointReport { ..report, force: other },
    JointReport { ..report, moment: other },
    JointReport { ..report, pressing: 7.0 },
    JointReport { ..report, shear: 7.0 },
    JointReport { ..report, verdict: :opens },
    JointReport { ..report, pressure: none },
    JointReport { ..report, pressure: Pressure { ..pressure, centre: other } },
    JointReport { ..report, pressure: Pressure { ..pressure, least: 7.0 } },
    JointReport { ..report, pressure: Pressure { ..pressure, greatest: 7.0 } },
    JointReport { ..report, pressure: Pressure { ..pressure, slips: true } },
  ]

  expect Set.of(reports.map(changed => changed.fingerprint())).size == reports.size
}
