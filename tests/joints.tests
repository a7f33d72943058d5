// What joints carry, as a caller sees it.
import ../masonry { BadFriction, BadJoint, Joint, JointReport, Load, Problem, Structure, limestone }
import ../stone/blocks { is_near, level, pier, xyz }

fn on_pier(piece: [Int], z: F64, others: [Load], friction: F64 = 0.6) -> JointReport {
  joint = level(pier(), piece, z)
  Structure(pier(), limestone).joint_reports([joint], [Load.own_weight] + others, friction)[0]
}

fn expect_pressure(report: JointReport, x: F64, z: F64, least: F64, greatest: F64) {
  pressure = report.pressure else panic("it isn't pressed")
  expect is_near(pressure.centre, xyz(x, 0.5, z), 1e-10)
  expect pressure.least.is_near(least, 1e-5) and pressure.greatest.is_near(greatest, 1e-5)
}

test "a pier's joint carries the stone above it, whichever side the piece is" {
  pieces: List<List<Int>> = [[2, 3], [2], [0, 1]]
  for piece in pieces {
    (report, up) = (on_pier(piece, 2.0, []), if piece.has(2) { 1.0 } else { -1.0 })
    expect report.area.is_near(1.0, 1e-14) and is_near(report.centroid, xyz(0.5, 0.5, 2.0), 1e-14)
    expect report.normal == xyz(0.0, 0.0, up)
    expect is_near(report.force, xyz(0.0, 0.0, up * 43149.26), 1e-6)
    expect_pressure(report, 0.5, 2.0, 43149.26, 43149.26)
    expect report.verdict == :closed
  }
}

test "a pier that's pushed opens at its base, and then overturns" {
  (slight, hard) = ([Load.push(xyz(0.1, 0.0, 0.0))], [Load.push(xyz(0.3, 0.0, 0.0))])
  middle = on_pier([2, 3], 2.0, slight)
  expect is_near(middle.force, xyz(-4314.926, 0.0, 43149.26), 1e-6)
  expect is_near(middle.moment, xyz(0.0, -4314.926, 0.0), 1e-6)
  expect_pressure(middle, 0.6, 2.0, 17259.704, 69038.816)
  expect middle.verdict == :closed

  base = on_pier([0, 1, 2, 3], 0.0, slight)
  expect_pressure(base, 0.7, 0.0, -17259.704, 189856.744)
  expect base.verdict == :opens

  toppling = on_pier([0], 0.0, hard)
  expect is_near(try toppling.pressure?.centre, xyz(1.1, 0.5, 0.0), 1e-10)
  expect toppling.verdict == :outside and toppling.shear.is_near(25889.556, 1e-6)
  expect toppling.pressure?.slips == false
  expect on_pier([0], 0.0, hard, friction: 0.25).pressure?.slips == true
}

test "a force on a joint is part of what the piece receives" {
  load = Load.force(40, xyz(0.0, 0.0, -10_000.0))
  expect on_pier([2, 3], 2.0, [load]).pressing.is_near(43149.26, 1e-6)
  expect on_pier([0, 1], 2.0, [load]).pressing.is_near(53149.26, 1e-6)
}

test "a pier that's lifted by its top isn't pressed" {
  report = on_pier([2, 3], 2.0, [:force(76, xyz(0.0, 0.0, 50_000.0))])
  expect report.pressing.is_near(-6850.74, 1e-6)
  expect report.verdict == :not_pressed and report.pressure is none
}

// The joint comes after a sound one.
fn complaint(piece: [Int], points: [Int]) -> Text {
  joints = [level(pier(), [0], 0.0), Joint { piece, points }]
  _ = Structure(pier(), limestone).joint_reports(joints, [:own_weight], 0.6) catch BadJoint(e) {
    return "{e}"
  }

  "none"
}

test "a bad joint is refused, with its place in the list and the reason" {
  (base, all) = (level(pier(), [], 0.0).points, [0, 1, 2, 3])
  expect complaint([0, 1, 2, 3, 4], base) == "joint 1: the mesh has no brick 4"
  expect complaint([0], [99, 81]) == "joint 1: the mesh has no point 81"
  expect complaint([0], base[..8])
    == "joint 1: no face of the piece has all nine of its points named"
  expect complaint([0], base + [76]) == "joint 1: point 76 is on none of its faces"
  expect complaint(all, level(pier(), [], 2.0).points)
    == "joint 1: a face is between bricks 1 and 2, which are both in the piece"
  expect complaint(all, base + level(pier(), [], 4.0).points)
    == "joint 1: its faces cancel out, so they have no mean normal"
  expect complaint([0], base + [9, 12, 15, 18, 21, 24, 11, 14, 17, 20, 23, 26])
    == "joint 1: a face of brick 0 turns a right angle or more from its normal"
}

test "bad friction and bad loads are refused" {
  expect on_pier([0], 0.0, [], each(-0.1, F64.nan(), F64.infinity())) fails BadFriction { .. }
  expect on_pier([0], 0.0, [:force(81, xyz(0.0, 0.0, 0.0))]) fails Problem.no_such_point(81)
  expect on_pier([0], 0.0, [:push(xyz(F64.nan(), 0.0, 0.0))]) fails Problem.not_finite
}
