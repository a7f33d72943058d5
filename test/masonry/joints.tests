// What joints carry, as a caller sees it.
import random { Rng }
import ../../masonry {
  Axis, BadFriction, BadJoint, Freedom, Joint, JointReport, Load, Problem, Stone, Structure, Vector,
  limestone,
}
import ../../stone/blocks { block, is_near, level, moved, pier, points_where, turned, xyz }

fn on_pier(piece: [Int], z: F64, others: [Load], friction: F64 = 0.6) -> JointReport {
  joint = level(pier(), piece, z)
  Structure(pier(), limestone).joint_reports([joint], [Load.own_weight] + others, friction)[0]
}

fn expect_pressure(report: JointReport, x: F64, z: F64, least: F64, greatest: F64) {
  pressure = report.pressure else panic("it isn't pressed")
  expect is_near(pressure.centre, xyz(x, 0.5, z), 1e-10)
  expect pressure.least.is_near(least, 1e-5) and pressure.greatest.is_near(greatest, 1e-5)
}

test "a pier's joint carries the stone above it, whichever side the piece is" {
  pieces: List<List<Int>> = [[2, 3], [2], [0, 1]]
  for piece in pieces {
    (report, up) = (on_pier(piece, 2.0, []), if piece.has(2) { 1.0 } else { -1.0 })
    expect report.area.is_near(1.0, 1e-14) and is_near(report.centroid, xyz(0.5, 0.5, 2.0), 1e-14)
    expect report.normal == xyz(0.0, 0.0, up)
    expect is_near(report.force, xyz(0.0, 0.0, up * 43149.26), 1e-6)
    expect_pressure(report, 0.5, 2.0, 43149.26, 43149.26)
    expect report.verdict == :closed
  }
}

test "a pier that's pushed opens at its base, and then overturns" {
  (slight, hard) = ([Load.push(xyz(0.1, 0.0, 0.0))], [Load.push(xyz(0.3, 0.0, 0.0))])
  middle = on_pier([2, 3], 2.0, slight)
  expect is_near(middle.force, xyz(-4314.926, 0.0, 43149.26), 1e-6)
  expect is_near(middle.moment, xyz(0.0, -4314.926, 0.0), 1e-6)
  expect_pressure(middle, 0.6, 2.0, 17259.704, 69038.816)
  expect middle.verdict == :closed

  base = on_pier([0, 1, 2, 3], 0.0, slight)
  expect_pressure(base, 0.7, 0.0, -17259.704, 189856.744)
  expect base.verdict == :opens

  toppling = on_pier([0], 0.0, hard)
  expect is_near(try toppling.pressure?.centre, xyz(1.1, 0.5, 0.0), 1e-10)
  expect toppling.verdict == :outside and toppling.shear.is_near(25889.556, 1e-6)
  expect toppling.pressure?.slips == false
  expect on_pier([0], 0.0, hard, friction: 0.25).pressure?.slips == true
}

test "a force on a joint is part of what the piece receives" {
  load = Load.force(40, xyz(0.0, 0.0, -10_000.0))
  expect on_pier([2, 3], 2.0, [load]).pressing.is_near(43149.26, 1e-6)
  expect on_pier([0, 1], 2.0, [load]).pressing.is_near(53149.26, 1e-6)
}

test "a pier that's lifted by its top isn't pressed" {
  report = on_pier([2, 3], 2.0, [:force(76, xyz(0.0, 0.0, 50_000.0))])
  expect report.pressing.is_near(-6850.74, 1e-6)
  expect report.verdict == :not_pressed and report.pressure is none
}

// The joint comes after a sound one.
fn complaint(piece: [Int], points: [Int]) -> Text {
  joints = [level(pier(), [0], 0.0), Joint { piece, points }]
  _ = Structure(pier(), limestone).joint_reports(joints, [:own_weight], 0.6) catch BadJoint(e) {
    return "{e}"
  }

  "none"
}

test "a bad joint is refused, with its place in the list and the reason" {
  (base, all) = (level(pier(), [], 0.0).points, [0, 1, 2, 3])
  expect complaint([0, 1, 2, 3, 4], base) == "joint 1: the mesh has no brick 4"
  expect complaint([0], [99, 81]) == "joint 1: the mesh has no point 81"
  expect complaint([0], base[..8])
    == "joint 1: no face of the piece has all nine of its points named"
  expect complaint([0], base + [76]) == "joint 1: point 76 is on none of its faces"
  expect complaint(all, level(pier(), [], 2.0).points)
    == "joint 1: a face is between bricks 1 and 2, which are both in the piece"
  expect complaint(all, base + level(pier(), [], 4.0).points)
    == "joint 1: its faces cancel out, so they have no mean normal"
  expect complaint([0], base + [9, 12, 15, 18, 21, 24, 11, 14, 17, 20, 23, 26])
    == "joint 1: a face of brick 0 turns a right angle or more from its normal"
}

test "bad friction and bad loads are refused" {
  expect on_pier([0], 0.0, [], each(-0.1, F64.nan(), F64.infinity())) fails BadFriction { .. }
  expect on_pier([0], 0.0, [:force(81, xyz(0.0, 0.0, 0.0))]) fails Problem.no_such_point(81)
  expect on_pier([0], 0.0, [:push(xyz(F64.nan(), 0.0, 0.0))]) fails Problem.not_finite
}

fn any_vector(edit rng: Rng) -> Vector { xyz(rng.float(), rng.float(), rng.float()) - 0.5 }

// This bends the joints, and keeps every volume.
fn warped(place: Vector) -> Vector { turned(place + xyz(0.0, 0.0, 0.1 * place.x * place.x)) }

// The piece is the two middle courses of a wall. This doesn't use the package's masses or gravity.
test "the joints that cut a piece free balance its loads and supports" (seed: u16) {
  var rng = random.new(seed)
  plain = block(2, 1, 4)
  var mesh = moved(plain, warped)
  for _ in 0..seed % 30 {
    mesh.held.push(Freedom { point: rng.below(mesh.points.size), axis: Axis.all[rng.below(3)] })
  }

  push = any_vector(edit rng)
  forces = List.filled_by(12, _ => (rng.below(mesh.points.size), any_vector(edit rng) * 1e5))
  loads = [Load.own_weight, Load.push(push)] + forces.map(((at, force)) => Load.force(at, force))
  structure = Structure(mesh, limestone)

  var total = (push - xyz(0.0, 0.0, 1.0)) * (4.0 * 2200.0 * 9.80665)
  var moment = turned(xyz(1.0, 0.5, 2.0 + 0.4 / 3.0)).cross(total)
  reactions = structure.respond(loads).reactions
  for (point, force) in forces + List.filled_by(reactions.size, at => (at, reactions[at])) {
    if not 1.0 < plain.points[point].z < 3.0 { continue }
    total += force
    moment += mesh.points[point].cross(force)
  }

  joints = [1.0, 3.0].map(z => level(plain, [2, 3, 4, 5], z))
  for report in structure.joint_reports(joints, loads, 0.6) {
    total += report.force
    moment += report.moment + report.centroid.cross(report.force)
  }

  expect total.length() < 1e-6 and moment.length() < 1e-5
}

// The piece is all but the lowest brick on the left, and its top right one only has an edge there.
test "a stepped joint carries the bricks that only touch it" {
  var mesh = block(2, 1, 2)
  mesh.held.retain(freedom => mesh.points[freedom.point].x < 1.0)
  points = points_where(mesh, place => max(place.x, place.z) == 1.0)
  joint = Joint { piece: [1, 2, 3], points }
  report = Structure(mesh, limestone).joint_reports([joint], [:own_weight], 0.6)[0]
  weight = xyz(0.0, 0.0, 3.0 * 21574.63)
  expect is_near(report.force, weight, 1e-6)
  expect is_near(report.moment, xyz(3.5 / 3.0 - 0.75, 0.0, 0.0).cross(weight), 1e-6)
}

test "order, repeats and other joints change no bit" (seed: u16) {
  var rng = random.new(seed)
  plain = block(2, 2, 2)
  (joint, other) = (level(plain, [4, 5, 6, 7], 1.0), level(plain, [0, 1, 2, 3], 0.0))
  var mixed = Joint { piece: joint.piece + [5, 5], points: joint.points + joint.points[3..9] }
  rng.shuffle(edit mixed.piece)
  rng.shuffle(edit mixed.points)
  (structure, loads) =
    (Structure(moved(plain, warped), limestone), [Load.push(any_vector(edit rng))])
  expect structure.joint_reports([other, mixed], loads, 0.6)[1].fingerprint()
    == structure.joint_reports([joint], loads, 0.6)[0].fingerprint()
}

// Each of these is a power of two. The force is on a corner of the top, over a corner of the base.
test "at any scale, a report that's given is the ordinary cube's, scaled" {
  (size, stiffness) = (each(-320, -100, 0, 100, 230), each(-600, 0, 700))
  strength = each(-1060, -900, -700, 0, 600, 900)
  cube = block(1, 1, 1)
  stone = Stone { ..limestone, youngs_modulus: 20e9.ldexp(stiffness) }
  load = Load.force(26, xyz(0.25, 0.0, -1.0) * 1.0.ldexp(strength))
  reports = Structure(moved(cube, place => place * 1.0.ldexp(size)), stone)
      .joint_reports([level(cube, [0], 0.0)], [load], 0.6) catch Problem(_) {
    expect [size, stiffness, strength].any(exponent => exponent.abs() > 100)
    return
  }

  (report, pressure) = (reports[0], try reports[0].pressure)
  expect report.shear.ldexp(-strength).is_near(0.25, 1e-12)
  expect report.moment.y.ldexp(-strength - size).is_near(-0.75, 1e-12)
  expect pressure.centre.x.ldexp(-size).is_near(1.25, 1e-12)
  expect pressure.greatest.ldexp(2 * size - strength).is_near(8.5, 1e-11)
  expect report.verdict == :outside and not pressure.slips
}

type Number = Int where -1 <= it <= 4

// The package's guards are only for its own bugs, so a panic here is one of those.
test "any joint, loads and friction are refused, or get finite figures" (
  piece: List<Number>,
  extra: Int?,
  z: Number,
  loads: List<Load>,
  friction: F64,
) {
  structure = Structure(pier(), limestone)
  var wild = level(pier(), piece.map(brick => Int(brick)), F64(z))
  if extra is some(point) { wild.points.push(point) }
  for joint in [wild, level(pier(), [1], 1.0)] {
    reports = structure.joint_reports([joint], loads, friction) catch _ { continue }
    expect reports[0].moment.is_finite() and reports[0].shear.is_finite()
    expect (reports[0].pressure?.greatest else 0.0).is_finite()
  }
}
