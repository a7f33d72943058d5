// A barrel's bed joints, as a caller sees them.
import ../../masonry { BadBarrel, Barrel, Fineness }
import ../../stone/barrels { nave, nave_and_top }
import ../../stone/blocks { is_near, xyz }

test "a vault's springings are outside, and its crown opens" {
  set_time_limit(120s)
  (structure, _) = nave_and_top()
  reports = structure.joint_reports(nave.bed_joints(), [:own_weight], 0.6)
  expect reports.size == 41 and reports.all(report => report.pressure?.slips == false)
  for (springing, side) in [(reports[0], -1.0), (reports[40], 1.0)] {
    expect springing.area.is_near(4.25, 1e-12)
    expect is_near(springing.centroid, xyz(side * 5.134, 5.3, 0.0), 1e-3)
    expect is_near(springing.force, xyz(-side * 258924.0, 0.0, 827969.0), 2.0)
    expect is_near(try springing.pressure?.centre, xyz(side * 5.415, 5.3, 0.0), 1e-3)
    expect springing.verdict == :outside
  }

  crown = reports[20]
  expect crown.normal == xyz(1.0, 0.0, 0.0) and crown.pressing.is_near(258924.0, 2.0)
  expect is_near(try crown.pressure?.centre, xyz(0.0, 5.3, 6.701), 1e-3)
  expect crown.verdict == :opens
}

type Few = Int where 1 <= it <= 3

test "bed joints are the springings and what neighbouring courses share, from left to right" (
  bay_count: Few,
  up: Few,
  through: Few,
  has_ribs: Bool,
) {
  barrel = Barrel { bay_count, rib_depth: if has_ribs { 0.3 } else { 0.0 } }
  fineness = Fineness { up, along: 1, through }
  (mesh, joints) = (barrel.mesh(fineness), barrel.bed_joints(fineness))
  expect joints.size == 2 * up + 1 and joints[up].piece == joints[up + 1].piece

  courses = (joints[..up] + joints[up + 1..]).map(joint => joint.piece)
  expect courses.flat_map(course => course).sorted() == List.filled_by(mesh.bricks.size, at => at)
  expect courses.map(course => mesh.points[mesh.bricks[course[0]][13]].x).is_sorted()

  held = mesh.held.map(freedom => freedom.point)
  stones = [held.filter(point => mesh.points[point].x < 0.0)]
    + courses.map(course => course.flat_map(brick => mesh.bricks[brick]))
    + [held.filter(point => mesh.points[point].x > 0.0)]
  for at, joint in joints {
    expect Set.of(joint.points) == Set.of(stones[at]).intersection(Set.of(stones[at + 1]))
  }
}

expect Barrel { rise: 4.9 }.bed_joints() fails BadBarrel { .. }
