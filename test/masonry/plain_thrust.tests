// Checks lines of thrust and push limits against a plain model. Any line that balances the loads is
// the elastic one, which the joints' reports give, plus one force and moment that go from wall to
// wall. The model finds which of those are allowed by trying every corner where three limits meet.
import random { Rng }
import ../../masonry {
  Barrel, Fineness, Joint, JointReport, Load, Mesh, Structure, Vector, limestone,
}
import ../../stone/barrels { coarse, round_barrel, sideways }
import ../../stone/blocks { is_near, xyz }

// The model's forces are in this unit, so that they're about 1.
const meganewton = 1e6

// A bed joint, whose `side` is -1 if it's right of the crown.
data Bed { report: JointReport, side: F64, across: Vector, middle: Vector, half_depth: F64 }

fn bed_of(mesh: Mesh, joint: Joint, report: JointReport, side: F64) -> Bed {
  across = report.normal.cross(xyz(0.0, 1.0, 0.0))
  depths = joint.points.map(point => (mesh.points[point] - report.centroid).dot(across)).sorted()
  (low, high) = (depths[0], depths[depths.size - 1])
  middle = report.centroid + across * ((low + high) / 2.0)
  Bed { report, side, across, middle, half_depth: (high - low) / 2.0 }
}

// The force on the piece in cross-section, and its moment about the middle. `extra` has the added
// force as its x and z, and the added moment as its y.
fn Bed.receives(self, extra: Vector) -> (Vector, F64) {
  added = extra * (@side * meganewton)
  force = Vector { ..added, y: 0.0 }
  moment = @report.moment + (@report.centroid - @middle).cross(@report.force) - @middle.cross(force)
  (Vector { ..@report.force, y: 0.0 } + force, moment.y + added.y)
}

// None of these is negative if the line doesn't slip here, and keeps within the reach.
fn Bed.margins(self, extra: Vector, friction: F64, reach: F64) -> List<F64> {
  (force, moment) = @receives(extra)
  (pressing, shear) = (force.dot(@report.normal), force.dot(@across))
  (slip, tilt) = (shear / friction, moment / (reach * @half_depth))
  [slip, -slip, tilt, -tilt].map(need => (pressing - need) / meganewton)
}

fn has_line(beds: [Bed], friction: F64, reach: F64) -> Bool {
  var limits = List<(Vector, F64)>()
  for bed in beds {
    at = [xyz(1.0, 0.0, 0.0), xyz(0.0, 1.0, 0.0), xyz(0.0, 0.0, 1.0)].map(
      extra => bed.margins(extra, friction, reach)
    )
    for k, margin in bed.margins(Vector.zero(), friction, reach) {
      limits.push((xyz(at[0][k], at[1][k], at[2][k]) - xyz(margin, margin, margin), margin))
    }
  }

  for i, (a, p) in limits {
    for j, (b, q) in limits[..i] {
      for (c, r) in limits[..j] {
        corner = (b.cross(c) * p + c.cross(a) * q + a.cross(b) * r) / -a.dot(b.cross(c))
        if limits.all(((slope, margin)) => slope.dot(corner) + margin >= -1e-11) { return true }
      }
    }
  }

  false
}

fn any_loads(mesh: Mesh, edit rng: Rng) -> List<Load> {
  push = xyz(rng.float() - 0.5, 0.0, rng.float() - 0.5) * rng.float()
  [Load.own_weight, Load.push(push)] + List.filled_by(rng.below(6), _ => {
    Load.force(rng.below(mesh.points.size), xyz(rng.float() - 0.5, 0.0, rng.float() - 0.8) * 4e5)
  })
}

fn any_barrel(edit rng: Rng) -> Barrel {
  Barrel {
    rise: 5.0 + F64(rng.below(4)),
    thickness: 0.2 + rng.float(),
    bay_count: 1,
    rib_depth: 0.4 * F64(rng.below(3)),
  }
}

fn beds_of(mesh: Mesh, joints: [Joint], elastic: [JointReport]) -> List<Bed> {
  List.filled_by(joints.size, at => {
    bed_of(mesh, joints[at], elastic[at], if at <= joints.size / 2 { 1.0 } else { -1.0 })
  })
}

fn compare_with_model(seed: Int) {
  var rng = random.new(seed)
  barrel = any_barrel(edit rng)
  fineness = Fineness { ..coarse, up: 2 + rng.below(4) }
  (mesh, joints) = (barrel.mesh(fineness), barrel.bed_joints(fineness))
  (loads, friction) = (any_loads(mesh, edit rng), [0.2, 0.3, 0.4, 0.6, 1.0, 100.0][rng.below(6)])
  structure = Structure(mesh, limestone)
  elastic = structure.joint_reports(joints, loads, friction)
  beds = beds_of(mesh, joints, elastic)

  report = structure.thrust_report(barrel, loads, friction, fineness)
  line = report.line else {
    expect not report.stands() and not has_line(beds, friction, 1e6)
    return
  }

  // What the line adds at the left springing has to explain every other joint.
  left = line.crossings[0]
  lever = left.centre.cross(left.force) - elastic[0].centroid.cross(elastic[0].force)
  extra = Vector { ..left.force - elastic[0].force, y: lever.y - elastic[0].moment.y } / meganewton
  var reach = 0.0
  for at, bed in beds {
    (crossing, (force, moment)) = (line.crossings[at], bed.receives(extra))
    (offset, pressing) = (crossing.centre - bed.middle, crossing.force.dot(bed.report.normal))
    expect is_near(crossing.force, force, 1e-3) and offset.cross(force).y.is_near(moment, 1e-1)
    expect is_near(offset, bed.across * offset.dot(bed.across), 1e-9)
    expect pressing > 0.0 and crossing.force.dot(bed.across).abs() <= friction * pressing
    reach = max(reach, offset.length() / bed.half_depth)
  }

  margin = 1e-6 * max(reach, 1.0)
  expect line.reach.is_near(reach, 1e-6 * margin) and report.stands() == (reach <= 1.0)
  expect has_line(beds, friction, reach + margin) and not has_line(beds, friction, reach - margin)
}

test "a line balances the loads, grips every joint and can't be bettered" (seed: u32) {
  set_time_limit(120s)
  compare_with_model(seed)
}

test "so does one whose elastic line has a force along the nave" { compare_with_model(66) }

fn bears(structure: Structure, joints: [Joint], loads: [Load], friction: F64, push: F64) -> Bool {
  elastic = structure.joint_reports(joints, loads + [sideways(push)], friction)
  has_line(beds_of(structure.mesh(), joints, elastic), friction, 1.0)
}

test "a barrel stands under each push limit, and not under a thousandth more" (seed: u32) {
  set_time_limit(120s)
  var rng = random.new(seed)
  (thin, fineness) = (any_barrel(edit rng), Fineness { ..coarse, up: 2 + rng.below(3) })
  barrel = Barrel { ..thin, thickness: 3.0 * thin.thickness }
  (structure, joints) = (Structure(barrel.mesh(fineness), limestone), barrel.bed_joints(fineness))
  loads = any_loads(structure.mesh(), edit rng)
  friction = [0.4, 0.6, 1.0, 100.0][rng.below(4)]
  limits = structure.push_limits(barrel, loads, friction, fineness)
  expect (limits is not none) == bears(structure, joints, loads, friction, 0.0)

  found = limits else return
  for (limit, way) in [(found.right, 1.0), (found.left, -1.0)] {
    expect 0.0 <= limit <= 1.0 and limit == limit.round_to(3)
    expect bears(structure, joints, loads, friction, way * limit)
    expect limit == 1.0 or not bears(structure, joints, loads, friction, way * (limit + 0.001))
  }
}

// A million times the weight takes a million times the push. The loads have nearly all of that, so
// the rest changes the reach by only a few millionths.
test "a push limit is as exact under loads a million times the stone's weight" {
  set_time_limit(120s)
  barrel = round_barrel(0.8)
  (structure, joints) = (Structure(barrel.mesh(coarse), limestone), barrel.bed_joints(coarse))
  var exact = 0.0
  for halvings in 1..=40 {
    trial = exact + 1.0.ldexp(-halvings)
    if bears(structure, joints, [:own_weight], 100.0, trial) { exact = trial }
  }

  for rest in [0.25, 0.5, 0.75] {
    loads = [Load.push(xyz(1e6 * exact - (rest + 0.0005), 0.0, -1e6))]
    limits = try structure.push_limits(barrel, loads, 100.0, coarse)
    expect limits.right == rest and limits.left == 1.0
  }
}
