// What a joint carries, and a mason's verdict on it.
import ../floats/hashing { Fingerprint }
import ./section { Section, magnitude }
import ./stress { Vector }

// The first of these that applies.
pub type Verdict =
  | not_pressed
  | outside  // The centre of pressure is beyond the joint's convex outline.
  | opens    // The least pressure is negative.
  | closed

pub data JointReport {
  area: F64,
  centroid: Vector,
  normal: Vector,       // into the piece
  force: Vector,        // on the piece, from other stone, supports and point forces
  moment: Vector,       // about the centroid
  pressing: F64,        // the force along the normal
  shear: F64,           // the size of the rest of it
  pressure: Pressure?,  // if the pressing force is positive
  verdict: Verdict,
}

// It's spread linearly over the joint. Unlike a Stress, it counts compression as positive.
pub data Pressure { centre: Vector, least: F64, greatest: F64, slips: Bool }

// Returns a force's part along a unit normal, and the size of the rest.
pub fn resolve(force: Vector, normal: Vector) -> (F64, F64) {
  (force.dot(normal), magnitude(force.cross(normal)))
}

// Its verdict, and whether it slips, agree with its own figures.
internal spec fn JointReport.is_consistent(self, friction: F64) -> Bool {
  match @pressure {
    none => @verdict == :not_pressed and not @pressing > 0.0
    some(pressure) => @pressing > 0.0
      and pressure.slips == (@shear > friction * @pressing)
      and (@verdict == :outside or @verdict == if pressure.least < 0.0 { :opens } else { :closed })
  }
}

pub fn judge(section: Section, force: Vector, moment: Vector, friction: F64) -> JointReport {
  claim result.is_consistent(friction)

  (pressing, shear) = resolve(force, section.normal)
  Section { area, centroid, normal, .. } = section
  var report = JointReport {
    area,
    centroid,
    normal,
    force,
    moment,
    pressing,
    shear,
    pressure: none,
    verdict: :not_pressed,
  }

  if not pressing > 0.0 { return report }

  // About the centre of pressure, all that's left of the moment is a twist around the normal.
  offset = normal.cross(moment) / pressing
  (least, greatest) = section.pressures(pressing, offset)
  slips = shear > friction * pressing
  report.pressure = Pressure { centre: centroid + offset, least, greatest, slips }
  report.verdict = if not section.surrounds(offset) {
    :outside
  } else if least < 0.0 {
    :opens
  } else {
    :closed
  }

  report
}

internal fn JointReport.is_finite(self) -> Bool {
  [@centroid, @normal, @force, @moment].all(each => each.is_finite())
    and [@area, @pressing, @shear].all(each => each.is_finite())
    and (@pressure.map(pressure => pressure.is_finite()) else true)
}

fn Pressure.is_finite(self) -> Bool {
  @centre.is_finite() and @least.is_finite() and @greatest.is_finite()
}

// Returns a SHA-256 of everything in the report, for a checker to compare.
pub fn JointReport.fingerprint(self) -> Text {
  var hash = Fingerprint.new()
  hash.add([@centroid, @normal, @force, @moment], each => [each.x, each.y, each.z])
  hash.add([@area, @pressing, @shear, F64(Int(@verdict))], each => [each])
  if @pressure is some(Pressure { centre, least, greatest, slips }) {
    hash.add([centre.x, centre.y, centre.z, least, greatest, F64(Int(slips))], each => [each])
  }

  hash.text()
}
