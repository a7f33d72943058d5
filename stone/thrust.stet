// A line of thrust through a barrel's cross-section, by statics alone. The thrust at any one joint
// fixes the rest, and the crown's is used, so that both halves round alike.
import ../floats/hashing { Fingerprint }
import ./bearing { resolve }
import ./stress { Vector }

// A force in the cross-section, and its moment about the y axis.
pub data Thrust { x: F64, z: F64, moment: F64 }
pub Thrust is vector

pub fn Thrust.zero() -> Thrust { Thrust { x: 0.0, z: 0.0, moment: 0.0 } }

pub fn Thrust.of(force: Vector, place: Vector) -> Thrust {
  Thrust { x: force.x, z: force.z, moment: place.z * force.x - place.x * force.z }
}

pub fn Thrust.force(self) -> Vector { Vector { x: @x, y: 0.0, z: @z } }

pub fn Thrust.moment_about(self, place: Vector) -> F64 { @moment - (place.z * @x - place.x * @z) }

// A bed joint in cross-section.
pub data Bed {
  normal: Vector,  // into the piece
  middle: Vector,  // of its depth
  half_depth: F64,
  side: F64,     // 1 if the piece is on its right, and otherwise -1
  load: Thrust,  // between the crown and it, and negated if it's left of the crown
}

// The unit vector that runs through a bed joint's depth.
pub fn depthwise(normal: Vector) -> Vector { Vector { x: -normal.z, y: 0.0, z: normal.x } }

// Where a line of thrust crosses a bed joint, and what it gives that joint's piece.
pub data Crossing {
  force: Vector,
  pressing: F64,
  shear: F64,
  centre: Vector,  // of pressure
  reach: F64,      // the centre's distance from the middle of the depth, over half the depth
}

// `crown` is what the crown's piece receives. The centre and the reach mean nothing unless the
// joint is pressed.
pub fn Bed.crossing(self, crown: Thrust) -> Crossing {
  received = (crown + @load) * @side
  (pressing, shear) = resolve(received.force(), @normal)
  distance = received.moment_about(@middle) / pressing
  Crossing {
    force: received.force(),
    pressing,
    shear,
    centre: @middle + depthwise(@normal) * distance,
    reach: distance.abs() / @half_depth,
  }
}

// Whether it presses the joint, and doesn't slip.
internal fn Crossing.grips(self, friction: F64) -> Bool {
  @pressing > 0.0 and @shear <= friction * @pressing
}

// It has a crossing for each bed joint, from left to right, and its reach is the greatest of
// theirs.
pub data ThrustLine { reach: F64, crossings: List<Crossing> }

// It presses every joint and slips at none, and it goes no farther than its reach at any.
internal spec fn ThrustLine.is_sound(self, friction: F64) -> Bool {
  every crossing in @crossings {
    crossing.pressing > 0.0
      and crossing.shear <= friction * crossing.pressing
      and crossing.reach <= @reach
  }
}

pub fn line_from(beds: [Bed], crown: Thrust) -> ThrustLine {
  claim result.crossings.size == beds.size
  claim every at, bed in beds { identical(result.crossings[at], bed.crossing(crown)) }
  claim if result.reach.is_finite() {
    every crossing in result.crossings { crossing.reach <= result.reach }
  }

  crossings = beds.map(bed => bed.crossing(crown))
  reach = crossings.map(crossing => crossing.reach).max() else panic("a barrel has joints")
  ThrustLine { reach, crossings }
}

internal fn ThrustLine.is_finite(self) -> Bool {
  @reach.is_finite() and @crossings.all(crossing => crossing.is_finite())
}

fn Crossing.is_finite(self) -> Bool {
  @force.is_finite() and @centre.is_finite() and @pressing.is_finite() and @shear.is_finite()
}

// `line` is one of least reach, among those that press every joint and slip at none.
pub data ThrustReport { line: ThrustLine? }

pub fn ThrustReport.stands(self) -> Bool { @line is some(line) and line.reach <= 1.0 }

// Returns a SHA-256 of everything in the report, for a checker to compare.
pub fn ThrustReport.fingerprint(self) -> Text {
  var hash = Fingerprint.new()
  if @line is some(line) {
    hash.add([line.reach], reach => [reach])
    hash.add(line.crossings, (Crossing { force, pressing, shear, centre, reach }) => {
      [force.x, force.y, force.z, pressing, shear, centre.x, centre.y, centre.z, reach]
    })
  }

  hash.text()
}
