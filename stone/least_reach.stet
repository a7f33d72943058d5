// Finds a line of thrust of least reach, by cutting planes.
//
// The crown's forces that press every joint and slip at none fill a convex polygon. For any one
// of them, the best moment leaves two joints with the same reach, on opposite sides. The forces
// that would let those two do better than the best line so far are on one side of a straight line.
// So each round tries the polygon's middle, and cuts away the other side. When nothing is left, no
// line is better.
import ../floats/scale { largest }
import ./stress { Vector }
import ./thrust { Bed, Thrust, ThrustLine, depthwise, line_from }

// A line has to be this much better to be looked for. It's half of the millionth that's promised,
// and the rest is for rounding. A smaller one would be worse: where the least reach is only
// approached as a joint's force vanishes, this stops the search before that force is all rounding.
const tolerance = 5e-7

// A search takes some tens of rounds. This ends one in which only rounding keeps the polygon alive.
const max_rounds = 1000

pub data Overflow {}

// The crown's force (x / unit, z / unit). A corner whose `unit` is 0 is infinitely far away, so the
// polygon needs no bound from the friction, which may be huge.
data Corner { x: F64, z: F64, unit: F64 }
Corner is vector

// A figure that's linear in the crown's force.
data Linear { per_x: F64, per_z: F64, constant: F64 }
Linear is vector

fn Linear.at(self, corner: Corner) -> F64 {
  @per_x * corner.x + @per_z * corner.z + @constant * corner.unit
}

// The part of a joint's force that's along a direction.
fn force_along(bed: Bed, direction: Vector) -> Linear {
  constant = bed.load.force().dot(direction)
  Linear { per_x: direction.x, per_z: direction.z, constant } * bed.side
}

// The crown's moment that would put the line through a joint's middle.
fn centring(bed: Bed) -> Linear {
  Linear { per_x: bed.middle.z, per_z: -bed.middle.x, constant: -bed.load.moment_about(bed.middle) }
}

// How far the crown's moment may be from that, for each unit of reach.
fn leeway(bed: Bed) -> Linear { force_along(bed, bed.normal) * bed.half_depth }

// The beds run from one level springing to the other, and the crown's is upright.
pub fn best_line(beds: [Bed], friction: F64) -> ThrustLine? fails Overflow {
  claim if succeeds and result is some(line) {
    line.crossings.size == beds.size and line.is_sound(friction) and line.is_finite()
  }

  var polygon = gripping_forces(beds, friction), best: ThrustLine? = none
  for _ in 0..max_rounds {
    invariant if best is some(found) {
      found.crossings.size == beds.size and found.is_sound(friction) and found.is_finite()
    }

    middle = middle_of(polygon) else break
    crown = gripping_near(middle, beds, friction) else break
    (moment, high, low) = best_moment(beds, crown)
    line = line_from(beds, Thrust { ..crown, moment })
    if not line.is_finite() { fail Overflow {} }
    reach = min(line.reach, best?.reach else line.reach)
    if line.reach == reach { best = line }

    // A line within the stone changes the verdict, so it's looked for however little better it is.
    goal = if reach > 1.0 { max(reach - tolerance * reach, 1.0) } else { reach - tolerance }
    if goal < 0.0 { break }
    rest = cut(polygon, (leeway(high) + leeway(low)) * goal - (centring(high) - centring(low)))
    if rest == polygon { break }
    polygon = rest
  }

  best
}

fn gripping_forces(beds: [Bed], friction: F64) -> List<Corner> fails Overflow {
  (least_z, most_z) = (-beds[0].load.z, -beds[beds.size - 1].load.z)
  if most_z <= least_z { return [] }

  // These press both springings and the crown.
  most = largest(beds.flat_map(bed => [bed.load.x, bed.load.z]))
  var polygon: List<Corner> = [
    Corner { x: 0.0, z: least_z, unit: 1.0 },
    Corner { x: most, z: 0.0, unit: 0.0 },
    Corner { x: 0.0, z: most_z, unit: 1.0 },
  ]

  // This keeps rounding from cutting away a polygon that has no width.
  slack = Linear { per_x: 0.0, per_z: 0.0, constant: 4.0 * F64.epsilon() * most }

  // Dividing by this keeps a huge friction from overflowing.
  scale = max(friction, 1.0)
  for bed in beds {
    pressing = force_along(bed, bed.normal)
    grip = pressing * (friction / scale) + slack
    shear = force_along(bed, depthwise(bed.normal)) / scale
    for margin in [pressing, grip - shear, grip + shear] { polygon = cut(polygon, margin) }
  }

  polygon
}

// Keeps the part of a convex polygon where the margin isn't negative.
fn cut(polygon: [Corner], margin: Linear) -> List<Corner> fails Overflow {
  var kept = List<Corner>()
  for index, from in polygon {
    to = polygon[(index + 1) % polygon.size]
    (here, there) = (margin.at(from), margin.at(to))
    if not (here - there).is_finite() { fail Overflow {} }
    if here >= 0.0 { kept.push(from) }
    if here < 0.0 < there or there < 0.0 < here {
      kept.push(from * (there / (there - here)) + to * (here / (here - there)))
    }
  }

  kept
}

// Returns a force with no moment, or none if the polygon has no finite force left.
fn middle_of(polygon: [Corner]) -> Thrust? fails Overflow {
  var sum = Corner { x: 0.0, z: 0.0, unit: 0.0 }
  for corner in polygon { sum += corner }
  if sum.unit == 0.0 { return none }
  crown = Thrust { x: sum.x / sum.unit, z: sum.z / sum.unit, moment: 0.0 }
  if not crown.force().is_finite() { fail Overflow {} }
  crown
}

// The polygon's middle only fails to grip if the polygon has no width, and then a force has to be
// exact. The crown is square to the springings, so that happens at a friction of 1, when an
// unloaded half needs a thrust at 45 degrees. It also happens at 0, when none of the three may be
// sheared.
fn gripping_near(middle: Thrust, beds: [Bed], friction: F64) -> Thrust? {
  claim if result is some(found) {
    every bed in beds { bed.crossing(found).grips(friction) }
  }

  unsheared = Thrust { x: -beds[0].load.x, z: 0.0, moment: 0.0 }
  trials = [middle, Thrust { ..middle, z: middle.x }, Thrust { ..middle, z: -middle.x }, unsheared]
  trials.first_where(crown => beds.all(bed => bed.crossing(crown).grips(friction)))
}

// Returns the moment that gives a force its least reach, and the two joints that have that reach:
// one would like a higher moment, and the other a lower. Each pass takes the two that disagree most
// at the reach so far, and raises it until they agree, which is Dinkelbach's method.
fn best_moment(beds: [Bed], crown: Thrust) -> (F64, Bed, Bed) {
  centres = beds.map(bed => -(crown + bed.load).moment_about(bed.middle))
  leeways = beds.map(bed => bed.crossing(crown).pressing * bed.half_depth)
  var reach = 0.0
  loop {
    var high = 0, low = 0
    for at, centre in centres {
      if centre - reach * leeways[at] > centres[high] - reach * leeways[high] { high = at }
      if centre + reach * leeways[at] < centres[low] + reach * leeways[low] { low = at }
    }

    needed = (centres[high] - centres[low]) / (leeways[high] + leeways[low])
    if not needed > reach {
      return (centres[high] - reach * leeways[high], beds[high], beds[low])
    }

    reach = needed
  }
}
