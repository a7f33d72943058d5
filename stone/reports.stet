// The reports that a mason judges a structure by.
part of structure

// `index` is the joint's place in the list that was given.
pub data BadJoint { index: Int, flaw: JointFlaw }

BadJoint is Shown {
  fn text(self) -> Text { "joint {@index}: {@flaw}" }
}

pub data BadFriction { friction: F64 }

BadFriction is Shown {
  fn text(self) -> Text { "a friction of {@friction} is negative or isn't finite" }
}

fn check_friction(friction: F64) fails BadFriction {
  if not 0.0 <= friction < F64.infinity() { fail BadFriction { friction } }
}

// Reports what each joint carries, under some loads that act together. It solves once for all of
// the joints, so ask for them in one call.
pub fn Structure.joint_reports(
  self,
  joints: [Joint],
  loads: [Load],
  friction: F64,
) -> List<JointReport> fails Problem | BadFriction | BadJoint uses nothing {
  check_friction(friction)
  response = @respond(loads)
  var reports = List<JointReport>()
  for index, named in joints {
    ordered = named.in_order()
    shape = @model.section(ordered, index)
    forces = @model.received(ordered, loads, response.displacements)
    (force, moment) = resultant(forces, @mesh().points, shape)
    report = bearing.judge(shape, force, moment, friction)
    if not report.is_finite() { fail Problem.not_finite }
    reports.push(report)
  }

  reports
}

fn Model.section(self, named: Joint, index: Int) -> Section fails BadJoint {
  Section(named.faces(@mesh), @mesh.points) catch flaw { fail BadJoint { index, flaw } }
}

// Returns the force that the piece receives at each of the joint's points. That's what its bricks
// need there to keep their shapes, less their own weight and push. A brick counts even if it only
// touches the joint with an edge or a corner.
fn Model.received(self, named: Joint, loads: [Load], displacements: [Vector]) -> Map<Int, Vector> {
  var forces = Map.of(named.points, point => (point, Vector.zero()))
  fraction = fraction_of_weight(loads)
  for index in named.piece {
    points = @mesh.bricks[index]
    if not points.any(point => forces.has(point)) { continue }
    solid = @brick(index)
    needed = Gradients(solid).forces(@stone, gather(displacements, points))
    for at, weight in @weights(solid) {
      if edit forces.get(points[at]) is some(force) { force += needed[at] - fraction * weight }
    }
  }

  forces
}

fn Model.brick(self, index: Int) -> Brick {
  Brick.of(gather(@mesh.points, @mesh.bricks[index])) else panic("a model's bricks are sound")
}

// The share of a brick's weight at each of its points.
fn Model.weights(self, solid: Brick) -> List<F64> {
  solid.volumes().map(volume => @stone.density * volume * gravity)
}

// The force on all the stone, as a fraction of its weight.
fn fraction_of_weight(loads: [Load]) -> Vector {
  var total = Vector.zero()
  for load in loads {
    match load {
      :own_weight => total.z -= 1.0
      :push(fraction) => total += fraction
      :force(_, _) => {}
    }
  }

  total
}

// Returns the sum of the forces at a joint's points, and their moment about its centroid.
fn resultant(forces: Map<Int, Vector>, places: [Vector], shape: Section) -> (Vector, Vector)
    fails Problem {
  var total = Vector.zero(), moment = Vector.zero(), most = 0.0
  for point, force in forces {
    total += force
    moment += (places[point] - shape.centroid).cross(force)
    most = largest([most, force.x, force.y, force.z])
  }

  scales = [most, most * shape.size, most / shape.area]
  if shape.area < least_scale or (most > 0.0 and scales.any(scale => scale < least_scale)) {
    fail :underflow
  }

  (total, moment)
}
