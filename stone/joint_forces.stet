// Finds what a piece receives at a joint, from the displacements of its bricks.
import ../floats/scale { largest, least_scale }
import ./bearing { JointReport }
import ./brick { Gradients }
import ./joint { Joint, JointFlaw }
import ./loads { Loading }
import ./mesh { gather }
import ./model { Model }
import ./problem { Problem }
import ./section { Section }
import ./stress { Vector }

// `index` is the joint's place in the list that was given.
pub data BadJoint { index: Int, flaw: JointFlaw }

BadJoint is Shown {
  fn text(self) -> Text { "joint {@index}: {@flaw}" }
}

// `displacements` are the response to the loading, and `index` is for a `BadJoint` to give.
pub fn report_on(
  model: Model,
  named: Joint,
  index: Int,
  loading: Loading,
  displacements: [Vector],
  friction: F64,
) -> JointReport fails Problem | BadJoint {
  claim if succeeds { named.is_in(model.mesh) }
  claim if succeeds { result.is_consistent(friction) and result.is_finite() }

  ordered = named.in_order()
  shape = section_of(model, ordered, index)
  forces = received(model, ordered, loading, displacements)
  (force, moment) = resultant(forces, model.mesh.points, shape)
  report = bearing.judge(shape, force, moment, friction)
  if not report.is_finite() { fail Problem.not_finite }
  report
}

pub fn section_of(model: Model, named: Joint, index: Int) -> Section fails BadJoint {
  Section(named.faces(model.mesh), model.mesh.points) catch flaw { fail BadJoint { index, flaw } }
}

// Returns the force that the piece receives at each of the joint's points. That's what its bricks
// need there to keep their shapes, less their own weight and push. A brick counts even if it only
// touches the joint with an edge or a corner.
fn received(
  model: Model,
  named: Joint,
  loading: Loading,
  displacements: [Vector],
) -> Map<Int, Vector> {
  var forces = Map.of(named.points, point => (point, Vector.zero()))
  for index in named.piece {
    points = model.mesh.bricks[index]
    if not points.any(point => forces.has(point)) { continue }
    solid = model.bricks[index]
    needed = Gradients(solid).forces(model.stone, gather(displacements, points))
    for at, own in loading.on_brick(solid) {
      if edit forces.get(points[at]) is some(force) { force += needed[at] - own }
    }
  }

  forces
}

// Returns the sum of the forces at a joint's points, and their moment about its centroid.
fn resultant(forces: Map<Int, Vector>, places: [Vector], shape: Section) -> (Vector, Vector)
    fails Problem {
  var total = Vector.zero(), moment = Vector.zero(), most = 0.0
  for point, force in forces {
    total += force
    moment += (places[point] - shape.centroid).cross(force)
    most = largest([most, force.x, force.y, force.z])
  }

  scales = [most, most * shape.size, most / shape.area]
  if shape.area < least_scale or (most > 0.0 and scales.any(scale => scale < least_scale)) {
    fail :underflow
  }

  (total, moment)
}
