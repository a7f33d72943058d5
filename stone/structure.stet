// Turns a mesh into a stiffness matrix, and the solutions of that into stresses and reactions.
part pushing, reports

import parallel
import ../floats/hashing { Fingerprint }
import ../floats/scale { largest, least_product, least_scale }
import ../sparse/lists { Lists }
import ../sparse/matrix
import ../sparse/multifrontal
import ../sparse/tree { Tree }
import ../vault { Factor, Matrix }
import ./assembly { Numbering, Play, Support, Use }
import ./barrel { BadBarrel, Barrel, Courses, Fineness }
import ./bearing { JointReport }
import ./brick { Brick, Gradients, Stresses, lane_count }
import ./joint { Joint, JointFlaw }
import ./least_reach
import ./loads { Load, LoadAlongNave, Loading, makes_sense }
import ./mesh { Axis, Freedom, Mesh, gather }
import ./mesh_checks { are_middles_unshared, has_point, is_whole }
import ./problem { Problem }
import ./section { Section }
import ./stress { Stone, Stress, Vector }
import ./thrust { Bed, Thrust, ThrustReport, depthwise }
import ./weight { Weight }

// Each list has an item for each point of the mesh.
pub data Response {
  displacements: List<Vector>,
  stresses: List<Stress>,   // the mean over the bricks that share the point
  reactions: List<Vector>,  // the force of the supports on the stone
  relative_residual: F64,
}

// Returns a SHA-256 of the displacements, stresses and reactions, for a checker to compare.
pub fn Response.fingerprint(self) -> Text {
  var hash = Fingerprint.new()
  hash.add(@displacements, each => [each.x, each.y, each.z])
  hash.add(@stresses, stress => stress.components())
  hash.add(@reactions, each => [each.x, each.y, each.z])
  hash.text()
}

// A mesh whose stiffness has been factored, so that each further load is quick.
pub type Structure { model: Model, pub readonly factor: Factor }

type Model {
  mesh: Mesh,
  bricks: List<Brick>,
  stone: Stone,
  uses: Lists<Use>,
  weight: Weight,
  plays: List<Play>,
  stiffness: Matrix,
  supports: List<Support>,
}
  claim @plays.size == @mesh.points.size and @weight.masses.size == @mesh.points.size

spec fn is_free(mesh: Mesh, point: Int, axis: Int) -> Bool {
  every freedom in mesh.held { freedom.point != point or Int(freedom.axis) != axis }
}

pub fn Structure.new(take mesh: Mesh, stone: Stone) -> Structure fails Problem uses nothing {
  claim if succeeds { is_whole(mesh) and identical(result.mesh(), mesh) }
  claim if succeeds { are_middles_unshared(mesh) }
  claim (fails :impossible_stone) == not stone.is_possible()
  claim if fails :no_such_point(point) { not has_point(mesh, point) }

  // A movement that the supports prevent is never blamed.
  claim if fails :unstable(at) { has_point(mesh, at.point) and not mesh.held.has(at) }

  (model, tree) = take prepare(mesh, stone)
  factor = multifrontal.factor_by(tree, model.stiffness) catch e {
    point = model.plays.partition_point(play => play.first <= e.unknown) - 1
    play = model.plays[point]
    free_axes = play.axes[..play.count]
    fail :unstable(Freedom { point, axis: Axis.all[free_axes[e.unknown - play.first]] })
  }

  Structure { model, factor }
}

pub fn Structure.mesh(self) -> read Mesh { @model.mesh }

// The matrix that was factored. Its unknowns are the freedoms that aren't held, by point and axis.
pub fn Structure.stiffness(self) -> read Matrix { @model.stiffness }

// Returns the model, and the tree to factor its stiffness by.
fn prepare(take mesh: Mesh, stone: Stone) -> (Model, Tree) fails Problem {
  claim if succeeds { is_whole(mesh) and identical(result.0.mesh, mesh) }
  claim if succeeds { are_middles_unshared(mesh) }
  claim if succeeds {
    every point, play in result.0.plays {
      every offset in 0..play.count { is_free(mesh, point, play.axes[offset]) }
    }
  }

  claim (fails :impossible_stone) == not stone.is_possible()
  claim if fails :no_such_point(point) { not has_point(mesh, point) }
  claim never fails :unstable(_)

  if not stone.is_possible() { fail :impossible_stone }
  mesh_checks.check_bricks(mesh)
  bricks = parallel.filled_by(mesh.bricks.size, index => {
    Brick.of(gather(mesh.points, mesh.bricks[index])) else fail Problem.distorted_brick(index)
  })

  mesh_checks.check_overlaps(mesh)

  // A point that's in no brick hasn't been looked at yet.
  if mesh.points.any(point => not point.is_finite()) { fail :not_finite }
  numbering = Numbering(mesh, mesh_checks.held_freedoms(mesh))
  pattern = numbering.pattern(mesh)

  // Ordering only needs the pattern, and leaves cores idle at its start and its end.
  (tree, (values, supports, weight)) = take parallel.both_complete(
    () => multifrontal.tree_for(pattern),
    () => (
      numbering.stiffness(mesh, bricks, stone, pattern),
      numbering.supports(mesh, bricks, stone),
      Weight(mesh, bricks, stone),
    ),
  )

  stiffness = matrix.of(pattern, take values else fail :not_finite)
  has_weight = stone.density > 0.0 and not bricks.is_empty()
  if has_weight and largest(weight.masses) < least_product(stone.density) { fail :underflow }
  (
    Model {
      mesh,
      bricks,
      stone,
      uses: numbering.uses,
      weight,
      plays: numbering.plays,
      stiffness,
      supports,
    },
    tree,
  )
}

spec fn are_finite(vectors: [Vector]) -> Bool {
  every each in vectors {
    each.x.is_finite() and each.y.is_finite() and each.z.is_finite()
  }
}

// Finds how the structure responds to some loads that act together.
pub fn Structure.respond(self, loads: [Load]) -> Response fails Problem uses nothing {
  spec count = @mesh().points.size

  claim if succeeds {
    every load in loads { makes_sense(load, @mesh()) }
  }

  claim if fails :no_such_point(point) { not has_point(@mesh(), point) }
  claim if fails problem {
    problem is :no_such_point(_) | :not_finite | :underflow | :lost_load(_)
  }

  claim if succeeds {
    result.displacements.size == count
      and result.stresses.size == count
      and result.reactions.size == count
  }

  claim if succeeds {
    are_finite(result.displacements) and are_finite(result.reactions)
  }

  claim if succeeds {
    every stress in result.stresses { stress.is_in_range() }
  }

  claim if succeeds { result.relative_residual.is_finite() }

  @response_to(@model.loading(loads))
}

fn Model.loading(self, loads: [Load]) -> Loading fails Problem { Loading(loads, @mesh, @weight) }

fn Structure.response_to(self, loading: Loading) -> Response fails Problem {
  forces = loading.on_points()
  var on_unknowns = List.filled(@factor.size(), 0.0)
  for point, play in @model.plays {
    for offset, axis in play.axes[..play.count] {
      on_unknowns[play.first + offset] = forces[point].component(axis)
    }
  }

  solution = @factor.solve(on_unknowns) catch e {
    match e {
      :wrong_count(_) => panic("there's a force for each unknown")
      :not_finite(_) | :overflow(_) => fail :not_finite
      :underflow => fail :underflow
    }
  }

  displacements = @model.plays.map(play => play.spread(solution[play.first..], Vector.zero()))
  stresses = @model.stresses(displacements)
  least_stress = least_product(@model.stone.youngs_modulus)
  if stresses.all(stress => largest(stress.components()) < least_stress)
      and largest(solution) > 0.0 {
    fail :underflow
  }

  reactions = @model.reactions(forces, solution)
  relative_residual =
    @model.stiffness.relative_residual(solution, on_unknowns) else fail :not_finite
  Response { displacements, stresses, reactions, relative_residual }
}

fn Model.reactions(self, forces: [Vector], solution: [F64]) -> List<Vector> fails Problem {
  claim if succeeds { result.size == forces.size and are_finite(result) }
  claim if fails { fails :not_finite }

  at_supports = parallel.map(@supports, support => {
    var sum = Vector.zero() - forces[support.point]
    for at, unknown in support.unknowns { sum += support.anchors[at] * solution[unknown] }
    @plays[support.point].spread([0.0; 3], sum)
  })

  var reactions = List.filled(forces.size, Vector.zero())
  for index, reaction in at_supports {
    if not reaction.is_finite() { fail :not_finite }
    reactions[@supports[index].point] = reaction
  }

  reactions
}

fn Model.stresses(self, displacements: [Vector]) -> List<Stress> fails Problem {
  claim if succeeds { result.size == displacements.size }
  claim if succeeds {
    every stress in result { stress.is_in_range() }
  }

  claim if fails { fails :not_finite }

  in_bricks = parallel.filled_by(@mesh.bricks.size.ceil_div(lane_count), batch => {
    Stresses(@mesh.bricks.chunk_up_to(batch, lane_count), @mesh.points, displacements, @stone)
  })

  var means = List.filled(displacements.size, Stress.zero())
  means.parallel_each((point, edit mean) => {
    uses = @uses.at(point)
    for use in uses {
      mean += in_bricks[use.brick() / lane_count].at(use.brick() % lane_count, use.at())
        / F64(uses.size)
    }
  })

  if means.any(mean => not mean.is_in_range()) { fail :not_finite }
  means
}
