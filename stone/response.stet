// Solves for a loading, and turns the solution into displacements, stresses and reactions.
import parallel
import ../floats/hashing { Fingerprint }
import ../floats/scale { largest, least_product }
import ../vault { Factor }
import ./brick { Stresses, lane_count }
import ./loads { Loading }
import ./model { Model }
import ./problem { Problem }
import ./stress { Stress, Vector }

// Each list has an item for each point of the mesh.
pub data Response {
  displacements: List<Vector>,
  stresses: List<Stress>,   // the mean over the bricks that share the point
  reactions: List<Vector>,  // the force of the supports on the stone
  relative_residual: F64,
}

// Returns a SHA-256 of the displacements, stresses and reactions, for a checker to compare.
pub fn Response.fingerprint(self) -> Text {
  var hash = Fingerprint.new()
  hash.add(@displacements, each => [each.x, each.y, each.z])
  hash.add(@stresses, stress => stress.components())
  hash.add(@reactions, each => [each.x, each.y, each.z])
  hash.text()
}

pub spec fn are_finite(vectors: [Vector]) -> Bool {
  every each in vectors {
    each.x.is_finite() and each.y.is_finite() and each.z.is_finite()
  }
}

// `factor` is that of the model's stiffness.
pub fn response_to(loading: Loading, model: Model, factor: Factor) -> Response fails Problem {
  spec count = loading.weight.masses.size

  require loading.weight.masses.size == model.plays.size
  claim if fails problem { problem is :not_finite | :underflow }
  claim if succeeds {
    result.displacements.size == count
      and result.stresses.size == count
      and result.reactions.size == count
  }

  claim if succeeds {
    are_finite(result.displacements) and are_finite(result.reactions)
  }

  claim if succeeds {
    every stress in result.stresses { stress.is_in_range() }
  }

  claim if succeeds { result.relative_residual.is_finite() }

  forces = loading.on_points()
  var on_unknowns = List.filled(factor.size(), 0.0)
  for point, play in model.plays {
    for offset, axis in play.axes[..play.count] {
      on_unknowns[play.first + offset] = forces[point].component(axis)
    }
  }

  solution = factor.solve(on_unknowns) catch e {
    match e {
      :wrong_count(_) => panic("there's a force for each unknown")
      :not_finite(_) | :overflow(_) => fail :not_finite
      :underflow => fail :underflow
    }
  }

  displacements = model.plays.map(play => play.spread(solution[play.first..], Vector.zero()))
  stresses = stresses_of(model, displacements)
  least_stress = least_product(model.stone.youngs_modulus)
  if stresses.all(stress => largest(stress.components()) < least_stress)
      and largest(solution) > 0.0 {
    fail :underflow
  }

  reactions = reactions_of(model, forces, solution)
  relative_residual = model.stiffness.relative_residual(solution, on_unknowns) else fail :not_finite
  Response { displacements, stresses, reactions, relative_residual }
}

fn reactions_of(model: Model, forces: [Vector], solution: [F64]) -> List<Vector> fails Problem {
  claim if succeeds { result.size == forces.size and are_finite(result) }
  claim if fails { fails :not_finite }

  at_supports = parallel.map(model.supports, support => {
    var sum = Vector.zero() - forces[support.point]
    for at, unknown in support.unknowns { sum += support.anchors[at] * solution[unknown] }
    model.plays[support.point].spread([0.0; 3], sum)
  })

  var reactions = List.filled(forces.size, Vector.zero())
  for index, reaction in at_supports {
    if not reaction.is_finite() { fail :not_finite }
    reactions[model.supports[index].point] = reaction
  }

  reactions
}

fn stresses_of(model: Model, displacements: [Vector]) -> List<Stress> fails Problem {
  claim if succeeds { result.size == displacements.size }
  claim if succeeds {
    every stress in result { stress.is_in_range() }
  }

  claim if fails { fails :not_finite }

  in_bricks = parallel.filled_by(model.mesh.bricks.size.ceil_div(lane_count), batch => {
    Stresses(
      model.mesh.bricks.chunk_up_to(batch, lane_count),
      model.mesh.points,
      displacements,
      model.stone,
    )
  })

  var means = List.filled(displacements.size, Stress.zero())
  means.parallel_each((point, edit mean) => {
    uses = model.uses.at(point)
    for use in uses {
      mean += in_bricks[use.brick() / lane_count].at(use.brick() % lane_count, use.at())
        / F64(uses.size)
    }
  })

  if means.any(mean => not mean.is_in_range()) { fail :not_finite }
  means
}
