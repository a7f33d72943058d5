// Turns a mesh into a stiffness matrix, and the solutions of that into stresses and reactions.
part pushing, reports

import ../floats/scale { largest, least_scale }
import ../sparse/multifrontal
import ../vault { Factor, Matrix }
import ./barrel { BadBarrel, Barrel, Courses, Fineness }
import ./bearing { JointReport }
import ./brick { Gradients }
import ./joint { Joint, JointFlaw }
import ./least_reach
import ./loads { Load, LoadAlongNave, Loading, makes_sense }
import ./mesh { Axis, Freedom, Mesh, gather }
import ./mesh_checks { are_middles_unshared, has_point, is_whole }
import ./model { Model, prepare }
import ./problem { Problem }
import ./response { Response, are_finite, response_to }
import ./section { Section }
import ./stress { Stone, Vector }
import ./thrust { Bed, Thrust, ThrustReport, depthwise }

// A mesh whose stiffness has been factored, so that each further load is quick.
pub type Structure { model: Model, pub readonly factor: Factor }

pub fn Structure.new(take mesh: Mesh, stone: Stone) -> Structure fails Problem uses nothing {
  claim if succeeds { is_whole(mesh) and identical(result.mesh(), mesh) }
  claim if succeeds { are_middles_unshared(mesh) }
  claim (fails :impossible_stone) == not stone.is_possible()
  claim if fails :no_such_point(point) { not has_point(mesh, point) }

  // A movement that the supports prevent is never blamed.
  claim if fails :unstable(at) { has_point(mesh, at.point) and not mesh.held.has(at) }

  (model, tree) = take prepare(mesh, stone)
  factor = multifrontal.factor_by(tree, model.stiffness) catch e {
    point = model.plays.partition_point(play => play.first <= e.unknown) - 1
    play = model.plays[point]
    free_axes = play.axes[..play.count]
    fail :unstable(Freedom { point, axis: Axis.all[free_axes[e.unknown - play.first]] })
  }

  Structure { model, factor }
}

pub fn Structure.mesh(self) -> read Mesh { @model.mesh }

// The matrix that was factored. Its unknowns are the freedoms that aren't held, by point and axis.
pub fn Structure.stiffness(self) -> read Matrix { @model.stiffness }

// Finds how the structure responds to some loads that act together.
pub fn Structure.respond(self, loads: [Load]) -> Response fails Problem uses nothing {
  spec count = @mesh().points.size

  claim if succeeds {
    every load in loads { makes_sense(load, @mesh()) }
  }

  claim if fails :no_such_point(point) { not has_point(@mesh(), point) }
  claim if fails problem {
    problem is :no_such_point(_) | :not_finite | :underflow | :lost_load(_)
  }

  claim if succeeds {
    result.displacements.size == count
      and result.stresses.size == count
      and result.reactions.size == count
  }

  claim if succeeds {
    are_finite(result.displacements) and are_finite(result.reactions)
  }

  claim if succeeds {
    every stress in result.stresses { stress.is_in_range() }
  }

  claim if succeeds { result.relative_residual.is_finite() }

  response_to(@model.loading(loads), @model, @factor)
}
