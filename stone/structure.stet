// The calls that a mason makes on a structure, with what each one promises and the order in which
// it checks its input. The work is done in the modules that they call.
import ../sparse/factor { factor_by }
import ../vault { Factor, Matrix }
import ./barrel { BadBarrel, Barrel, Fineness }
import ./bearing { JointReport }
import ./joint { Joint }
import ./joint_forces { BadJoint, report_on }
import ./loads { Load, LoadAlongNave, makes_sense }
import ./mesh { Axis, Freedom, Mesh }
import ./mesh_checks { are_middles_unshared, has_point, is_whole }
import ./model { Model, prepare }
import ./problem { Problem }
import ./pushing { PushLimits, greatest_push, push_at }
import ./response { Response, are_finite, response_to }
import ./standing { line_for }
import ./stress { Stone, Vector }
import ./thrust { ThrustReport }

// A mesh whose stiffness has been factored, so that each further load is quick.
pub type Structure { model: Model, pub readonly factor: Factor }

pub fn Structure.new(take mesh: Mesh, stone: Stone) -> Structure fails Problem uses nothing {
  claim if succeeds { is_whole(mesh) and identical(result.mesh(), mesh) }
  claim if succeeds { are_middles_unshared(mesh) }
  claim (fails :impossible_stone) == not stone.is_possible()
  claim if fails :no_such_point(point) { not has_point(mesh, point) }

  // A movement that the supports prevent is never blamed.
  claim if fails :unstable(at) { has_point(mesh, at.point) and not mesh.held.has(at) }

  (model, tree) = take prepare(mesh, stone)
  factor = factor_by(tree, model.stiffness) catch e {
    point = model.plays.partition_point(play => play.first <= e.unknown) - 1
    play = model.plays[point]
    free_axes = play.axes[..play.count]
    fail :unstable(Freedom { point, axis: Axis.all[free_axes[e.unknown - play.first]] })
  }

  Structure { model, factor }
}

pub fn Structure.mesh(self) -> read Mesh { @model.mesh }

// The matrix that was factored. Its unknowns are the freedoms that aren't held, by point and axis.
pub fn Structure.stiffness(self) -> read Matrix { @model.stiffness }

// Finds how the structure responds to some loads that act together. loads.stet says which are
// refused, and in what order.
pub fn Structure.respond(self, loads: [Load]) -> Response fails Problem uses nothing {
  spec count = @mesh().points.size

  claim if succeeds {
    every load in loads { makes_sense(load, @mesh()) }
  }

  claim if fails :no_such_point(point) { not has_point(@mesh(), point) }
  claim if fails problem {
    problem is :no_such_point(_) | :not_finite | :underflow | :lost_load(_)
  }

  claim if succeeds {
    result.displacements.size == count
      and result.stresses.size == count
      and result.reactions.size == count
  }

  claim if succeeds {
    are_finite(result.displacements) and are_finite(result.reactions)
  }

  claim if succeeds {
    every stress in result.stresses { stress.is_in_range() }
  }

  claim if succeeds { result.relative_residual.is_finite() }

  response_to(@model.loading(loads), @model, @factor)
}

pub data BadFriction { friction: F64 }

BadFriction is Shown {
  fn text(self) -> Text { "a friction of {@friction} is negative or isn't finite" }
}

fn check_friction(friction: F64) fails BadFriction {
  if not 0.0 <= friction < F64.infinity() { fail BadFriction { friction } }
}

// Reports what each joint carries, under some loads that act together. It solves once for all of
// the joints, so ask for them in one call. It refuses a bad friction, then what `respond` does, and
// then the first joint that's bad or whose figures overflow or underflow.
pub fn Structure.joint_reports(
  self,
  joints: [Joint],
  loads: [Load],
  friction: F64,
) -> List<JointReport> fails Problem | BadFriction | BadJoint uses nothing {
  claim (fails BadFriction) == (friction < 0.0 or not friction.is_finite())
  claim if succeeds {
    every load in loads { makes_sense(load, @mesh()) }
  }

  claim if succeeds { result.size == joints.size }
  claim if succeeds {
    every named in joints { named.is_in(@mesh()) }
  }

  claim if succeeds {
    every report in result { report.is_consistent(friction) and report.is_finite() }
  }

  check_friction(friction)
  loading = @model.loading(loads)
  response = response_to(loading, @model, @factor)
  var reports = List<JointReport>()
  for index, named in joints {
    reports.push(report_on(@model, named, index, loading, response.displacements, friction))
  }

  reports
}

// Finds a line of thrust of least reach, and so whether the barrel stands. The structure has to
// have been made from `nave.mesh(fineness)`. It refuses a bad friction, then what `respond` does,
// then a load along the nave, and then a bad barrel or one that isn't the structure's.
pub fn Structure.thrust_report(
  self,
  nave: Barrel,
  loads: [Load],
  friction: F64,
  fineness: Fineness = Fineness {},
) -> ThrustReport fails Problem | BadFriction | BadBarrel | LoadAlongNave uses nothing {
  claim (fails BadFriction) == (friction < 0.0 or not friction.is_finite())
  claim if succeeds {
    every load in loads { makes_sense(load, @mesh()) }
  }

  claim if succeeds {
    every load in loads {
      if load is :push(vector) | :force(_, vector) { vector.y == 0.0 }
    }
  }

  claim if succeeds and result.line is some(line) { line.is_sound(friction) and line.is_finite() }

  // A vault is never said to stand without a line that holds at every one of its joints.
  claim if succeeds and result.stands() {
    result.line is some(line)
      and line.crossings.size == 2 * fineness.up + 1
      and every crossing in line.crossings {
        crossing.pressing > 0.0
          and crossing.reach <= 1.0
          and crossing.shear <= friction * crossing.pressing
      }
  }

  check_friction(friction)
  loading = @model.loading(loads)

  // The line doesn't depend on the response, but the same loads have to be refused.
  _ = response_to(loading, @model, @factor)
  loading.check_across_nave()

  courses = nave.courses(fineness)
  if courses.mesh != @mesh() {
    fail BadBarrel { reason: "the structure's mesh isn't this barrel's, at this fineness" }
  }

  line_for(@model, courses, loading, friction)
}

// Finds how hard the barrel can be pushed each way across the nave, on top of the loads. It returns
// none if the barrel doesn't stand under those alone. It refuses what `thrust_report` does, with
// the same failure. Each push that it tries counts as a last load, so it has refusals of its own:
// - `lost_load`, if that push or another load would then be lost beside those that cancel;
// - `not_finite` or `underflow`, if the line under that push overflows or underflows.
pub fn Structure.push_limits(
  self,
  nave: Barrel,
  loads: [Load],
  friction: F64,
  fineness: Fineness = Fineness {},
) -> PushLimits? fails Problem | BadFriction | BadBarrel | LoadAlongNave uses nothing {
  claim (fails BadFriction) == (friction < 0.0 or not friction.is_finite())

  // Nothing that a line of thrust refuses gets an answer, and no barrel that falls gets figures.
  claim if succeeds {
    Structure.thrust_report(self, nave, loads, friction, fineness) returned _
  }

  claim if succeeds {
    (result is not none) == @thrust_report(nave, loads, friction, fineness).stands()
  }

  claim if succeeds and result is some(limits) {
    0.0 <= limits.right <= 1.0 and 0.0 <= limits.left <= 1.0
  }

  claim if succeeds and result is some(limits) {
    every (way, limit) in [(1.0, limits.right), (-1.0, limits.left)] {
      limit == F64(greatest_push(@model, nave.courses(fineness), loads, friction, way)) / 1000.0
    }
  }

  // A checker who adds a limit's push is never told that the barrel falls, nor that it stands under
  // a thousandth more.
  claim if succeeds and result is not none and loads.size < Size.max_items() {
    every way in [1.0, -1.0] {
      step = greatest_push(@model, nave.courses(fineness), loads, friction, way)
      every tried in [step, step + 1] {
        pushed = loads + [Load.push(Vector { x: way * (F64(tried) / 1000.0), y: 0.0, z: 0.0 })]
        if 0 < tried <= 1000 and @thrust_report(nave, pushed, friction, fineness) returns report {
          report.stands() == (tried == step)
        }
      }
    }
  }

  if not @thrust_report(nave, loads, friction, fineness).stands() { return none }

  courses = nave.courses(fineness)
  PushLimits {
    right: push_at(greatest_push(@model, courses, loads, friction, 1.0)),
    left: push_at(greatest_push(@model, courses, loads, friction, -1.0)),
  }
}
