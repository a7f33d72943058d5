// Loads that cancel, as a caller sees them.
import ../masonry { Barrel, Load, Problem, Response, Structure, limestone }
import ../stone/blocks { xyz }

fn carried(response: Response) -> F64 { response.reactions.sum(reaction => reaction.z) }

test "huge forces that cancel don't make a falling vault stand" {
  set_time_limit(120s)
  nave = Barrel { bay_count: 2 }
  structure = Structure(nave.mesh(), limestone)
  top = try structure.mesh().nearest_point(xyz(0.0, 5.3, 7.0))
  [lost, kept] = [1e23, 1e12].map(huge => {
    [Load.own_weight] + [huge, -500_000.0, -huge].map(z => Load.force(top, xyz(0.0, 0.0, z)))
  }) else panic("there are two")

  expect structure.respond(lost) fails Problem(_)
  expect structure.joint_reports(nave.bed_joints(), lost, 0.6) fails Problem(_)
  expect structure.thrust_report(nave, lost, 0.6) fails Problem(_)
  expect structure.push_limits(nave, lost, 0.6) fails Problem(_)

  expect carried(structure.respond(kept)).round() == 2_155_938.0
  report = structure.thrust_report(nave, kept, 0.6)
  expect not report.stands() and (try report.line).reach.round_to(3) == 1.244
  expect structure.push_limits(nave, kept, 0.6) is none
}
