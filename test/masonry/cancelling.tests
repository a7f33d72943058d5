// Loads that cancel, as a caller sees them.
import random
import ../../masonry { Fineness, Load, Problem, Response, Stone, Structure, Vector, limestone }
import ../../stone/barrels { coarse, nave, nave_and_top, point_near, stout }
import ../../stone/blocks { is_near, xyz }

fn carried(response: Response) -> F64 { response.reactions.sum(reaction => reaction.z) }

test "huge forces that cancel don't make a falling vault stand" {
  set_time_limit(120s)
  (structure, top) = nave_and_top()
  [lost, kept] = [1e23, 1e12].map(huge => {
    [Load.own_weight] + [huge, -500_000.0, -huge].map(z => Load.force(top, xyz(0.0, 0.0, z)))
  }) else panic("there are two")

  expect structure.respond(lost) fails Problem.lost_load(2)
  expect structure.joint_reports(nave.bed_joints(), lost, 0.6) fails Problem.lost_load(2)
  expect structure.thrust_report(nave, lost, 0.6) fails Problem.lost_load(2)
  expect structure.push_limits(nave, lost, 0.6) fails Problem.lost_load(2)

  expect carried(structure.respond(kept)).round() == 2_155_938.0
  report = structure.thrust_report(nave, kept, 0.6)
  expect not report.stands() and (try report.line).reach.round_to(3) == 1.244
  expect structure.push_limits(nave, kept, 0.6) is none
}

const two_up = Fineness { ..coarse, up: 2 }

fn force_near(place: Vector, newtons: Vector) -> Load {
  :force(point_near(stout.mesh(two_up), place), newtons)
}

// The whole force that the barrel gets from its supports, at its springings' joints and from its
// best line. One of the loads may be `in_wall`, and act straight on a support.
fn forces_in(structure: Structure, loads: [Load], in_wall: Vector = Vector.zero()) -> List<Vector> {
  var supported = in_wall, received = Vector.zero()
  for reaction in structure.respond(loads).reactions { supported += reaction }
  joints = structure.joint_reports(stout.bed_joints(two_up), loads, 2.0)
  for at in [0, joints.size - 1] { received += joints[at].force }
  line = structure.thrust_report(stout, loads, 2.0, two_up).line else panic("it has a line")
  [supported, received, line.crossings[0].force + line.crossings[joints.size - 1].force]
}

type Cancelling = on_one_point | in_three_parts | on_two_points | as_pushes

// Loads that come to nothing in the barrel's cross-section. Each is about `size`, on stone of that
// weight.
fn Cancelling.loads(self, size: Vector, place: Vector, weight: F64) -> List<Load> {
  match self {
    :on_one_point => [1.0, -1.0].map(part => force_near(place, size * part))
    :in_three_parts => [0.5, 0.5, -1.0].map(part => force_near(place, size * part))
    :on_two_points => [force_near(place, size), force_near(Vector { ..place, y: 9.0 }, size * -1.0)]
    :as_pushes => [1.0, -1.0].map(part => Load.push(size * (part / weight)))
  }
}

test "loads that cancel change no figure, or else they're huge and are refused" (
  how: Cancelling,
  has_weight: Bool,
  seed: u32,
) {
  set_time_limit(120s)
  var rng = random.new(seed)
  scale = 1.0.ldexp(100 * (rng.below(3) - 1))
  structure = Structure(stout.mesh(two_up), Stone { ..limestone, density: 2200.0 * scale })
  least = (1e5 + 1e5 * rng.float()) * scale
  var loads = [force_near(xyz(0.0, 0.0, 8.0), xyz(0.0, 0.0, -least))].list()
  if has_weight { loads.push(:own_weight) }
  expected = forces_in(structure, loads)

  ratio = (1.0 + rng.float()).ldexp(rng.below(80))
  size = [xyz(1.0, 0.0, 0.0), xyz(0.0, 0.0, 1.0), xyz(0.6, 0.0, -0.8)][rng.below(3)] * least * ratio
  place = xyz(16.0 * rng.float() - 8.0, 0.0, 8.0 * rng.float())
  loads.extend(how.loads(size, place, 9e6 * scale))

  // A huge force that goes into the wall is no excuse for losing the others.
  in_wall = size * F64(rng.below(2))
  loads.push(force_near(xyz(5.0, 0.0, 0.0), in_wall))
  rng.shuffle(edit loads)

  _ = structure.respond(loads) catch _ {
    expect ratio > 1e8
    expect structure.joint_reports(stout.bed_joints(two_up), loads, 2.0) fails Problem(_)
    expect structure.thrust_report(stout, loads, 2.0, two_up) fails Problem(_)
    expect structure.push_limits(stout, loads, 2.0, two_up) fails Problem(_)
    return
  }

  for at, force in forces_in(structure, loads, in_wall) {
    expect is_near(force, expected[at], 1e-3 * least)
  }
}

test "a negligible load is no reason to refuse ordinary ones that oppose each other" {
  structure = Structure(stout.mesh(two_up), limestone)
  top = xyz(0.0, 0.0, 8.0)
  ordinary = [Load.own_weight, force_near(top, xyz(1e5, 0.0, 1e5)), :push(xyz(-0.1, 0.0, 0.0))]
  slight = each(force_near(top, xyz(1e-13, 0.0, 0.0)), Load.push(xyz(0.1 + 0.2 - 0.3, 0.0, 0.0)))
  expect structure.push_limits(stout, ordinary + [slight], 0.8, two_up)
    == try structure.push_limits(stout, ordinary, 0.8, two_up)
}

test "up to a billion times the smallest load may cancel, and a push that's tried is a load" {
  structure = Structure(stout.mesh(two_up), limestone)
  [within, beyond] = [0.99e15, 1.01e15].map(huge => {
    [Load.own_weight]
      + [huge, -1e6, -huge].map(z => force_near(xyz(0.0, 0.0, 8.0), xyz(0.0, 0.0, z)))
  }) else panic("there are two")

  expect structure.respond(beyond) fails Problem.lost_load(2)
  slight = Load.push(xyz(0.1, 0.0, 0.0))
  expect structure.respond(within + [slight]) fails Problem.lost_load(4)

  // With less friction, the limits are as slight as that.
  expect structure.push_limits(stout, within, 0.5, two_up) is not none
  expect structure.push_limits(stout, within, 0.35, two_up) fails Problem.lost_load(4)
}

test "loads that cancel exactly are accepted, unless that loses another" {
  structure = Structure(stout.mesh(two_up), limestone)
  afloat = [Load.own_weight, :push(xyz(0.0, 0.0, 1.0))]
  expect carried(structure.respond(afloat + [Load.force(7, Vector.zero())])) == 0.0
  expect structure.respond([Load.force(7, xyz(0.0, 0.0, 1e-20))] + afloat) fails Problem.lost_load(
    0
  )
}
