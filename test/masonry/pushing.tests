// How hard a barrel can be pushed, as a caller sees it.
import random
import ../../masonry {
  BadBarrel, BadFriction, Barrel, Fineness, Load, LoadAlongNave, Problem, PushLimits, Structure,
  Stone, limestone,
}
import ../../stone/barrels {
  coarse, downward, nave, nave_and_top, point_near, round_barrel, sideways, stout,
}
import ../../stone/blocks { xyz }

fn each_way(push: F64) -> PushLimits { PushLimits { right: push, left: push } }

fn limits_of_round(thickness: F64, loads: [Load], friction: F64 = 0.6) -> PushLimits? {
  barrel = round_barrel(thickness)
  Structure(barrel.mesh(), limestone).push_limits(barrel, loads, friction)
}

test "a thicker round barrel takes a harder push" {
  set_time_limit(120s)
  (thickness, push) = each((0.57, 0.002), (0.6, 0.023), (0.8, 0.139), (1.0, 0.236))
  expect limits_of_round(thickness, [:own_weight]) == each_way(push)
}

test "the push is on top of one that's among the loads" {
  expect limits_of_round(0.8, [:own_weight, sideways(0.05)])
    == PushLimits { right: 0.089, left: 0.189 }
}

test "slipping can set the limit, and none is above 1" {
  set_time_limit(120s)
  expect limits_of_round(1.0, [:own_weight], 0.4) == each_way(0.083)
  expect limits_of_round(4.0, [:own_weight], 5.0) == each_way(1.0)
}

test "a ribbed barrel takes less with a load on its crown" {
  set_time_limit(120s)
  (structure, top) = nave_and_top()
  expect structure.push_limits(nave, [:own_weight], 0.4) == each_way(0.103)

  for (newtons, push) in [(100_000.0, 0.08), (200_000.0, 0.036)] {
    loads = [Load.own_weight, downward(top, newtons)]
    expect structure.push_limits(nave, loads, 0.6) == each_way(push)
  }
}

test "a limit isn't rounded up to a push under which the barrel falls" {
  set_time_limit(120s)
  (structure, _) = nave_and_top()
  expect structure.thrust_report(nave, [:own_weight, sideways(0.1046)], 0.6).stands()
  expect not structure.thrust_report(nave, [:own_weight, sideways(0.105)], 0.6).stands()
  expect structure.push_limits(nave, [:own_weight], 0.6) == each_way(0.104)
}

test "a barrel stands under its own limit, though its least reach is within a millionth of 1" {
  set_time_limit(120s)
  (structure, top) = nave_and_top()
  for (newtons, limit, more) in [(47_722.0, 0.095, 0.096), (153_741.0, 0.06, 0.061)] {
    loads = [Load.own_weight, downward(top, newtons)]
    expect structure.push_limits(nave, loads, 0.6) == each_way(limit)
    for way in [1.0, -1.0] {
      expect structure.thrust_report(nave, loads + [sideways(way * limit)], 0.6).stands()
      expect not structure.thrust_report(nave, loads + [sideways(way * more)], 0.6).stands()
    }
  }
}

test "a barrel that doesn't stand gets no figures, even if a push would set it right" {
  set_time_limit(120s)
  expect limits_of_round(0.56, [:own_weight]) is none
  expect limits_of_round(1.0, [:own_weight], 0.25) is none
  expect limits_of_round(0.8, [:own_weight, sideways(0.2)]) is none
  expect limits_of_round(0.8, []) is none
}

test "what gets no line of thrust gets no limits, for the same reason" {
  set_time_limit(120s)
  barrel = round_barrel(0.8)
  structure = Structure(barrel.mesh(), limestone)
  along = Load.push(xyz(0.0, 0.1, 0.0))
  expect structure.push_limits(barrel, [:own_weight, along], 0.6) fails LoadAlongNave { index: 1 }

  missing = structure.mesh().points.size
  stray = Load.force(missing, xyz(0.0, 0.0, -1.0))
  expect structure.push_limits(barrel, [:own_weight, stray], 0.6) fails Problem.no_such_point(point)
    and point == missing

  for friction in [-0.1, F64.nan()] {
    expect structure.push_limits(barrel, [:own_weight], friction) fails BadFriction { .. }
  }

  expect structure.push_limits(round_barrel(1.0), [:own_weight], 0.6) fails BadBarrel { .. }
  expect structure.push_limits(barrel, [:own_weight], 0.6, Fineness { up: 19 }) fails BadBarrel {
    ..,
  }
}

fn limits_of_stout(loads: [Load], friction: F64, stone: Stone = limestone) -> PushLimits? {
  Structure(stout.mesh(coarse), stone).push_limits(stout, loads, friction, coarse)
}

fn on_crown(newtons: F64) -> Load {
  downward(point_near(stout.mesh(coarse), xyz(0.0, 2.8, 8.0)), newtons)
}

test "a heavy force on the crown's joint makes a symmetric barrel's limits differ" {
  light = try limits_of_stout([:own_weight, on_crown(1e4)], 0.8)
  heavy = try limits_of_stout([:own_weight, on_crown(5e6)], 0.8)
  expect light.right == light.left and heavy.right < heavy.left
}

test "a barrel that only just stands has a limit of 0, and not none" {
  limit = (try limits_of_stout([:own_weight], 0.6)).right
  limits = try limits_of_stout([:own_weight, sideways(limit)], 0.6)
  expect "{limits.right}" == "0" and limits.left > limit
}

// Both springings are just about to slip, so the answer turns on how the loads round.
test "at a tie, a limit agrees with the line of thrust" {
  fineness = Fineness { ..coarse, up: 1 }
  barrel = round_barrel(each(3.0, 3.5, 4.0, 4.5))
  structure = Structure(barrel.mesh(fineness), limestone)
  for given in [0.0, 0.2, 0.3, 0.4] {
    loads = [Load.own_weight, sideways(given)]
    tie = (1.0 - given).round_to(3)
    at_tie = structure.thrust_report(barrel, loads + [sideways(tie)], 1.0, fineness)
    limits = try structure.push_limits(barrel, loads, 1.0, fineness)
    expect limits.right == if at_tie.stands() { tie } else { (tie - 0.001).round_to(3) }
  }
}

// The loads include all but `rest` of the push that topples it, give or take a hair. So the least
// reach under a push of `rest` is anything from a ten thousandth off 1 to within rounding of it.
test "however near its edge a barrel is, its limits and its thrust reports agree" (seed: u32) {
  set_time_limit(120s)
  var rng = random.new(seed)
  (barrel, fineness) = (round_barrel(0.6 + 0.6 * rng.float()), Fineness { ..coarse, up: 2 })
  structure = Structure(barrel.mesh(fineness), limestone)
  friction = 0.5 + rng.float()
  var edge = 0.0
  for halvings in 1..=26 {
    trial = edge + 1.0.ldexp(-halvings)
    report = structure.thrust_report(barrel, [:own_weight, sideways(trial)], friction, fineness)
    if report.stands() { edge = trial }
  }

  (rest, hair) = (F64(rng.below(3)) / 1000.0, (rng.float() - 0.25).ldexp(-16 - rng.below(14)))
  loads = [Load.own_weight, sideways(edge - rest + hair)]
  limits = structure.push_limits(barrel, loads, friction, fineness) else {
    expect not structure.thrust_report(barrel, loads, friction, fineness).stands()
    return
  }

  for (limit, way) in [(limits.right, 1.0), (limits.left, -1.0)] {
    for push in [limit, min(limit + 0.001, 1.0).round_to(3)] {
      report = structure.thrust_report(barrel, loads + [sideways(way * push)], friction, fineness)
      expect report.stands() == (push == limit)
    }
  }
}

test "no push moves stone that has no weight" {
  expect limits_of_stout([on_crown(1e6)], 2.0, Stone { ..limestone, density: 0.0 }) == each_way(1.0)
}

test "the limits don't depend on how heavy the stone is" {
  stone = Stone { ..limestone, density: limestone.density.ldexp(each(-900, -60, 60, 900)) }
  expect limits_of_stout([:own_weight], 0.6, stone) == try limits_of_stout([:own_weight], 0.6)
}

test "a push that overflows is refused, and isn't taken for a fall" {
  loads = [on_crown(1e6)]
  expect limits_of_stout(loads, 2.0, Stone { ..limestone, density: 1e305 }) == each_way(0.0)
  expect limits_of_stout(loads, 2.0, Stone { ..limestone, density: 1e306 }) fails Problem.not_finite
}

fn is_any_lost(structure: Structure, loads: [Load]) -> Bool {
  _ = structure.respond(loads) catch e { return e is :lost_load(_) }
  false
}

fn compare_with_report(loads: [Load], friction: F64) {
  structure = Structure(stout.mesh(coarse), limestone)
  report = structure.thrust_report(stout, loads, friction, coarse) catch refusal {
    _ = structure.push_limits(stout, loads, friction, coarse) catch e {
      expect "{e}" == "{refusal}"
      return
    }

    panic("only the line was refused")
  }

  limits = structure.push_limits(stout, loads, friction, coarse) catch Problem.lost_load(_) {
    // Some push that it may try has to be refused as a load too.
    expect report.stands() and any step in -1000..=1000 {
      is_any_lost(structure, loads + [sideways(F64(step) / 1000.0)])
    }

    return
  }

  expect (limits is not none) == report.stands()
}

type FewForces = List<(u8, F64, F64)> where it.size <= 3

test "any forces and friction get limits just when the barrel stands, or the line's refusal" (
  forces: FewForces,
  has_weight: Bool,
  friction: F64,
) {
  set_time_limit(120s)
  var loads = forces.map(((point, x, z)) => Load.force(point, xyz(x, 0.0, z)))
  if has_weight { loads.push(:own_weight) }
  compare_with_report(loads, friction.abs())
}

test "so do forces that cancel, unless they'd swallow a push" {
  set_time_limit(120s)
  compare_with_report([:own_weight, on_crown(8e15), on_crown(-8e15)], 0.6)
}
