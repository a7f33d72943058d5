// How hard a barrel can be pushed, as a caller sees it.
import ../masonry {
  BadBarrel, BadFriction, Barrel, Fineness, Load, LoadAlongNave, Problem, PushLimits, Structure,
  limestone,
}
import ../stone/blocks { xyz }

fn each_way(push: F64) -> PushLimits { PushLimits { right: push, left: push } }

fn sideways(push: F64) -> Load { :push(xyz(push, 0.0, 0.0)) }

fn round_barrel(thickness: F64) -> Barrel {
  Barrel { span: 10.0, rise: 5.0, thickness, bay_count: 1, rib_depth: 0.0 }
}

fn on_round(thickness: F64, loads: [Load], friction: F64 = 0.6) -> PushLimits? {
  barrel = round_barrel(thickness)
  Structure(barrel.mesh(), limestone).push_limits(barrel, loads, friction)
}

test "a thicker round barrel takes a harder push" {
  set_time_limit(120s)
  (thickness, push) = each((0.57, 0.002), (0.6, 0.023), (0.8, 0.139), (1.0, 0.236))
  expect on_round(thickness, [:own_weight]) == each_way(push)
}

test "the push is on top of one that's among the loads" {
  expect on_round(0.8, [:own_weight, sideways(0.05)]) == PushLimits { right: 0.089, left: 0.189 }
}

test "slipping can set the limit, and none is above 1" {
  set_time_limit(120s)
  expect on_round(1.0, [:own_weight], 0.4) == each_way(0.083)
  expect on_round(4.0, [:own_weight], 5.0) == each_way(1.0)
}

test "a ribbed barrel takes less with a load on its crown" {
  set_time_limit(120s)
  barrel = Barrel { bay_count: 2 }
  structure = Structure(barrel.mesh(), limestone)
  expect structure.push_limits(barrel, [:own_weight], 0.4) == each_way(0.103)

  top = try structure.mesh().nearest_point(xyz(0.0, 5.3, 7.0))
  for (newtons, push) in [(100_000.0, 0.08), (200_000.0, 0.036)] {
    loads = [Load.own_weight, Load.force(top, xyz(0.0, 0.0, -newtons))]
    expect structure.push_limits(barrel, loads, 0.6) == each_way(push)
  }
}

test "a limit isn't rounded up to a push under which the barrel falls" {
  set_time_limit(120s)
  barrel = Barrel { bay_count: 2 }
  structure = Structure(barrel.mesh(), limestone)
  expect structure.thrust_report(barrel, [:own_weight, sideways(0.1046)], 0.6).stands()
  expect not structure.thrust_report(barrel, [:own_weight, sideways(0.105)], 0.6).stands()
  expect structure.push_limits(barrel, [:own_weight], 0.6) == each_way(0.104)
}

test "a barrel that doesn't stand gets no figures, even if a push would set it right" {
  set_time_limit(120s)
  expect on_round(0.56, [:own_weight]) is none
  expect on_round(1.0, [:own_weight], 0.25) is none
  expect on_round(0.8, [:own_weight, sideways(0.2)]) is none
  expect on_round(0.8, []) is none
}

test "what gets no line of thrust gets no limits, for the same reason" {
  set_time_limit(120s)
  barrel = round_barrel(0.8)
  structure = Structure(barrel.mesh(), limestone)
  along = Load.push(xyz(0.0, 0.1, 0.0))
  expect structure.push_limits(barrel, [:own_weight, along], 0.6) fails LoadAlongNave { index: 1 }

  missing = structure.mesh().points.size
  stray = Load.force(missing, xyz(0.0, 0.0, -1.0))
  expect structure.push_limits(barrel, [:own_weight, stray], 0.6) fails Problem.no_such_point(point)
    and point == missing

  for friction in [-0.1, F64.nan()] {
    expect structure.push_limits(barrel, [:own_weight], friction) fails BadFriction { .. }
  }

  expect structure.push_limits(round_barrel(1.0), [:own_weight], 0.6) fails BadBarrel { .. }
  expect structure.push_limits(barrel, [:own_weight], 0.6, Fineness { up: 19 }) fails BadBarrel {
    ..,
  }
}
