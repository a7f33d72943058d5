// The cases that README.md gives for the limits of a line of thrust.
import ../../masonry { Barrel, Fineness, PushLimits, Structure, limestone }
import ../../stone/barrels { downward, point_near, round_barrel }
import ../../stone/blocks { xyz }

// Returns the reach under its own weight, and the push that it takes each way if it stands.
fn judged(barrel: Barrel, fineness: Fineness = Fineness {}) -> (F64, F64?) {
  structure = Structure(barrel.mesh(fineness), limestone)
  report = structure.thrust_report(barrel, [:own_weight], 0.6, fineness)
  limits = structure.push_limits(barrel, [:own_weight], 0.6, fineness)
  expect report.stands() == (limits is not none) and limits?.left == limits?.right
  ((report.line?.reach else panic("it has a line")).round_to(3), limits?.right)
}

test "a barrel that falls can stand at a coarser fineness" {
  set_time_limit(120s)
  expect judged(round_barrel(0.55)) == (1.028, none)
  expect judged(round_barrel(0.55), Fineness { up: 4 }) == (0.969, 0.012)
}

test "a rib that's a millimetre wide lends its depth to the whole barrel" {
  set_time_limit(120s)
  barrel = Barrel { ..round_barrel(0.3), bay_count: 2 }
  expect judged(barrel) == (1.84, none)
  expect judged(Barrel { ..barrel, rib_depth: 0.5, rib_width: 0.001 }) == (0.672, 0.174)
}

test "limits are too low where a friction of exactly 1 leaves nothing to spare" {
  set_time_limit(120s)
  barrel = round_barrel(4.0)
  structure = Structure(barrel.mesh(), limestone)
  loads = [4.95, -4.95].map(x => downward(point_near(structure.mesh(), xyz(x, 2.8, 4.95)), 1e6))
  expect structure.push_limits(barrel, loads, 1.000000001)
    == PushLimits { right: 0.082, left: 0.082 }
  expect structure.push_limits(barrel, loads, 1.0) == PushLimits { right: 0.08, left: 0.028 }
}
