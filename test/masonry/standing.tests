// Whether a barrel stands, as a caller sees it.
import ../../masonry {
  BadBarrel, BadFriction, Barrel, Fineness, Load, LoadAlongNave, Problem, Structure, ThrustReport,
  limestone,
}
import ../../stone/barrels { coarse, downward, nave, nave_and_top, round_barrel, sideways }
import ../../stone/blocks { is_near, xyz }

fn has_reach(report: ThrustReport, reach: F64, stands: Bool) -> Bool {
  report.line is some(line) and line.reach.is_near(reach, 5e-4) and report.stands() == stands
}

test "a vault whose joints open stands all the same, until it's pushed or loaded too hard" {
  set_time_limit(120s)
  (structure, top) = nave_and_top()
  at_rest = structure.thrust_report(nave, [:own_weight], 0.6)
  expect has_reach(at_rest, 0.667, true)
  crossings = try at_rest.line?.crossings
  expect crossings.size == 41 and is_near(crossings[0].force, xyz(240777.0, 0.0, 827969.0), 2.0)

  for (load, reach, stands) in [
    (sideways(0.1), 0.984, true),
    (sideways(-0.1), 0.984, true),
    (sideways(0.3), 1.773, false),
    (downward(top, 500_000.0), 1.244, false),
  ] {
    expect has_reach(structure.thrust_report(nave, [:own_weight, load], 0.6), reach, stands)
  }
}

fn report_on_round(thickness: F64, loads: [Load], friction: F64 = 0.6) -> ThrustReport {
  barrel = round_barrel(thickness)
  fineness = Fineness { ..coarse, up: 20 }
  Structure(barrel.mesh(fineness), limestone).thrust_report(barrel, loads, friction, fineness)
}

test "a round barrel needs enough thickness" {
  expect has_reach(report_on_round(0.57, [:own_weight]), 0.994, true)
  expect has_reach(report_on_round(0.56, [:own_weight]), 1.011, false)
}

test "a round barrel needs enough friction, and a load" {
  expect has_reach(report_on_round(0.6, [:own_weight]), 0.947, true)
  expect has_reach(report_on_round(0.6, [:own_weight], 0.35), 1.343, false)
  for report in [report_on_round(0.6, [:own_weight], 0.25), report_on_round(0.6, [])] {
    expect report.line is none and not report.stands()
  }
}

fn report_on_pointed(loads: [Load], friction: F64 = 0.6) -> ThrustReport {
  barrel = Barrel { bay_count: 1 }
  Structure(barrel.mesh(coarse), limestone).thrust_report(barrel, loads, friction, coarse)
}

test "a load along the nave is refused, even if it's slight or another cancels it" {
  expect report_on_round(0.6, [:own_weight, :push(xyz(0.0, 0.1, 0.0))]) fails LoadAlongNave {
    index: 1,
  }

  slight = xyz(0.0, 1e-300, 1.0)
  expect report_on_pointed([
    :own_weight,
    :force(1, slight),
    :force(1, slight * -1.0),
  ]) fails LoadAlongNave { index: 1 }
}

test "bad friction and bad loads get no line" {
  expect report_on_pointed([:own_weight], each(-0.1, F64.nan(), F64.infinity())) fails BadFriction {
    ..,
  }

  expect report_on_pointed([:force(-1, xyz(0.0, 0.0, 0.0))]) fails Problem.no_such_point(-1)
  expect report_on_pointed([:push(xyz(0.0, F64.nan(), 0.0))]) fails Problem.not_finite
  expect report_on_pointed([:force(1, xyz(0.0, 0.0, -1e308))]) fails Problem.not_finite
  expect report_on_pointed([:force(1, xyz(0.0, 0.0, -1e-300))]) fails Problem.underflow
}

test "a structure isn't judged as a barrel that it wasn't made from" {
  barrel = Barrel { bay_count: 1 }
  var hanging = barrel.mesh(coarse)
  hanging.held.retain(freedom => hanging.points[freedom.point].x > 0.0)
  mesh = each(
    hanging,
    Barrel { ..barrel, thickness: 0.1 }.mesh(coarse),
    barrel.mesh(Fineness { ..coarse, up: 3 }),
  )

  expect Structure(mesh, limestone)
    .thrust_report(barrel, [:own_weight], 0.6, coarse) fails BadBarrel { .. }
}

test "a force on a springing goes into the wall, and changes no bit of the line" {
  point = try Barrel { bay_count: 1 }.mesh(coarse).nearest_point(xyz(each(-5.0, 5.0), 0.0, 0.0))
  expect report_on_pointed([:own_weight, :force(point, xyz(1e9, 0.0, 1e9))]).fingerprint()
    == report_on_pointed([:own_weight]).fingerprint()
}

// Each of these is a power of two.
test "at any scale, a line that's given has the ordinary barrel's reach" {
  (size, density) = (each(-300, -60, 0, 60, 200), each(-900, -60, 0, 60, 980))
  reach = reach_at_scale(1.0.ldexp(size), 2200.0.ldexp(density)) catch Problem(_) {
    expect size.abs() > 100 or density.abs() > 100
    return
  }

  expect (try reach).is_near(try reach_at_scale(1.0, 2200.0), 1e-6)
}

fn reach_at_scale(scale: F64, density: F64) -> F64? {
  barrel = Barrel {
    span: 10.0 * scale,
    rise: 6.5 * scale,
    thickness: 0.35 * scale,
    bay_length: 5.0 * scale,
    bay_count: 1,
    rib_width: 0.6 * scale,
    rib_depth: 0.3 * scale,
  }

  structure = Structure(barrel.mesh(coarse), masonry.Stone { ..limestone, density })
  structure.thrust_report(barrel, [:own_weight], 0.6, coarse).line?.reach
}

// The package's guards are only for its own bugs, so a panic here is one of those.
test "any forces and friction are refused, or get no line, or one that grips" (
  forces: List<(u8, F64, F64)>,
  has_weight: Bool,
  friction: F64,
) {
  set_time_limit(120s)
  var loads = forces.map(((point, x, z)) => Load.force(point, xyz(x, 0.0, z)))
  if has_weight { loads.push(:own_weight) }
  report = report_on_pointed(loads, friction.abs()) catch _ { return }
  for crossing in report.line?.crossings else [] {
    expect crossing.centre.is_finite() and crossing.pressing > 0.0
    expect crossing.shear <= friction.abs() * crossing.pressing
  }
}
