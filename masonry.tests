import math { pi }
import ./stone/barrels { coarse, nave }

const unit_weight = 2200.0 * 9.80665

// The force of the left wall on the vault.
fn left_reaction(mesh: Mesh, response: Response) -> Vector {
  var total = Vector.zero()
  for point, place in mesh.points {
    if place.x < 0.0 { total += response.reactions[point] }
  }

  total
}

test "a thin round vault has the thrust and stresses of a fixed arch" {
  // The middle of the stone is 5 metres from the centre.
  mesh = Barrel {
    span: 9.9,
    rise: 4.95,
    thickness: 0.1,
    bay_length: 0.8,
    bay_count: 1,
    rib_width: 0.2,
    rib_depth: 0.0,
  }.mesh(Fineness { up: 40, along: 1, through: 1 })

  response = Structure(mesh, Stone { ..limestone, poissons_ratio: 0.0 }).respond([:own_weight])

  // By least work, a fixed semicircle of weight w per metre has a thrust of 0.6395 w R, and a
  // moment of 0.04085 w R² at its crown.
  weight = unit_weight * 0.1
  (thrust, moment) = (0.6395 * weight * 5.0, 0.04085 * weight * 25.0)
  reaction = left_reaction(mesh, response)
  expect (reaction.z / (weight * 5.0 * pi / 2.0)).is_near(1.0, 1e-5)
  expect (reaction.x / thrust).is_near(1.0, 0.01)

  (direct, bending) = (-thrust / 0.1, 6.0 * moment / 0.01)
  underside = try mesh.nearest_point(Vector { x: 0.0, y: 0.5, z: 4.95 })
  back = try mesh.nearest_point(Vector { x: 0.0, y: 0.5, z: 5.05 })
  expect response.stresses[underside].xx.is_near(direct + bending, 0.02 * bending)
  expect response.stresses[back].xx.is_near(direct - bending, 0.02 * bending)
}

// The area under a pointed arch whose arcs have their centres `offset` from the middle.
fn arch_area(radius: F64, offset: F64) -> F64 {
  radius * radius * (offset / radius).acos() - offset * (radius * radius - offset * offset).sqrt()
}

test "each wall carries half of a pointed vault's web and ribs" {
  mesh = nave.mesh(coarse)
  response = Structure(mesh, limestone).respond([:own_weight])

  // Arcs of radius 6.725 span 10 metres and rise by 6.5.
  web = (arch_area(6.725 + 0.35, 1.725) - arch_area(6.725, 1.725)) * 10.6
  ribs = (arch_area(6.725, 1.725) - arch_area(6.725 - 0.3, 1.725)) * 3.0 * 0.6
  expect (left_reaction(mesh, response).z / (unit_weight * (web + ribs))).is_near(0.5, 1e-4)
  expect response.relative_residual < 1e-15

  for point, place in mesh.points {
    if point % 7 != 0 { continue }
    mirrored = try mesh.nearest_point(Vector { x: -place.x, y: 10.6 - place.y, z: place.z })
    expect response.stresses[point].zz.is_near(response.stresses[mirrored].zz, 1e-3)
  }
}

test "a vault has the span, rise and length that were asked for" {
  points = nave.mesh(coarse).points
  for place in [
    Vector { x: -5.0, y: 2.8, z: 0.0 },
    Vector { x: 5.35, y: 10.6, z: 0.0 },
    Vector { x: 4.7, y: 5.3, z: 0.0 },
    Vector { x: 0.0, y: 7.8, z: 6.5 },
  ] {
    expect points.count(point => (point - place).length() < 1e-12) == 1
  }
}

test "a vault whose walls take no thrust slides, and is refused" {
  var mesh = Barrel { bay_count: 1 }.mesh(coarse)
  mesh.held.retain(freedom => freedom.axis != :x)
  expect Structure(mesh, limestone) fails :unstable(Freedom { axis: :x, .. })
}

// Rounding leaves each of these a pivot that's positive, and above the tolerance.
test "a vault that can swing about one edge is refused" {
  (thickness, up) = each((0.35, 4), (0.2, 5), (0.05, 6))
  var mesh = Barrel { thickness, bay_count: 1, rib_depth: 0.0 }.mesh(Fineness { ..coarse, up })
  mesh.held.retain(freedom => mesh.points[freedom.point].x.is_near(5.0, 1e-9))
  expect Structure(mesh, limestone) fails :unstable(_)
}

test "a thin vault that hangs from one wall is flexible, but isn't refused" {
  var mesh = Barrel { thickness: 0.05, bay_count: 1, rib_depth: 0.0 }.mesh(coarse)
  mesh.held.retain(freedom => mesh.points[freedom.point].x > 0.0)
  expect Structure(mesh, limestone).respond([:own_weight]).relative_residual < 1e-15
}

test "a vault that can't be built is refused" {
  expect each(
    Barrel { thickness: 0.0 },
    Barrel { span: F64.nan() },
    Barrel { rise: 4.9 },
    Barrel { rise: 1e200 },
    Barrel { bay_count: 0 },
    Barrel { bay_count: Int.max_value() },
    Barrel { rib_width: 5.0 },
    Barrel { rib_depth: -0.1 },
    Barrel { rib_depth: 5.0 },
  ).mesh() fails BadBarrel { .. }

  expect Barrel {}.mesh(Fineness { through: 0 }) fails BadBarrel { .. }
}

// Every processor and every target has to give these bits, which the demo's small.txt has too.
test "a small vault has the recorded fingerprint" {
  response = Structure(Barrel { bay_count: 1 }.mesh(coarse), limestone).respond([:own_weight])
  expect response.fingerprint()
    == "28fe2b5346066ece94244c5e1993858adb058bbe68cd515a0d38514136218a12"
}

// Those points have over three times as many neighbours as most, but putting them last adds fill.
test "the points where a vault's bricks meet aren't taken for hubs" {
  set_time_limit(120s)
  mesh = Barrel { bay_count: 3 }.mesh(Fineness { up: 18, along: 5 })
  expect Structure(mesh, limestone).factor.entry_count() == 15_320_358
}
