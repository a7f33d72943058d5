// Bricks that are flat or nearly so, as a caller sees them.
import ../masonry { Barrel, Mesh, Problem, Structure, limestone }
import ../stone/blocks { block, moved, xyz }

// A pier that's 3 high. In plan its corners are (0, 0), (width, 0), (0, depth) and (x, y).
fn pier(width: F64, depth: F64, x: F64, y: F64, across: Int = 1, up: Int = 1) -> Mesh {
  moved(block(across, across, up), place => {
    (u, v) = (place.x / F64(across), place.y / F64(across))
    xyz(
      u * (1.0 - v) * width + u * v * x,
      (1.0 - u) * v * depth + u * v * y,
      3.0 * place.z / F64(up),
    )
  })
}

// The mesh as it is, at ten times the size, and at survey coordinates.
fn resized_and_moved(mesh: Mesh) -> List<Mesh> {
  [mesh, moved(mesh, place => place * 10.0), moved(mesh, place => place + xyz(5e5, 5e6, 0.0))]
}

test "a triangular pier has a flat corner, and is refused however its sides round" {
  for across in 5..=30 {
    for along in 5..=30 {
      (width, depth) = (F64(across) / 10.0, F64(along) / 10.0)
      mesh = pier(width, depth, width / 2.0, depth / 2.0)
      expect Structure(mesh, limestone) fails Problem.distorted_brick(0)
    }
  }
}

test "so is one that's cut into smaller bricks" {
  across = each(2, 3)
  expect Structure(pier(1.6, 1.2, 0.8, 0.6, across, 3), limestone) fails Problem.distorted_brick(at)
    and at == across * across - 1
}

test "a corner that's nearly flat is refused, at any size or place" {
  corner = each(0.400001, 0.4001)
  for mesh in resized_and_moved(pier(0.8, 0.8, corner, corner)) {
    expect Structure(mesh, limestone) fails Problem.distorted_brick(0)
  }
}

test "one that's a centimetre off flat is accepted" {
  mesh = pier(0.8, 0.8, 0.41, 0.41)
  for other in resized_and_moved(mesh) { expect Structure(other, limestone) succeeds }
  stresses = Structure(mesh, limestone).respond([:own_weight]).stresses
  principal = stresses.flat_map(stress => stress.principal())
  expect (try principal.min()).round() == -69_633.0 and (try principal.max()).round() == 3429.0
}

test "a rib that's a millimetre wide is thin, but isn't flat" {
  set_time_limit(120s)
  barrel = Barrel { rise: 5.0, thickness: 0.3, bay_count: 2, rib_width: 0.001, rib_depth: 0.5 }
  expect Structure(barrel.mesh(), limestone) succeeds
}
