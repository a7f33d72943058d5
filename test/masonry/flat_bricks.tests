// Bricks that are flat or nearly so, as a caller sees them.
import random
import ../../masonry { Barrel, Mesh, Problem, Structure, Vector, limestone }
import ../../stone/blocks { block, moved, turned, xyz }
import ../../stone/brick { Brick, point_count }

// A pier that's 3 high. In plan its corners are (0, 0), (width, 0), (0, depth) and (x, y).
fn skewed_pier(width: F64, depth: F64, x: F64, y: F64, across: Int = 1, up: Int = 1) -> Mesh {
  moved(block(across, across, up), place => {
    (u, v) = (place.x / F64(across), place.y / F64(across))
    xyz(
      u * (1.0 - v) * width + u * v * x,
      (1.0 - u) * v * depth + u * v * y,
      3.0 * place.z / F64(up),
    )
  })
}

// The mesh as it is, at ten times the size, and at survey coordinates.
fn resized_and_moved(mesh: Mesh) -> List<Mesh> {
  [mesh, moved(mesh, place => place * 10.0), moved(mesh, place => place + xyz(5e5, 5e6, 0.0))]
}

test "a triangular pier has a flat corner, and is refused however its sides round" {
  for across in 5..=30 {
    for along in 5..=30 {
      (width, depth) = (F64(across) / 10.0, F64(along) / 10.0)
      mesh = skewed_pier(width, depth, width / 2.0, depth / 2.0)
      expect Structure(mesh, limestone) fails Problem.distorted_brick(0)
    }
  }
}

test "so is one that's cut into smaller bricks" {
  across = each(2, 3)
  expect Structure(
    skewed_pier(1.6, 1.2, 0.8, 0.6, across, 3),
    limestone,
  ) fails Problem.distorted_brick(at) and at == across * across - 1
}

test "a corner that's nearly flat is refused, at any size or place" {
  corner = each(0.400001, 0.4001)
  for mesh in resized_and_moved(skewed_pier(0.8, 0.8, corner, corner)) {
    expect Structure(mesh, limestone) fails Problem.distorted_brick(0)
  }
}

test "one that's a centimetre off flat is accepted" {
  mesh = skewed_pier(0.8, 0.8, 0.41, 0.41)
  for other in resized_and_moved(mesh) { expect Structure(other, limestone) succeeds }
  stresses = Structure(mesh, limestone).respond([:own_weight]).stresses
  principal = stresses.flat_map(stress => stress.principal())
  expect (try principal.min()).round() == -69_633.0 and (try principal.max()).round() == 3429.0
}

test "a rib that's a millimetre wide is thin, but isn't flat" {
  set_time_limit(120s)
  barrel = Barrel { rise: 5.0, thickness: 0.3, bay_count: 2, rib_width: 0.001, rib_depth: 0.5 }
  expect Structure(barrel.mesh(), limestone) succeeds
}

// The ways in which a brick can lose its volume at one place.
type Squash = flat_corner | short_edge | crowded_points | thin_top

// Moves a place in the unit cube. The cube is flat somewhere if `gap` is 0.
fn Squash.of(self, gap: F64, place: Vector) -> Vector {
  Vector { x, y, z } = place
  match self {
    :flat_corner => place - xyz(1.0, 1.0, 0.0) * (x * y * (1.0 - gap) / 2.0)
    :short_edge => xyz(x, y * (1.0 - x * (1.0 - gap)), z)
    :crowded_points => xyz(x * (gap + x * (1.0 - gap)), y, z)
    :thin_top => xyz(x, y * (1.0 - z * (1.0 - gap)), z)
  }
}

test "however a stout pier is squashed, it's refused or its stresses are of its weight's size" (
  squash: Squash,
  seed: u32,
) {
  var rng = random.new(seed)
  gap = rng.float().ldexp(-rng.below(56))
  (size, corner) = (1.0 + 9.0 * rng.float(), xyz(5e5, 5e6, 0.0) * F64(rng.below(2)))
  mesh = moved(block(1, 1, 1), place => corner + squash.of(gap, place) * size)
  structure = Structure(mesh, limestone) catch e {
    expect e is :distorted_brick(0) and gap < 0.1
    return
  }

  at_foot = 2200.0 * 9.80665 * size
  for stress in structure.respond([:own_weight]).stresses {
    expect stress.principal().all(value => value.abs() < 5.0 * at_foot)
  }
}

fn is_accepted(shape: fn(Vector) -> Vector) -> Bool {
  var points = [Vector.zero(); point_count]
  for at, place in block(1, 1, 1).points { points[at] = turned(shape(place)) }
  Brick.of(points) is not none
}

test "a box is accepted whatever its size and proportions, unless it's sheared flat" (seed: u32) {
  var rng = random.new(seed)
  size = 1.0.ldexp(rng.below(400) - 200)
  sides = List.filled_by(3, _ => size * (0.5 + rng.float()).ldexp(-rng.below(30)))
  expect is_accepted(at => xyz(sides[0] * at.x, sides[1] * at.y, sides[2] * at.z))
  expect not is_accepted(at => xyz(at.x + at.y, 1e-4 * at.y, at.z) * size)
}
