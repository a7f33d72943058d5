import random
import ../vault { MatrixBuilder }
import ./blocks { block, moved, xyz }
import ./brick { point_count }
import ./mesh { gather }
import ./plain_brick
import ./stress { Stress, limestone }

// A pier of 0.4 by 0.4 metres, whose base is held on the given axes. Each course is one brick.
fn slim_pier(courses: Int, axes: [Axis], course_height: F64 = 1.0) -> Mesh {
  var mesh = moved(block(1, 1, courses), at => xyz(0.4 * at.x, 0.4 * at.y, course_height * at.z))
  mesh.held.retain(freedom => axes.has(freedom.axis))
  mesh
}

const without_narrowing = Stone { ..limestone, poissons_ratio: 0.0 }
const unit_weight = 2200.0 * 9.80665

test "each course of a pier carries the stone above it" {
  mesh = slim_pier(3, Axis.all)
  response = Structure(mesh, without_narrowing).respond([:own_weight])
  for point, place in mesh.points {
    expected = Stress { ..Stress.zero(), zz: -unit_weight * (3.0 - place.z) }
    expect (response.stresses[point] - expected).components().all(error => error.abs() < 1e-6)
    sinking = unit_weight * place.z * (3.0 - place.z / 2.0) / 20e9
    expect response.displacements[point].z.is_near(-sinking, 1e-16)
  }

  expect response.relative_residual < 1e-15
}

test "a pier that's pushed sideways bends as a cantilever does" {
  mesh = slim_pier(40, Axis.all, course_height: 0.25)
  response = Structure(mesh, without_narrowing).respond([:push(Vector { x: 0.1, y: 0.0, z: 0.0 })])
  per_metre = 0.1 * unit_weight * 0.16
  inertia = 0.16 * 0.16 / 12.0
  top = try mesh.nearest_point(Vector { x: 0.2, y: 0.2, z: 10.0 })
  expect (response.displacements[top].x / (per_metre * 1e4 / (8.0 * 20e9 * inertia))).is_near(
    1.0,
    0.01,
  )
  expect (response.stresses[3].zz / (per_metre * 50.0 * 0.2 / inertia)).is_near(1.0, 0.002)
}

test "the supports balance any force, and its moment" (at: u8, x: i8, y: i8, z: i8) {
  mesh = slim_pier(2, Axis.all)
  point = Int(at % 45)
  force = Vector { x: F64(x), y: F64(y), z: F64(z) }
  response = Structure(mesh, limestone).respond([:force(point, force)])
  var total = force, moment = mesh.points[point].cross(force)
  for index, reaction in response.reactions {
    if index >= 9 { expect reaction == Vector.zero() }
    total += reaction
    moment += mesh.points[index].cross(reaction)
  }

  expect total.length() < 1e-7 and moment.length() < 1e-7
}

// This doesn't use the package's own stiffness, masses or gravity.
test "on any supports, the reactions balance the loads, and act only where it's held" (seed: u8) {
  var mesh = slim_pier(2, Axis.all), rng = random.new(seed)
  for _ in 0..seed % 60 {
    mesh.held.push(Freedom { point: rng.below(45), axis: Axis.all[rng.below(3)] })
  }

  (at, force) = (rng.below(45), Vector { x: 700.0, y: -300.0, z: 200.0 })
  push = Vector { x: rng.float(), y: -rng.float(), z: rng.float() }
  response = Structure(mesh, limestone).respond([:own_weight, :push(push), :force(at, force)])

  on_stone = (push - Vector { x: 0.0, y: 0.0, z: 1.0 }) * (0.32 * unit_weight)
  var total = force + on_stone
  var moment = mesh.points[at].cross(force) + Vector { x: 0.2, y: 0.2, z: 1.0 }.cross(on_stone)
  for point, reaction in response.reactions {
    for axis in Axis.all {
      still = if mesh.held.has(Freedom { point, axis }) {
        response.displacements[point]
      } else {
        reaction
      }

      expect still.component(Int(axis)) == 0.0
    }

    total += reaction
    moment += mesh.points[point].cross(reaction)
  }

  expect total.length() < 1e-6 and moment.length() < 1e-6
}

test "loads that act together add up" {
  structure = Structure(slim_pier(2, Axis.all), limestone)
  force = Load.force(40, Vector { x: 300.0, y: 0.0, z: 0.0 })
  together = structure.respond([force, :own_weight]).stresses[0]
  apart = structure.respond([force]).stresses[0] + structure.respond([:own_weight]).stresses[0]
  expect (together - apart).components().all(error => error.abs() < 1e-6)
}

test "a pier that can slide is refused, and the direction is named" {
  expect Structure(slim_pier(2, [:x, :z]), limestone) fails :unstable(Freedom { axis: :y, .. })
}

test "a point that belongs to no brick is named" {
  var mesh = slim_pier(1, Axis.all)
  mesh.points.push(Vector.zero())
  expect Structure(mesh, limestone) fails :unstable(Freedom { point: 27, .. })
}

test "a point that's held on some axes is blamed on the first that's free" (is_held: [Bool; 3]) {
  var mesh = slim_pier(1, Axis.all)
  mesh.points.push(Vector.zero())
  for axis in Axis.all {
    if is_held[Int(axis)] { mesh.held.push(Freedom { point: 27, axis }) }
  }

  if Axis.all.first_where(axis => not is_held[Int(axis)]) is some(free) {
    expect Structure(mesh, limestone) fails :unstable(named)
      and named == Freedom { point: 27, axis: free }
  } else {
    expect Structure(mesh, limestone) succeeds
  }
}

test "a pier on rails is blamed on the axis that they leave free" {
  var mesh = slim_pier(1, [])
  free = each(Axis.all)
  mesh.held = Axis.all
    .filter(axis => axis != free)
    .flat_map(axis => { List.filled_by(27, point => Freedom { point, axis }) })

  expect Structure(mesh, limestone) fails :unstable(named) and named.axis == free
}

test "a bad mesh or stone is refused" {
  var missing = slim_pier(2, Axis.all)
  var folded = slim_pier(2, Axis.all)
  var unheld = slim_pier(2, Axis.all)
  missing.bricks[1][4] = 45
  folded.points[40].z = 0.0
  unheld.held.push(Freedom { point: -1, axis: :x })
  expect Structure(missing, limestone) fails :no_such_point(45)
  expect Structure(folded, limestone) fails :distorted_brick(1)
  expect Structure(unheld, limestone) fails :no_such_point(-1)
  mesh = slim_pier(1, Axis.all)
  expect Structure(mesh, Stone { ..limestone, density: -1.0 }) fails :impossible_stone
  expect Structure(mesh, Stone {
    ..limestone,
    youngs_modulus: 1e308,
    poissons_ratio: 0.49,
  }) fails :not_finite
}

test "a brick that's listed twice is refused, since it would halve its stress" {
  var mesh = slim_pier(2, Axis.all)
  mesh.bricks.push(mesh.bricks[0])
  expect Structure(mesh, limestone) fails :overlapping_bricks(0, 2)
}

test "a bad load is refused, even on a support" {
  structure = Structure(slim_pier(1, Axis.all), limestone)
  expect structure.respond([:force(27, Vector.zero())]) fails :no_such_point(27)
  expect structure.respond([
    :force(each(0, 26), Vector { x: F64.nan(), y: 0.0, z: 0.0 }),
  ]) fails :not_finite
  expect structure.respond([:force(26, Vector { x: 1e307, y: 0.0, z: 0.0 })]) fails :not_finite
}

test "a force that moves nothing measurably is refused, since no support would carry it" {
  structure = Structure(slim_pier(1, Axis.all), Stone { ..limestone, youngs_modulus: 1e300 })
  expect structure.respond([:force(26, Vector { x: 1e-30, y: 0.0, z: 0.0 })]) fails :underflow
}

fn scaled_pier(scale: F64) -> Mesh { moved(slim_pier(1, Axis.all), point => point * scale) }

fn stress_at_base(scale: F64, stone: Stone, load: Load) -> F64 {
  Structure(scaled_pier(scale), stone).respond([load]).stresses[0].zz
}

test "a weight or a strain that underflows is refused, and not given a stress of 0" {
  (scale, stone, load) = each(
    (1e-100, Stone { ..limestone, density: 1e-30 }, Load.own_weight),
    (
      1e70,
      Stone { ..limestone, youngs_modulus: 1e200 },
      Load.force(26, Vector { x: 1.0, y: 0.0, z: 0.0 }),
    ),
  )

  expect stress_at_base(scale, stone, load) fails :underflow
}

// Each of these is a power of two. A weight's stress grows with the pier's size, a force's falls
// with its square, and the stone's stiffness changes neither.
test "at any scale, a stress that's given is the ordinary pier's, scaled" {
  (size, stiffness) = (each(-350, -330, -100, 0, 100, 230), each(-600, 0, 700))
  (density, strength) = (each(-1000, -100, 0, 500), each(-1060, -900, 0, 600))
  stone = Stone {
    ..limestone,
    youngs_modulus: 20e9.ldexp(stiffness),
    density: 2200.0.ldexp(density),
  }

  along = Vector { x: 1.0, y: 0.0, z: 0.0 }
  for (ordinary, load, power) in [
    (Load.own_weight, Load.own_weight, density + size),
    (Load.push(along), Load.push(along * 1.0.ldexp(strength)), strength + density + size),
    (Load.force(26, along), Load.force(26, along * 1.0.ldexp(strength)), strength - 2 * size),
  ] {
    stress = stress_at_base(1.0.ldexp(size), stone, load) catch _ {
      expect [size, stiffness, density, strength].any(exponent => exponent.abs() > 100)
      continue
    }

    expect (stress.ldexp(-power) / stress_at_base(1.0, limestone, ordinary)).is_near(1.0, 1e-10)
  }
}

// It's so small that its stresses overflow long before its displacements or reactions do.
fn speck() -> Structure { Structure(scaled_pier(1e-6), limestone) }

test "a stress that overflows is refused, though the other figures are finite" {
  expect speck().respond([:force(26, Vector { x: 1e290, y: 0.0, z: 0.0 })]) succeeds
  expect speck().respond([:force(26, Vector { x: 1e297, y: 0.0, z: 0.0 })]) fails :not_finite
}

test "the principal stresses of an answer are finite too" {
  structure = speck()
  var answered = 0
  for step in 1..=50 {
    size = 3e292 * F64(step)
    response = structure.respond([:force(26, Vector { x: size, y: size, z: size })]) catch e {
      expect e is :not_finite
      continue
    }

    expect response.stresses.all(stress => stress.principal().all(value => value.is_finite()))
    answered += 1
  }

  expect 0 < answered < 50
}

test "a point or a push that isn't finite is refused, even where it would touch no stone" {
  nowhere = Vector { x: 0.0, y: each(F64.nan(), F64.infinity()), z: 0.0 }
  held = Axis.all.map(axis => Freedom { point: 0, axis })
  expect Structure(Mesh { points: [nowhere], bricks: [], held }, limestone) fails :not_finite
  empty = Structure(Mesh { points: [], bricks: [], held: [] }, limestone)
  expect empty.respond([:push(nowhere)]) fails :not_finite
}

// The stiffness between a freedom that's held and an unknown.
data Anchor { freedom: Int, unknown: Int, stiffness: F64 }

// Adds the bricks' stiffnesses an entry at a time. Freedom 3 p + a is point p's on axis a.
fn plain_assembly(mesh: Mesh, stone: Stone) -> (Matrix, List<Anchor>, List<Int?>) {
  var unknown_of = List<Int?>(), count = 0
  for is_held in mesh_checks.held_freedoms(mesh) {
    unknown_of.push(if is_held { none } else { count })
    count += Int(not is_held)
  }

  var builder = MatrixBuilder(count), anchors = List<Anchor>()
  for points in mesh.bricks {
    rows = plain_brick.stiffness(gather(mesh.points, points), stone)
    freedoms = List.filled_by(3 * point_count, at => 3 * points[at / 3] + at % 3)
    for b, other in freedoms {
      unknown = unknown_of[other] else continue
      for a, freedom in freedoms {
        match unknown_of[freedom] {
          none => anchors.push(Anchor { freedom, unknown, stiffness: rows[a][b] })
          some(row) => if row >= unknown { builder.add(row, unknown, rows[a][b]) }
        }
      }
    }
  }

  (builder.finish(), anchors, unknown_of)
}

// A pier whose points are moved a little, renumbered, and held here and there on single axes.
fn odd_pier(seed: Int) -> Mesh {
  var mesh = slim_pier(2, Axis.all), rng = random.new(seed)
  var numbers = List.filled_by(mesh.points.size, point => point)
  rng.shuffle(edit numbers)
  for point, place in copy mesh.points {
    mesh.points[numbers[point]] =
      place + Vector { x: rng.float(), y: rng.float(), z: rng.float() } * 0.01
  }

  for edit brick in mesh.bricks {
    for edit point in brick { point = numbers[point] }
  }

  for edit freedom in mesh.held { freedom.point = numbers[freedom.point] }
  for _ in 0..seed % 40 {
    mesh.held.push(Freedom { point: rng.below(numbers.size), axis: Axis.all[rng.below(3)] })
  }

  mesh
}

test "the stiffness and the reactions have the bits of a plain assembly's" (seed: u8) {
  mesh = odd_pier(seed)
  structure = Structure(mesh, limestone)
  (expected, anchors, unknown_of) = plain_assembly(mesh, limestone)
  expect structure.stiffness().entry_count() == expected.entry_count()
  for row in 0..expected.size() {
    for column in 0..=row {
      expect structure.stiffness().at(row, column) == expected.at(row, column)
    }
  }

  loads = [Load.own_weight]
  forces = structure.model.loading(loads).on_points().flat_map(each => [each.x, each.y, each.z])
  var on_unknowns = List<F64>(), reactions = List.filled(forces.size, 0.0)
  for freedom, force in forces {
    if unknown_of[freedom] is none { reactions[freedom] -= force } else { on_unknowns.push(force) }
  }

  solution = Factor(expected).solve(on_unknowns)
  for anchor in anchors {
    reactions[anchor.freedom] += anchor.stiffness * solution[anchor.unknown]
  }

  response = structure.respond([:own_weight])
  expect response.reactions.flat_map(each => [each.x, each.y, each.z]) == reactions
}

test "a mesh that's held everywhere, or has no points, has nothing to solve" {
  var mesh = slim_pier(1, [])
  mesh.held = Axis.all.flat_map(axis => List.filled_by(27, point => Freedom { point, axis }))
  reactions = Structure(mesh, limestone).respond([:own_weight]).reactions
  expect reactions.sum(reaction => reaction.z).is_near(0.16 * unit_weight, 1e-9)
  empty = Structure(Mesh { points: [], bricks: [], held: [] }, limestone)
  expect empty.respond([:own_weight]).stresses.is_empty()
}

// The pier that's damaged has 45 points.
type Point = Int where -1 <= it <= 46

type Damage =
  | nudge(Point, i8)
  | move(Point, Vector)
  | rewire(u8, Point)
  | add_point(Vector)
  | hold(Point, Axis)
  | release(u8)
  | repeat_brick
  | drop_brick
  | scale(i8)

fn damage(edit mesh: Mesh, how: Damage) {
  match how {
    :nudge(point, by) => if edit mesh.points.get(point) is some(place) { place.x += F64(by) / 1e3 }
    :move(point, to) => if edit mesh.points.get(point) is some(place) { place = to }
    :rewire(at, point) => if edit mesh.bricks.last() is some(points) { points[at % 27] = point }
    :add_point(place) => mesh.points.push(place)
    :hold(point, axis) => mesh.held.push(Freedom { point, axis })
    :release(at) => if at < mesh.held.size { mesh.held.remove(at) }
    :repeat_brick => if mesh.bricks.first() is some(points) { mesh.bricks.push(points) }
    :drop_brick => mesh.bricks.pop()
    :scale(power) => for edit place in mesh.points { place = place * 1.0.ldexp(3 * Int(power)) }
  }
}

// The package's guards are only for its own bugs, so a panic here is one of those.
test "a damaged mesh is refused, or its supports carry the load" (
  damages: [Damage; 3],
  count: u8,
  odd_stone: Stone?,
  odd_loads: List<Load>,
) {
  var mesh = slim_pier(2, Axis.all)
  for how in damages[..count % 4] { damage(edit mesh, how) }
  structure = Structure(mesh, odd_stone else limestone) catch _ { return }
  _ = structure.respond(odd_loads) catch _ { none }

  force = Vector { x: 1.0, y: 2.0, z: 3.0 }
  response = structure.respond([:force(22, force)]) catch _ { return }
  var total = force
  for reaction in response.reactions { total += reaction }
  expect total.length() < 1e-3 and response.relative_residual < 1e-14
}
