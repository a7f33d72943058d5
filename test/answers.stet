// Runs generated systems and meshes of many shapes on real threads and vectors, and compares all
// that a caller can see with answers.txt.
//
// Only record that afresh for a change that's meant to alter the bits, and say why in its commit.
// In the package's folder, run the lines below, and read the diff. The second exits with 1 if
// anything has changed.
//
//     stet build test/answers.stet -o tmp/answers
//     tmp/answers > test/answers.txt
import random { Rng }
import ../masonry { Axis, Barrel, Fineness, Freedom, Mesh, Stress, Structure, Vector }
import ../vault { Factor, Matrix, MatrixBuilder }

const recorded: [u8] = embed "answers.txt"

type Shape = scattered | chain | net | block | hubs | dense | islands

fn links_of(shape: Shape, size: Int, edit rng: Rng) -> List<(Int, Int)> {
  var links = List<(Int, Int)>()
  side = if shape == :net { size.isqrt() } else { 11 }
  for at in 1..size {
    match shape {
      :scattered => for _ in 0..rng.below(4) { links.push((at, rng.below(at))) }
      :chain => links.push((at, at - 1))
      :net | :block => {
        if at % side > 0 { links.push((at, at - 1)) }
        if at >= side { links.push((at, at - side)) }
        if shape == :block and at >= side * side { links.push((at, at - side * side)) }
      }
      :hubs => for hub in 0..min(at, 1 + size % 40) { links.push((at, hub)) }
      :dense => for other in at - at % 190..at { links.push((at, other)) }
      :islands => if at % 150 > 0 { links.push((at, at - 1 - rng.below(at % 150))) }
    }
  }

  links
}

// Each point has some unknowns, which are numbered together unless they're shuffled. A spoiled
// system has one negative diagonal entry.
fn system(shape: Shape, size: Int, is_spoiled: Bool, edit rng: Rng) -> Matrix {
  most = 1 + rng.below(4)
  var starts: List<Int> = [0]
  for point in 0..size {
    starts.push(starts[point] + if rng.below(8) == 0 { 1 + rng.below(most) } else { most })
  }

  var numbers = List.filled_by(starts[size], unknown => unknown)
  if rng.below(3) == 0 { rng.shuffle(edit numbers) }
  var builder = MatrixBuilder(numbers.size)
  for unknown in numbers { builder.add(unknown, unknown, 0.01) }
  for (p, q) in List.filled_by(size, point => (point, point)) + links_of(shape, size, edit rng) {
    for a in numbers[starts[p]..starts[p + 1]] {
      for b in numbers[starts[q]..starts[q + 1]] {
        if a == b { continue }
        stiffness = if rng.below(20) == 0 { 0.0 } else { 0.5 + rng.float() }
        builder.add(a, a, stiffness)
        builder.add(b, b, stiffness)
        builder.add(max(a, b), min(a, b), -stiffness)
      }
    }
  }

  if is_spoiled {
    unknown = rng.below(numbers.size)
    builder.add(unknown, unknown, -1e4)
  }

  builder.finish()
}

fn system_answers(matrix: Matrix, edit rng: Rng) -> Text {
  factor = Factor(matrix) catch e { return "{e}" }
  loads = List.filled_by(matrix.size(), _ => if rng.below(4) == 0 { -0.0 } else { rng.float() })
  solution = factor.solve(loads)
  residual = matrix.relative_residual(solution, loads) else F64.nan()
  figures = solution + matrix.times(loads) + factor.solve(loads.map(_ => -0.0)) + [residual]
  "{matrix.entry_count()} {factor.entry_count()} {vault.fingerprint(figures)[..16]}"
}

// A vault whose points are moved a little, renumbered, and held here and there on single axes.
fn odd_mesh(edit rng: Rng) -> Mesh {
  var mesh = Barrel { bay_count: 1 + rng.below(3) }.mesh(Fineness {
    up: 3 + rng.below(6),
    along: 1 + rng.below(3),
    through: 1 + rng.below(2),
  })

  var numbers = List.filled_by(mesh.points.size, point => point)
  if rng.below(2) == 0 { rng.shuffle(edit numbers) }
  if rng.below(2) == 0 { rng.shuffle(edit mesh.bricks) }
  for point, place in copy mesh.points {
    mesh.points[numbers[point]] =
      place + Vector { x: rng.float(), y: rng.float(), z: rng.float() } * 0.002
  }

  for edit brick in mesh.bricks {
    for edit point in brick { point = numbers[point] }
  }

  for edit freedom in mesh.held { freedom.point = numbers[freedom.point] }
  if rng.below(6) == 0 { mesh.held.retain(freedom => freedom.axis != :y) }
  for _ in 0..rng.below(2) * rng.below(mesh.points.size) {
    mesh.held.push(Freedom { point: rng.below(mesh.points.size), axis: Axis.all[rng.below(3)] })
  }

  mesh
}

fn mesh_answers(mesh: Mesh, edit rng: Rng) -> Text {
  structure = Structure(mesh, masonry.limestone) catch e { return "{e}" }
  force = Vector { x: rng.float(), y: -0.0, z: 1e4 * rng.float() }
  response = structure.respond([
    :force(rng.below(mesh.points.size), force),
    :push(Vector { x: rng.float(), y: rng.float(), z: 0.0 }),
    :own_weight,
  ])

  principal = vault.fingerprint(response.stresses.flat_map(stress => stress.principal()))
  counts = "{structure.stiffness().entry_count()} {structure.factor.entry_count()}"
  at_rest = structure.respond([]).fingerprint()
  "{counts} {response.relative_residual} {response.fingerprint()[..16]} {principal[..8]} {at_rest[..8]}"
}

// Components of like and of very unlike sizes, with ties and zeros.
fn odd_stress(edit rng: Rng) -> Stress {
  (scale, spread) = (rng.below(2000) - 1060, [1, 4, 30, 70, 600][rng.below(5)])
  parts = List.filled_by(6, _ => match rng.below(8) {
    0 => 0.0
    1 => -0.0
    2 | 3 => F64(rng.below(5) - 2).ldexp(scale)
    else => (rng.float() - 0.5).ldexp(scale - rng.below(spread))
  })

  Stress { xx: parts[0], yy: parts[1], zz: parts[2], xy: parts[3], yz: parts[4], zx: parts[5] }
}

fn main() -> u8 {
  var rng = random.new(1), answers = ""
  for shape in Shape.all {
    for size in [1, 9, 130, 401, 1013, 2519, 6000] {
      matrix = system(shape, size, size % 2 == 1 and rng.below(4) == 0, edit rng)
      answers.add("{shape.name} {size}: {system_answers(matrix, edit rng)}\n")
    }
  }

  for index in 0..24 {
    answers.add("mesh {index}: {mesh_answers(odd_mesh(edit rng), edit rng)}\n")
  }

  var principal = List<F64>()
  for _ in 0..2_000_000 { principal.extend(odd_stress(edit rng).principal()) }
  answers.add("principal stresses: {vault.fingerprint(principal)}\n")
  Stdout.write(answers)
  if answers.bytes == recorded { 0 } else { 1 }
}
