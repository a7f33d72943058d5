// Turns a mesh into a stiffness matrix, and the solutions of that into stresses and reactions.
import parallel
import ../sparse/hashing { Fingerprint }
import ../vault { Factor, Matrix, MatrixBuilder }
import ./brick { Brick, point_count }
import ./mesh { Axis, Freedom, Mesh }
import ./stress { Stone, Stress, Vector }

const gravity = 9.80665

// This many bricks' stiffnesses are worked out side by side, and then added in order.
const batch_size = 256

pub type Problem =
  | impossible_stone
  | no_such_point(Int)
  | distorted_brick(Int)
  | unstable(Freedom)  // Its pivot was negative or had vanished.
  | not_finite         // A load, a stiffness or a result is infinite or NaN.

Problem is Shown {
  fn text(self) -> Text {
    match self {
      :impossible_stone => "no stone has that stiffness, Poisson's ratio and density"
      :no_such_point(point) => "the mesh has no point {point}"
      :distorted_brick(brick) => "brick {brick} is flat or inside out"
      :unstable(at) => "nothing stops point {at.point} from moving along {at.axis.name}"
      :not_finite => "a load, a stiffness or a result isn't finite"
    }
  }
}

pub type Load =
  | own_weight
  | push(Vector)  // on all the stone, as a fraction of its weight, like an earthquake's
  | force(point: Int, newtons: Vector)

// Each list has an item for each point of the mesh.
pub data Response {
  displacements: List<Vector>,
  stresses: List<Stress>,   // the mean over the bricks that share the point
  reactions: List<Vector>,  // the force of the supports on the stone
  relative_residual: F64,
}

// Returns a SHA-256 of the displacements, stresses and reactions, for a checker to compare.
pub fn Response.fingerprint(self) -> Text {
  var hash = Fingerprint.new()
  hash.add(@displacements, each => [each.x, each.y, each.z])
  hash.add(@stresses, stress => stress.components())
  hash.add(@reactions, each => [each.x, each.y, each.z])
  hash.text()
}

// A mesh whose stiffness has been factored, so that each further load is quick.
pub type Structure { model: Model, pub readonly factor: Factor }

// Lists of freedoms have point p's movement on axis a at 3 p + a.
type Model {
  mesh: Mesh,
  stone: Stone,
  bricks: List<Brick>,
  masses: List<F64>,
  unknown_of: List<Int?>,  // none if the freedom is held
  stiffness: Matrix,
  anchors: List<Anchor>,
}

// The stiffness between a freedom that's held and an unknown.
data Anchor { freedom: Int, unknown: Int, stiffness: F64 }

pub fn Structure.new(take mesh: Mesh, stone: Stone) -> Structure fails Problem {
  model = Model(mesh, stone)
  factor = Factor(model.stiffness) catch e {
    freedom = model.unknown_of.find(e.unknown) else panic("each unknown is a freedom's")
    fail :unstable(Freedom { point: freedom / 3, axis: Axis.all[freedom % 3] })
  }

  Structure { model, factor }
}

pub fn Structure.mesh(self) -> read Mesh { @model.mesh }

// The matrix that was factored. Its unknowns are the freedoms that aren't held, by point and axis.
pub fn Structure.stiffness(self) -> read Matrix { @model.stiffness }

fn check_point(mesh: Mesh, point: Int) fails Problem {
  if not 0 <= point < mesh.points.size { fail :no_such_point(point) }
}

// Returns a field's values at a brick's points.
fn gather(field: [Vector], points: [Int; point_count]) -> [Vector; point_count] {
  var values = [Vector.zero(); point_count]
  for at, point in points { values[at] = field[point] }
  values
}

fn Model.new(take mesh: Mesh, stone: Stone) -> Model fails Problem {
  if not stone.is_possible() { fail :impossible_stone }
  bricks = parallel.filled_by(mesh.bricks.size, index => {
    for point in mesh.bricks[index] { check_point(mesh, point) }
    Brick.of(gather(mesh.points, mesh.bricks[index])) else fail Problem.distorted_brick(index)
  })

  var masses = List.filled(mesh.points.size, 0.0)
  for index, volumes in parallel.map(bricks, brick => brick.volumes()) {
    for at, point in mesh.bricks[index] { masses[point] += stone.density * volumes[at] }
  }

  unknown_of = number_unknowns(mesh)
  (stiffness, anchors) = assemble(mesh, stone, bricks, unknown_of) catch e {
    :not_finite(_) = e else panic("only entries of the lower triangle are added")
    fail :not_finite
  }

  Model { mesh, stone, bricks, masses, unknown_of, stiffness, anchors }
}

fn number_unknowns(mesh: Mesh) -> List<Int?> fails Problem {
  var is_held = List.filled(3 * mesh.points.size, false)
  for freedom in mesh.held {
    check_point(mesh, freedom.point)
    is_held[3 * freedom.point + Int(freedom.axis)] = true
  }

  var unknown_of = List<Int?>.filled(is_held.size, none), count = 0
  for freedom in 0..is_held.size {
    if is_held[freedom] { continue }
    unknown_of[freedom] = count
    count += 1
  }

  unknown_of
}

fn assemble(
  mesh: Mesh,
  stone: Stone,
  bricks: [Brick],
  unknown_of: [Int?],
) -> (Matrix, List<Anchor>) {
  var builder = MatrixBuilder(unknown_of.count(unknown => unknown is not none))
  var anchors = List<Anchor>()
  for start in 0..bricks.size by batch_size {
    batch = bricks[start..min(start + batch_size, bricks.size)]
    for index, rows in parallel.map(batch, brick => brick.stiffness(stone)) {
      points = mesh.bricks[start + index]
      freedoms = List.filled_by(3 * point_count, at => 3 * points[at / 3] + at % 3)
      for b, other in freedoms {
        unknown = unknown_of[other] else continue
        for a, freedom in freedoms {
          match unknown_of[freedom] {
            none => anchors.push(Anchor { freedom, unknown, stiffness: rows[a][b] })
            some(row) => if row >= unknown { builder.add(row, unknown, rows[a][b]) }
          }
        }
      }
    }
  }

  (builder.finish(), anchors)
}

// Finds how the structure responds to some loads that act together.
pub fn Structure.respond(self, loads: [Load]) -> Response fails Problem {
  forces = @model.forces(loads)
  var on_unknowns = List<F64>(), reactions = List.filled(forces.size, 0.0)
  for freedom, force in forces {
    if @model.unknown_of[freedom] is none {
      reactions[freedom] -= force
    } else {
      on_unknowns.push(force)
    }
  }

  solution = @factor.solve(on_unknowns) catch e {
    if e is :wrong_count(_) { panic("there's a force for each unknown") }
    fail :not_finite
  }

  for anchor in @model.anchors {
    reactions[anchor.freedom] += anchor.stiffness * solution[anchor.unknown]
  }

  displacements =
    as_vectors(@model.unknown_of.map(unknown => unknown.map(at => solution[at]) else 0.0))
  stresses = @model.stresses(displacements)
  if not (are_finite(reactions) and stresses.all(stress => are_finite(stress.components()))) {
    fail :not_finite
  }

  relative_residual =
    @model.stiffness.relative_residual(solution, on_unknowns) else fail :not_finite
  Response { displacements, stresses, reactions: as_vectors(reactions), relative_residual }
}

fn are_finite(values: [F64]) -> Bool { values.all(value => value.is_finite()) }

fn flattened(vectors: [Vector]) -> List<F64> { vectors.flat_map(each => [each.x, each.y, each.z]) }

fn as_vectors(values: [F64]) -> List<Vector> {
  values.chunks(3).map(parts => Vector { x: parts[0], y: parts[1], z: parts[2] })
}

// Returns the force on each freedom.
fn Model.forces(self, loads: [Load]) -> List<F64> fails Problem {
  var forces = List.filled(@masses.size, Vector.zero())
  for load in loads {
    match load {
      :own_weight => for point, mass in @masses { forces[point].z -= mass * gravity }
      :push(fraction) => for point, mass in @masses { forces[point] += fraction * (mass * gravity) }
      :force(point, newtons) => {
        check_point(@mesh, point)
        forces[point] += newtons
      }
    }
  }

  flattened(forces)
}

fn Model.stresses(self, displacements: [Vector]) -> List<Stress> {
  in_bricks = parallel.filled_by(@bricks.size, index => {
    @bricks[index].stresses(@stone, gather(displacements, @mesh.bricks[index]))
  })

  var sharers = List.filled(displacements.size, 0)
  var means = List.filled(displacements.size, Stress.zero())
  for points in @mesh.bricks {
    for point in points { sharers[point] += 1 }
  }

  for index, points in @mesh.bricks {
    for at, point in points { means[point] += in_bricks[index][at] / F64(sharers[point]) }
  }

  means
}
