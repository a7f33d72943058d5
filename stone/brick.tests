import random
import ./plain_brick { freedom_count }
import ./stress { limestone }

// The rows of the stiffness matrix. Row and column 3 p + a belong to point p's movement on axis a.
fn Brick.stiffness(self, stone: Stone) -> List<[F64; freedom_count]> {
  gradients = Gradients(self)
  var rows = List.filled(freedom_count, [0.0; freedom_count])
  for b in 0..point_count {
    for batch in 0..point_count.ceil_div(lane_count) {
      forces = gradients.stiffnesses(stone, batch, b)
      for a in lane_count * batch..min(lane_count * (batch + 1), point_count) {
        for k in 0..9 {
          rows[3 * a + k / 3][3 * b + k % 3] = forces[k / 3][k % 3][a % lane_count]
        }
      }
    }
  }

  rows
}

fn Brick.stresses(self, stone: Stone, displacements: [Vector; point_count]) -> List<Stress> {
  var points = [0; point_count]
  for at in 0..point_count { points[at] = at }
  stresses = Stresses([points], @points, displacements, stone)
  List.filled_by(point_count, at => stresses.at(0, at))
}

fn mapped_cube(place: fn(F64, F64, F64) -> Vector) -> [Vector; point_count] {
  var points = [Vector.zero(); point_count]
  for index, edit point in points {
    point = place(F64(index % 3), F64(index / 3 % 3), F64(index / 9))
  }

  points
}

// Shearing a box of 2 by 4 by 1 along curves doesn't change its volume.
fn curved_brick() -> Brick {
  Brick.of(mapped_cube((u, v, w) => Vector {
    x: u + 0.1 * v * v + 0.2 * w,
    y: 2.0 * v + 0.1 * w * w,
    z: 0.5 * w,
  })) else panic("it's the right way out")
}

fn displaced(brick: Brick, movement: fn(Vector) -> Vector) -> [Vector; point_count] {
  var displacements = brick.points
  for edit each in displacements { each = movement(each) }
  displacements
}

fn forces(brick: Brick, displacements: [Vector; point_count]) -> List<F64> {
  flat = displacements.flat_map(each => [each.x, each.y, each.z].list())
  brick.stiffness(limestone).map(row => List.filled_by(flat.size, at => row[at] * flat[at]).sum())
}

expect curved_brick().volumes().sum().is_near(8.0, 1e-13)

fn dented_brick(seed: Int) -> Brick {
  var rng = random.new(seed)
  Brick.of(displaced(curved_brick(), point => {
    point + Vector { x: rng.float(), y: rng.float(), z: rng.float() } * 0.02
  })) else panic("the dents are slight")
}

test "vectors change no bit of a brick's stiffness or volumes" (seed: u8) {
  brick = dented_brick(seed)
  expect brick.stiffness(limestone) == plain_brick.stiffness(brick.points, limestone)
  expect brick.volumes() == plain_brick.volumes_of(brick.points)
}

test "leaving out the slopes that are 0 changes no bit of a stress" (seed: u8) {
  brick = dented_brick(seed)
  var rng = random.new(seed)
  displacements = displaced(brick, _ => {
    Vector { x: rng.float() - 0.5, y: -0.0, z: F64(rng.below(2)) } * F64(seed % 4)
  })

  bits = [
    brick.stresses(limestone, displacements),
    plain_brick.stresses(brick.points, limestone, displacements),
  ].map(stresses => stresses.flat_map(stress => stress.components().map(part => part.bits())))
  expect bits[0] == bits[1]
}

test "a brick that's flat, inside out or nowhere is refused" {
  height = each(0.0, -1.0, F64.nan())
  expect Brick.of(mapped_cube((u, v, w) => Vector { x: u, y: v, z: height * w })) is none
}

test "moving or turning a brick takes no force" {
  brick = curved_brick()
  turn = Vector { x: 3e-3, y: -1e-3, z: 2e-3 }
  displacements = displaced(brick, point => turn.cross(point) + 0.01)
  expect forces(brick, displacements).all(force => force.abs() < 1e-5)
}

test "an even strain gives its stress at every point, and takes the work that it should" {
  brick = curved_brick()
  by_x = Vector { x: 1e-4, y: 2e-4, z: 0.0 }
  by_y = Vector { x: -3e-4, y: 5e-4, z: 1e-4 }
  by_z = Vector { x: 4e-4, y: 2e-4, z: -2e-4 }
  displacements = displaced(brick, point => by_x * point.x + by_y * point.y + by_z * point.z)
  even = limestone.stress(by_x, by_y, by_z)
  for stress in brick.stresses(limestone, displacements) {
    expect (stress - even).components().all(error => error.abs() < 1e-5)
  }

  needed = forces(brick, displacements)
  var work = 0.0
  for point, moved in displacements {
    work += moved.dot(Vector {
      x: needed[3 * point],
      y: needed[3 * point + 1],
      z: needed[3 * point + 2],
    })
  }

  per_volume =
    1e-4 * (even.xx + 5.0 * even.yy - 2.0 * even.zz - even.xy + 3.0 * even.yz + 4.0 * even.zx)
  expect work.is_near(8.0 * per_volume, 1e-7)
}

test "the forces at a brick's points are its stiffness times their displacements" (seed: u8) {
  var rng = random.new(seed)
  brick = curved_brick()
  displacements = displaced(brick, _ => Vector { x: rng.float(), y: rng.float(), z: rng.float() })
  found = Gradients(brick).forces(limestone, displacements)
  for at, expected in forces(brick, displacements) {
    expect found[at / 3].component(at % 3).is_near(expected, 1e-13 * limestone.youngs_modulus)
  }
}
