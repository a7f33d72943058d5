// Meshes and joints for the tests.
import ./brick { point_count }
import ./joint { Joint }
import ./mesh { Axis, Freedom, Mesh }
import ./stress { Vector }
import ./thrust { Bed, Thrust }

pub fn xyz(x: F64, y: F64, z: F64) -> Vector { Vector { x, y, z } }

// A box of unit cubes whose base is held. Its points and bricks are counted along x, y and then z.
pub fn block(width: Int, depth: Int, height: Int) -> Mesh {
  row = 2 * width + 1
  layer = row * (2 * depth + 1)
  Mesh {
    points: List.filled_by(layer * (2 * height + 1), at => {
      xyz(F64(at % row), F64(at % layer / row), F64(at / layer)) / 2.0
    }),
    bricks: List.filled_by(width * depth * height, brick => {
      first = 2 * (brick % width + brick / width % depth * row + brick / (width * depth) * layer)
      var points = [0; point_count]
      for at in 0..point_count {
        points[at] = first + at % 3 + at / 3 % 3 * row + at / 9 * layer
      }

      points
    }),
    held: Axis.all.flat_map(axis => List.filled_by(layer, point => Freedom { point, axis })),
  }
}

// Four unit cubes, one on another.
pub fn pier() -> Mesh { block(1, 1, 4) }

pub fn points_where(mesh: Mesh, is_wanted: fn(Vector) -> Bool) -> List<Int> {
  List.filled_by(mesh.points.size, point => point).filter(point => is_wanted(mesh.points[point]))
}

// The joint of a piece at one height.
pub fn level(mesh: Mesh, piece: [Int], z: F64) -> Joint {
  Joint { piece, points: points_where(mesh, place => place.z == z) }
}

// A rotation that leaves no axis alone, and that rounds.
pub fn turned(vector: Vector) -> Vector {
  xyz(
    vector.dot(xyz(2.0, 3.0, 6.0)),
    vector.dot(xyz(3.0, -6.0, 2.0)),
    vector.dot(xyz(6.0, 2.0, -3.0)),
  ) / 7.0
}

pub fn moved(mesh: Mesh, move: fn(Vector) -> Vector) -> Mesh {
  Mesh { ..mesh, points: mesh.points.map(move) }
}

pub fn is_near(a: Vector, b: Vector, tolerance: F64) -> Bool { (a - b).length() <= tolerance }

// An arch of two stones, whose joints are 1 deep and 4 from its centre. Each stone has a load of 8,
// which is 1 inside its springing.
pub fn two_stones() -> List<Bed> {
  (up, down) = (xyz(0.0, 0.0, 1.0), xyz(0.0, 0.0, -8.0))
  (left, right) = (Thrust.of(down, xyz(-3.0, 0.0, 3.0)), Thrust.of(down, xyz(3.0, 0.0, 3.0)))
  [
    (up, xyz(-4.0, 0.0, 0.0), 1.0, left * -1.0),
    (xyz(1.0, 0.0, 0.0), xyz(0.0, 0.0, 4.0), 1.0, Thrust.zero()),
    (up, xyz(4.0, 0.0, 0.0), -1.0, right),
  ].map(((normal, middle, side, load)) => Bed { normal, middle, half_depth: 0.5, side, load })
}
