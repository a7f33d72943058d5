// A joint as a mason names it, and the faces of bricks that it's made of.
import ./brick { point_count }
import ./mesh { Mesh }

// The joint is those faces of the piece's bricks whose nine points are all among `points`. Both
// lists are sets of indexes into the mesh, so their order and repeats don't matter.
pub data Joint { piece: List<Int>, points: List<Int> }

pub type JointFlaw =
  | no_such_brick(Int)
  | no_such_point(Int)
  | no_faces
  | stray_point(Int)
  | inner_face(Int, Int)  // It's between these two bricks.
  | no_mean_normal
  | turned_face(Int)  // This brick's face is a right angle or more from the mean normal.

JointFlaw is Shown {
  fn text(self) -> Text {
    match self {
      :no_such_brick(brick) => "the mesh has no brick {brick}"
      :no_such_point(point) => "the mesh has no point {point}"
      :no_faces => "no face of the piece has all nine of its points named"
      :stray_point(point) => "point {point} is on none of its faces"
      :inner_face(a, b) => "a face is between bricks {a} and {b}, which are both in the piece"
      :no_mean_normal => "its faces cancel out, so they have no mean normal"
      :turned_face(brick) => "a face of brick {brick} turns a right angle or more from its normal"
    }
  }
}

// Lists each brick and point once, in rising order, which fixes the order of every sum over them.
internal fn Joint.in_order(self) -> Joint {
  Joint { piece: rising(@piece), points: rising(@points) }
}

fn rising(numbers: [Int]) -> List<Int> {
  claim every number in numbers { result.has(number) }

  Set.of(numbers).keys().sorted()
}

// Point i + 3 j is i steps along the face's first axis and j along its second. Their cross product
// points into the brick.
pub data Face { brick: Int, points: [Int; 9] }

// For each side of a brick: its first point, and the strides of its two axes.
const sides = [(0, 3, 9), (2, 9, 3), (0, 9, 1), (6, 1, 9), (0, 1, 3), (18, 3, 1)]

fn faces_of(brick: Int, points: [Int; point_count]) -> List<Face> {
  sides.map(((first, across, along)) => {
    var face = Face { brick, points: [0; 9] }
    for at in 0..9 {
      face.points[at] = points[first + at % 3 * across + at / 3 * along]
    }

    face
  })
}

internal spec fn Joint.is_in(self, mesh: Mesh) -> Bool {
  (every brick in @piece { 0 <= brick < mesh.bricks.size })
    and (every point in @points { 0 <= point < mesh.points.size })
}

internal fn Joint.faces(self, mesh: Mesh) -> List<Face> fails JointFlaw {
  claim if succeeds { @is_in(mesh) }

  for brick in @piece {
    if not 0 <= brick < mesh.bricks.size { fail :no_such_brick(brick) }
  }

  for point in @points {
    if not 0 <= point < mesh.points.size { fail :no_such_point(point) }
  }

  named = Set.of(@points)
  faces = @piece
    .flat_map(brick => faces_of(brick, mesh.bricks[brick]))
    .filter(face => face.points.all(point => named.has(point)))
  if faces.is_empty() { fail :no_faces }

  on_faces = Set.of(faces.flat_map(face => face.points))
  for point in @points {
    if not on_faces.has(point) { fail :stray_point(point) }
  }

  var brick_with = Map<List<Int>, Int>()
  for face in faces {
    first = brick_with.get_or_insert(face.points.sorted(), face.brick)
    if first != face.brick { fail :inner_face(first, face.brick) }
  }

  faces
}
