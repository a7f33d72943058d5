// The shape of a piece of masonry, and where it's held.
import ./brick { point_count }
import ./stress { Vector }

// z points up.
pub type Axis = x | y | z

// One point's movement along one axis.
pub data Freedom { point: Int, axis: Axis }

// A brick lists its 27 points, where item i + 3 j + 9 k is i steps along its first axis, j along
// its second and k along its third, and those axes are right-handed. The supports prevent each
// movement in `held`.
pub data Mesh { points: List<Vector>, bricks: List<[Int; point_count]>, held: List<Freedom> }

// Returns the first of the points that are nearest to a place, or none if the mesh is empty.
// Distances are squared, so all those above about 1e154 tie, as do those below about 1e-162.
pub fn Mesh.nearest_point(self, place: Vector) -> Int? {
  require place.is_finite()

  @points.find_min_by(point => (point - place).dot(point - place))
}

// Returns a field's values at a brick's points.
pub fn gather(field: [Vector], points: [Int; point_count]) -> [Vector; point_count] {
  var values = [Vector.zero(); point_count]
  for at, point in points { values[at] = field[point] }
  values
}
