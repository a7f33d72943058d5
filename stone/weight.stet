// The stone's weight, which is worked out here and nowhere else.
//
// It's given by point and by brick, and the two round differently. A point's mass is summed over
// its bricks before gravity multiplies it. A piece or a course only has its own bricks' shares of a
// point, so each of those is multiplied by itself. The recorded figures depend on both.
import parallel
import ./brick { Brick, point_count }
import ./mesh { Mesh }
import ./stress { Stone, Vector }

const gravity = 9.80665

// `masses` has an item for each point of the mesh.
pub type Weight { density: F64, pub readonly masses: List<F64> }

pub fn Weight.new(mesh: Mesh, bricks: [Brick], stone: Stone) -> Weight {
  claim result.masses.size == mesh.points.size

  var masses = List.filled(mesh.points.size, 0.0)
  for index, shares in parallel.map(bricks, each => masses_in(each, stone.density)) {
    for at, point in mesh.bricks[index] { masses[point] += shares[at] }
  }

  Weight { density: stone.density, masses }
}

// The share of a brick's mass at each of its points.
fn masses_in(solid: Brick, density: F64) -> [F64; point_count] {
  var shares = solid.volumes()
  for edit share in shares { share = density * share }
  shares
}

inline fn weight_of(mass: F64) -> F64 { mass * gravity }

pub inline fn Weight.at_point(self, point: Int) -> F64 { weight_of(@masses[point]) }

// The share of a brick's weight at each of its points.
pub fn Weight.in_brick(self, solid: Brick) -> [F64; point_count] {
  var shares = masses_in(solid, @density)
  for edit share in shares { share = weight_of(share) }
  shares
}

// The force on all the stone, when each point gets that fraction of its weight. Scaling the whole
// weight would round otherwise, and could overflow where this doesn't.
pub fn Weight.total(self, fraction: Vector) -> Vector {
  var total = Vector.zero()
  for mass in @masses { total += fraction * weight_of(mass) }
  total
}
