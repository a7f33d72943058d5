// The finite element: a curved brick of 27 points, whose displacement is quadratic along each of
// its three axes. Unlike a brick of 8 points, it isn't too stiff when a thin shell of them bends.
import ./stress { Stone, Stress, Vector }

pub const point_count = 27

// The brick's point i + 3 j + 9 k is i steps along its first axis, j along its second and k along
// its third. Those axes have to be right-handed.
pub type Brick { points: [Vector; point_count] }

// Each point's shape function at one place in the cube from -1 to 1, and its slope there.
data Sample { shapes: List<F64>, slopes: List<Vector> }

const gauss_weights = [5.0 / 9.0, 8.0 / 9.0, 5.0 / 9.0]
const at_gauss_points = samples(0.6.sqrt())
const at_own_points = samples(1.0)

// Samples the 27 places whose coordinates are -reach, 0 or reach.
fn samples(reach: F64) -> List<Sample> {
  List.filled_by(point_count, place => {
    (u, du) = parabolas(reach * F64(place % 3 - 1))
    (v, dv) = parabolas(reach * F64(place / 3 % 3 - 1))
    (w, dw) = parabolas(reach * F64(place / 9 - 1))
    var sample = Sample { shapes: [], slopes: [] }
    for point in 0..point_count {
      (i, j, k) = (point % 3, point / 3 % 3, point / 9)
      sample.shapes.push(u[i] * v[j] * w[k])
      sample.slopes.push(Vector {
        x: du[i] * v[j] * w[k],
        y: u[i] * dv[j] * w[k],
        z: u[i] * v[j] * dw[k],
      })
    }

    sample
  })
}

// The three parabolas that are 1 at one of -1, 0 and 1 and 0 at the others, and their slopes.
fn parabolas(t: F64) -> ([F64; 3], [F64; 3]) {
  ([0.5 * t * (t - 1.0), 1.0 - t * t, 0.5 * t * (t + 1.0)], [t - 0.5, -2.0 * t, t + 0.5])
}

fn gauss_weight(place: Int) -> F64 {
  gauss_weights[place % 3] * gauss_weights[place / 3 % 3] * gauss_weights[place / 9]
}

// A figure for each of 27 places or points, in whole vectors.
const row_size = 32
type Row = [F64; row_size]

// The samples' slopes along each axis, with a row for each point and a lane for each place.
const gauss_slopes_by_point = slope_rows((row, lane) => at_gauss_points[lane].slopes[row])
const own_slopes_by_point = slope_rows((row, lane) => at_own_points[lane].slopes[row])

// The same, with a row for each place and a lane for each point.
const gauss_slopes_by_place = slope_rows((row, lane) => at_gauss_points[row].slopes[lane])

fn slope_rows(slope_at: fn(Int, Int) -> Vector) -> [[Row; 3]; point_count] {
  var rows = [[[0.0; row_size]; 3]; point_count]
  for row in 0..point_count {
    for lane in 0..point_count {
      for axis in 0..3 { rows[row][axis][lane] = slope_at(row, lane).component(axis) }
    }
  }

  rows
}

// How fast each coordinate changes along each of the brick's axes, at each place.
type Tangents { rates: [[Row; 3]; 3] }

simd fn Tangents.new(points: [Vector; point_count], slopes: [[Row; 3]; point_count]) -> Tangents {
  var rates = [[[0.0; row_size]; 3]; 3]
  for axis in 0..3 {
    var sums = [[0.0; row_size]; 3]
    for index, point in points {
      for coordinate, value in [point.x, point.y, point.z] {
        for place in 0..row_size {
          sums[coordinate][place] += value * slopes[index][axis][place]
        }
      }
    }

    rates[axis] = sums
  }

  Tangents { rates }
}

inline fn Tangents.along(self, axis: Int, place: Int) -> Vector {
  Vector { x: @rates[axis][0][place], y: @rates[axis][1][place], z: @rates[axis][2][place] }
}

// The volume in space for each unit of the cube's.
inline fn Tangents.volume(self, place: Int) -> F64 {
  @along(0, place).dot(@along(1, place).cross(@along(2, place)))
}

// Returns none if the brick is flat or inside out at any place where it's sampled.
pub fn Brick.of(points: [Vector; point_count]) -> Brick? {
  is_sound = has_volume(Tangents(points, gauss_slopes_by_point))
    and has_volume(Tangents(points, own_slopes_by_point))
  if is_sound { Brick { points } } else { none }
}

fn has_volume(tangents: Tangents) -> Bool {
  for place in 0..point_count {
    if not 0.0 < tangents.volume(place) < F64.infinity() { return false }
  }

  true
}

// How fast a field changes along each axis, given its value at each point.
fn rates(field: [Vector; point_count], slopes: [Vector]) -> (Vector, Vector, Vector) {
  var x = Vector.zero(), y = Vector.zero(), z = Vector.zero()
  for point, value in field {
    x += value * slopes[point].x
    y += value * slopes[point].y
    z += value * slopes[point].z
  }

  (x, y, z)
}

// Returns the shape functions' slopes in space, and the volume there for each unit of the cube's.
fn Brick.gradients(self, sample: Sample) -> (List<Vector>, F64) {
  (u, v, w) = rates(@points, sample.slopes)
  volume = u.dot(v.cross(w))
  (by_u, by_v, by_w) = (v.cross(w) / volume, w.cross(u) / volume, u.cross(v) / volume)
  (sample.slopes.map(slope => by_u * slope.x + by_v * slope.y + by_w * slope.z), volume)
}

// The share of the brick's volume whose weight each point carries.
pub simd fn Brick.volumes(self) -> [F64; point_count] {
  tangents = Tangents(@points, gauss_slopes_by_point)
  var volumes = [0.0; point_count]
  for place, sample in at_gauss_points {
    (volume, weight) = (tangents.volume(place), gauss_weight(place))
    for point, shape in sample.shapes[..point_count] { volumes[point] += shape * volume * weight }
  }

  volumes
}

// The shape functions' slopes in space at each Gauss point, along each axis. `weighted` has them
// times the volume that the Gauss point stands for.
pub type Gradients { plain: [[Row; 3]; point_count], weighted: [[Row; 3]; point_count] }

pub simd fn Gradients.new(brick: Brick) -> Gradients {
  tangents = Tangents(brick.points, gauss_slopes_by_point)
  var plain = gauss_slopes_by_place, weighted = gauss_slopes_by_place
  for place, slopes in gauss_slopes_by_place {
    (u, v, w) = (tangents.along(0, place), tangents.along(1, place), tangents.along(2, place))
    (volume, weight) = (tangents.volume(place), gauss_weight(place))
    (by_u, by_v, by_w) = (v.cross(w) / volume, w.cross(u) / volume, u.cross(v) / volume)
    for axis in 0..3 {
      (a, b, c) = (by_u.component(axis), by_v.component(axis), by_w.component(axis))
      for point in 0..row_size {
        slope = a * slopes[0][point] + b * slopes[1][point] + c * slopes[2][point]
        plain[place][axis][point] = slope
        weighted[place][axis][point] = slope * volume * weight
      }
    }
  }

  Gradients { plain, weighted }
}

// Stiffnesses are found for this many of a brick's points at a time.
pub const lane_count = 8

// Item [i][j][lane] is the force along axis i on a lane's point, when another moves along axis j.
pub type Stiffnesses = [[[F64; lane_count]; 3]; 3]

// The stiffnesses between the points from `lane_count * batch` on, and the one that has `moved`.
pub simd fn Gradients.stiffnesses(self, stone: Stone, batch: Int, moved: Int) -> Stiffnesses {
  require 0 <= batch < row_size / lane_count, 0 <= moved < point_count

  // The integral over the brick of the product of any two components of gradients.
  var products = [[[0.0; lane_count]; 3]; 3]
  for place in 0..point_count {
    for i in 0..3 {
      for j in 0..3 {
        slope = @plain[place][j][moved]
        for lane in 0..lane_count {
          products[i][j][lane] += @weighted[place][i][lane_count * batch + lane] * slope
        }
      }
    }
  }

  (lambda, shear) = stone.lame()
  var forces = products
  for i in 0..3 {
    for j in 0..3 {
      for lane in 0..lane_count {
        forces[i][j][lane] = lambda * products[i][j][lane] + shear * products[j][i][lane]
      }
    }

    for lane in 0..lane_count {
      dot = products[0][0][lane] + products[1][1][lane] + products[2][2][lane]
      forces[i][i][lane] += shear * dot
    }
  }

  forces
}

// The stress at each of the brick's points, when those have been displaced.
pub fn Brick.stresses(self, stone: Stone, displacements: [Vector; point_count]) -> List<Stress> {
  at_own_points.map(sample => {
    (by_x, by_y, by_z) = rates(displacements, @gradients(sample).0)
    stone.stress(by_x, by_y, by_z)
  })
}
