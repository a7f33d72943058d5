// The finite element: a curved brick of 27 points, whose displacement is quadratic along each of
// its three axes. Unlike a brick of 8 points, it isn't too stiff when a thin shell of them bends.
import ../floats/scale { largest }
import ./stress { Stone, Stress, Vector }

pub const point_count = 27
pub const middle_point = 13

type PointNumber = Int where 0 <= it < point_count

// The brick's point i + 3 j + 9 k is i steps along its first axis, j along its second and k along
// its third. Those axes have to be right-handed.
pub type Brick { points: [Vector; point_count] }

// Each point's shape function at one place in the cube from -1 to 1, and its slope there.
data Sample { shapes: List<F64>, slopes: List<Vector> }

const gauss_weights = [5.0 / 9.0, 8.0 / 9.0, 5.0 / 9.0]
const at_gauss_points = samples(0.6.sqrt())
const at_own_points = samples(1.0)

// Samples the 27 places whose coordinates are -reach, 0 or reach.
fn samples(reach: F64) -> List<Sample> {
  List.filled_by(point_count, place => {
    (u, du) = parabolas(reach * F64(place % 3 - 1))
    (v, dv) = parabolas(reach * F64(place / 3 % 3 - 1))
    (w, dw) = parabolas(reach * F64(place / 9 - 1))
    var sample = Sample { shapes: [], slopes: [] }
    for point in 0..point_count {
      (i, j, k) = (point % 3, point / 3 % 3, point / 9)
      sample.shapes.push(u[i] * v[j] * w[k])
      sample.slopes.push(Vector {
        x: du[i] * v[j] * w[k],
        y: u[i] * dv[j] * w[k],
        z: u[i] * v[j] * dw[k],
      })
    }

    sample
  })
}

// The three parabolas that are 1 at one of -1, 0 and 1 and 0 at the others, and their slopes.
fn parabolas(t: F64) -> ([F64; 3], [F64; 3]) {
  ([0.5 * t * (t - 1.0), 1.0 - t * t, 0.5 * t * (t + 1.0)], [t - 0.5, -2.0 * t, t + 0.5])
}

fn gauss_weight(place: PointNumber) -> F64 {
  gauss_weights[place % 3] * gauss_weights[place / 3 % 3] * gauss_weights[place / 9]
}

// A figure for each of 27 places or points, in whole vectors.
const row_size = 32
type Row = [F64; row_size]

// The samples' slopes along each axis, with a row for each point and a lane for each place.
const gauss_slopes_by_point = slope_rows((row, lane) => at_gauss_points[lane].slopes[row])
const own_slopes_by_point = slope_rows((row, lane) => at_own_points[lane].slopes[row])

// The same, with a row for each place and a lane for each point.
const gauss_slopes_by_place = slope_rows((row, lane) => at_gauss_points[row].slopes[lane])

fn slope_rows(slope_at: fn(Int, Int) -> Vector) -> [[Row; 3]; point_count] {
  var rows = [[[0.0; row_size]; 3]; point_count]
  for row in 0..point_count {
    for lane in 0..point_count {
      for axis in 0..3 { rows[row][axis][lane] = slope_at(row, lane).component(axis) }
    }
  }

  rows
}

// How fast each coordinate changes along each of the brick's axes, at each place.
type Tangents { rates: [[Row; 3]; 3] }

simd fn Tangents.new(points: [Vector; point_count], slopes: [[Row; 3]; point_count]) -> Tangents {
  var rates = [[[0.0; row_size]; 3]; 3]
  for axis in 0..3 {
    var sums = [[0.0; row_size]; 3]
    for index, point in points {
      for coordinate, value in [point.x, point.y, point.z] {
        for place in 0..row_size {
          sums[coordinate][place] += value * slopes[index][axis][place]
        }
      }
    }

    rates[axis] = sums
  }

  Tangents { rates }
}

inline fn Tangents.along(self, axis: Int, place: Int) -> Vector {
  Vector { x: @rates[axis][0][place], y: @rates[axis][1][place], z: @rates[axis][2][place] }
}

// The volume in space for each unit of the cube's.
inline fn Tangents.volume(self, place: Int) -> F64 {
  @along(0, place).dot(@along(1, place).cross(@along(2, place)))
}

// Stresses are divided by the volume at each place, so they're absurd where there's next to none.
// It has to be this fraction of a box's whose sides are the brick's longest tangent along each
// axis. Any box has all of that, however thin it is, and a flat corner or a vanishing edge has
// none.
const least_fullness = 0.01

// Returns none if the brick is inside out, flat or nearly flat at any place where it's sampled.
pub fn Brick.of(points: [Vector; point_count]) -> Brick? {
  sampled = [Tangents(points, gauss_slopes_by_point), Tangents(points, own_slopes_by_point)]
  var box = 1.0
  for axis in 0..3 {
    box *= max(sampled[0].longest(axis), sampled[1].longest(axis))
  }

  for tangents in sampled {
    for place in 0..point_count {
      if not least_fullness <= tangents.volume(place) / box < F64.infinity() { return none }
    }
  }

  Brick { points }
}

fn Tangents.longest(self, axis: Int) -> F64 {
  var squares = [0.0; point_count]
  for place, edit square in squares { square = @along(axis, place).dot(@along(axis, place)) }
  largest(squares).sqrt()
}

// The share of the brick's volume whose weight each point carries.
pub simd fn Brick.volumes(self) -> [F64; point_count] {
  tangents = Tangents(@points, gauss_slopes_by_point)
  var volumes = [0.0; point_count]
  for place, sample in at_gauss_points {
    (volume, weight) = (tangents.volume(place), gauss_weight(place))
    for point, shape in sample.shapes[..point_count] { volumes[point] += shape * volume * weight }
  }

  volumes
}

// The shape functions' slopes in space at each Gauss point, along each axis. `weighted` has them
// times the volume that the Gauss point stands for.
pub type Gradients { plain: [[Row; 3]; point_count], weighted: [[Row; 3]; point_count] }

pub simd fn Gradients.new(brick: Brick) -> Gradients {
  tangents = Tangents(brick.points, gauss_slopes_by_point)
  var plain = gauss_slopes_by_place, weighted = gauss_slopes_by_place
  for place, slopes in gauss_slopes_by_place {
    (u, v, w) = (tangents.along(0, place), tangents.along(1, place), tangents.along(2, place))
    (volume, weight) = (tangents.volume(place), gauss_weight(place))
    (by_u, by_v, by_w) = (v.cross(w) / volume, w.cross(u) / volume, u.cross(v) / volume)
    for axis in 0..3 {
      (a, b, c) = (by_u.component(axis), by_v.component(axis), by_w.component(axis))
      for point in 0..row_size {
        slope = a * slopes[0][point] + b * slopes[1][point] + c * slopes[2][point]
        plain[place][axis][point] = slope
        weighted[place][axis][point] = slope * volume * weight
      }
    }
  }

  Gradients { plain, weighted }
}

// The force that each point needs to hold the brick in a displaced shape. It's the brick's
// stiffness times the displacements, so the forces balance however coarse the brick is.
pub fn Gradients.forces(
  self,
  stone: Stone,
  displacements: [Vector; point_count],
) -> [Vector; point_count] {
  var forces = [Vector.zero(); point_count]
  for place in 0..point_count {
    var rates = [Vector.zero(); 3]
    for axis, slopes in @plain[place] {
      for point, displacement in displacements { rates[axis] += displacement * slopes[point] }
    }

    Stress { xx, yy, zz, xy, yz, zx } = stone.stress(rates[0], rates[1], rates[2])
    [by_x, by_y, by_z] = @weighted[place]
    for point, edit force in forces {
      force += Vector { x: xx, y: xy, z: zx } * by_x[point]
        + Vector { x: xy, y: yy, z: yz } * by_y[point]
        + Vector { x: zx, y: yz, z: zz } * by_z[point]
    }
  }

  forces
}

// Stiffnesses are found for this many of a brick's points at a time.
pub const lane_count = 8

// Item [i][j][lane] is the force along axis i on a lane's point, when another moves along axis j.
pub type Stiffnesses = [[[F64; lane_count]; 3]; 3]

// The stiffnesses between the points from `lane_count * batch` on, and the one that has `moved`.
pub simd fn Gradients.stiffnesses(self, stone: Stone, batch: Int, moved: Int) -> Stiffnesses {
  require 0 <= batch < row_size / lane_count, 0 <= moved < point_count

  // The integral over the brick of the product of any two components of gradients.
  var products = [[[0.0; lane_count]; 3]; 3]
  for place in 0..point_count {
    for i in 0..3 {
      for j in 0..3 {
        slope = @plain[place][j][moved]
        for lane in 0..lane_count {
          products[i][j][lane] += @weighted[place][i][lane_count * batch + lane] * slope
        }
      }
    }
  }

  (lambda, shear) = stone.lame()
  var forces = products
  for i in 0..3 {
    for j in 0..3 {
      for lane in 0..lane_count {
        forces[i][j][lane] = lambda * products[i][j][lane] + shear * products[j][i][lane]
      }
    }

    for lane in 0..lane_count {
      dot = products[0][0][lane] + products[1][1][lane] + products[2][2][lane]
      forces[i][i][lane] += shear * dot
    }
  }

  forces
}

// At one of the brick's own points, only the shape functions of the points that are in line with it
// have a slope. A sum that starts at 0 has the same bits without the others.
const cross_size = 7

data Cross {
  points: [u8; cross_size],  // in rising order
  slopes: [Vector; cross_size],
  lines: [[u8; 3]; 3],  // the three points along each axis
  line_slopes: [[F64; 3]; 3],
}

const crosses = List.filled_by(point_count, cross_at)

fn cross_at(centre: PointNumber) -> Cross {
  slopes = at_own_points[centre].slopes
  var cross = Cross {
    points: [0; cross_size],
    slopes: [Vector.zero(); cross_size],
    lines: [[0; 3]; 3],
    line_slopes: [[0.0; 3]; 3],
  }

  var points = Set<u8>()
  for axis, stride in [1, 3, 9] {
    for step in 0..3 {
      point = centre + (step - centre / stride % 3) * stride
      cross.lines[axis][step] = u8(point)
      cross.line_slopes[axis][step] = slopes[point].component(axis)
      points.add(u8(point))
    }
  }

  for index, point in points.keys().sorted() {
    (cross.points[index], cross.slopes[index]) = (point, slopes[point])
  }

  cross
}

// Stresses are found for several bricks side by side, one in each lane.
type Lanes = [F64; lane_count]

// A vector at each point of the bricks.
type Field = [[Lanes; 3]; point_count]

// The six components of the stress at each point of the bricks.
pub type Stresses { components: [[Lanes; 6]; point_count] }

inline fn lane_of(vectors: [Lanes; 3], lane: Int) -> Vector {
  Vector { x: vectors[0][lane], y: vectors[1][lane], z: vectors[2][lane] }
}

// Any spare lanes repeat the last brick.
inline fn field_of(vectors: [Vector], bricks: [[Int; point_count]]) -> Field {
  var field = [[[0.0; lane_count]; 3]; point_count]
  for lane in 0..lane_count {
    for at, point in bricks[min(lane, bricks.size - 1)] {
      Vector { x, y, z } = vectors[point]
      (field[at][0][lane], field[at][1][lane], field[at][2][lane]) = (x, y, z)
    }
  }

  field
}

// Each brick lists its points by their indexes in `places` and `displacements`.
pub simd fn Stresses.new(
  bricks: [[Int; point_count]],
  places: [Vector],
  displacements: [Vector],
  stone: Stone,
) -> Stresses {
  require 1 <= bricks.size <= lane_count

  (at_rest, moved) = (field_of(places, bricks), field_of(displacements, bricks))
  var components = [[[0.0; lane_count]; 6]; point_count]
  for at, cross in crosses {
    var tangents = [[[0.0; lane_count]; 3]; 3]
    for axis in 0..3 {
      for step in 0..3 {
        (place, slope) = (at_rest[cross.lines[axis][step]], cross.line_slopes[axis][step])
        for k in 0..3 {
          for lane in 0..lane_count { tangents[axis][k][lane] += place[k][lane] * slope }
        }
      }
    }

    // How fast each of the brick's own coordinates changes in space.
    var duals = [[[0.0; lane_count]; 3]; 3]
    for lane in 0..lane_count {
      (u, v, w) =
        (lane_of(tangents[0], lane), lane_of(tangents[1], lane), lane_of(tangents[2], lane))
      volume = u.dot(v.cross(w))
      set_lane(edit duals[0], lane, v.cross(w) / volume)
      set_lane(edit duals[1], lane, w.cross(u) / volume)
      set_lane(edit duals[2], lane, u.cross(v) / volume)
    }

    var rates = [[[0.0; lane_count]; 3]; 3]
    for index, slope in cross.slopes {
      displacement = moved[cross.points[index]]
      for axis in 0..3 {
        for lane in 0..lane_count {
          gradient = duals[0][axis][lane] * slope.x
            + duals[1][axis][lane] * slope.y
            + duals[2][axis][lane] * slope.z
          for k in 0..3 { rates[axis][k][lane] += displacement[k][lane] * gradient }
        }
      }
    }

    var found = [[0.0; lane_count]; 6]
    for lane in 0..lane_count {
      stress =
        stone.stress(lane_of(rates[0], lane), lane_of(rates[1], lane), lane_of(rates[2], lane))
      (found[0][lane], found[1][lane], found[2][lane]) = (stress.xx, stress.yy, stress.zz)
      (found[3][lane], found[4][lane], found[5][lane]) = (stress.xy, stress.yz, stress.zx)
    }

    components[at] = found
  }

  Stresses { components }
}

inline fn set_lane(edit vectors: [Lanes; 3], lane: Int, vector: Vector) {
  (vectors[0][lane], vectors[1][lane], vectors[2][lane]) = (vector.x, vector.y, vector.z)
}

pub inline fn Stresses.at(self, lane: Int, point: Int) -> Stress {
  parts = @components[point]
  Stress {
    xx: parts[0][lane],
    yy: parts[1][lane],
    zz: parts[2][lane],
    xy: parts[3][lane],
    yz: parts[4][lane],
    zx: parts[5][lane],
  }
}
