// The brick's formulas, written plainly. The fast code has to give the same bits.
import ./brick { point_count }
import ./stress { Stone, Stress, Vector }

pub type Points = [Vector; point_count]

// Each point's shape function at one place in the cube from -1 to 1, and its slope there.
data Sample { shapes: List<F64>, slopes: List<Vector> }

const gauss_weights = [5.0 / 9.0, 8.0 / 9.0, 5.0 / 9.0]
const at_gauss_points = samples(0.6.sqrt())
const at_own_points = samples(1.0)

// Samples the 27 places whose coordinates are -reach, 0 or reach.
fn samples(reach: F64) -> List<Sample> {
  List.filled_by(point_count, place => {
    (u, du) = parabolas(reach * F64(place % 3 - 1))
    (v, dv) = parabolas(reach * F64(place / 3 % 3 - 1))
    (w, dw) = parabolas(reach * F64(place / 9 - 1))
    var sample = Sample { shapes: [], slopes: [] }
    for point in 0..point_count {
      (i, j, k) = (point % 3, point / 3 % 3, point / 9)
      sample.shapes.push(u[i] * v[j] * w[k])
      sample.slopes.push(Vector {
        x: du[i] * v[j] * w[k],
        y: u[i] * dv[j] * w[k],
        z: u[i] * v[j] * dw[k],
      })
    }

    sample
  })
}

// The three parabolas that are 1 at one of -1, 0 and 1 and 0 at the others, and their slopes.
fn parabolas(t: F64) -> ([F64; 3], [F64; 3]) {
  ([0.5 * t * (t - 1.0), 1.0 - t * t, 0.5 * t * (t + 1.0)], [t - 0.5, -2.0 * t, t + 0.5])
}

fn gauss_weight(place: Int) -> F64 {
  gauss_weights[place % 3] * gauss_weights[place / 3 % 3] * gauss_weights[place / 9]
}

// How fast a field changes along each axis, given its value at each point.
fn rates(field: Points, slopes: [Vector]) -> (Vector, Vector, Vector) {
  var x = Vector.zero(), y = Vector.zero(), z = Vector.zero()
  for point, value in field {
    x += value * slopes[point].x
    y += value * slopes[point].y
    z += value * slopes[point].z
  }

  (x, y, z)
}

// Returns the shape functions' slopes in space, and the volume there for each unit of the cube's.
fn gradients_at(points: Points, sample: Sample) -> (List<Vector>, F64) {
  (u, v, w) = rates(points, sample.slopes)
  volume = u.dot(v.cross(w))
  (by_u, by_v, by_w) = (v.cross(w) / volume, w.cross(u) / volume, u.cross(v) / volume)
  (sample.slopes.map(slope => by_u * slope.x + by_v * slope.y + by_w * slope.z), volume)
}

// The share of the brick's volume whose weight each point carries.
pub fn volumes_of(points: Points) -> [F64; point_count] {
  var volumes = [0.0; point_count]
  for place, sample in at_gauss_points {
    (_, volume) = gradients_at(points, sample)
    for point, shape in sample.shapes { volumes[point] += shape * volume * gauss_weight(place) }
  }

  volumes
}

pub const freedom_count = 3 * point_count

// The rows of the stiffness matrix. Row and column 3 p + a belong to point p's movement on axis a.
pub fn stiffness(points: Points, stone: Stone) -> List<[F64; freedom_count]> {
  // The integral over the brick of the product of any two components of gradients.
  var products = List.filled(freedom_count, [0.0; freedom_count])
  for place, sample in at_gauss_points {
    (gradients, volume) = gradients_at(points, sample)
    var flat = [0.0; freedom_count]
    for point, gradient in gradients {
      flat.chunk(point, 3).copy_from([gradient.x, gradient.y, gradient.z])
    }

    for row, edit sums in products {
      weighted = flat[row] * volume * gauss_weight(place)
      for column in 0..freedom_count { sums[column] += weighted * flat[column] }
    }
  }

  (lambda, shear) = stone.lame()
  var rows = List.filled(freedom_count, [0.0; freedom_count])
  for a in 0..freedom_count by 3 {
    for b in 0..freedom_count by 3 {
      dot = products[a][b] + products[a + 1][b + 1] + products[a + 2][b + 2]
      for i in 0..3 {
        for j in 0..3 {
          rows[a + i][b + j] = lambda * products[a + i][b + j] + shear * products[a + j][b + i]
        }

        rows[a + i][b + i] += shear * dot
      }
    }
  }

  rows
}

// The stress at each of the brick's points, when those have been displaced.
pub fn stresses(points: Points, stone: Stone, displacements: Points) -> List<Stress> {
  at_own_points.map(sample => {
    (by_x, by_y, by_z) = rates(displacements, gradients_at(points, sample).0)
    stone.stress(by_x, by_y, by_z)
  })
}
