// Stresses, and the stone that relates them to strains. Units are metres, kilograms and pascals.
import vectors { Vec3 }

pub type Vector = Vec3<F64>

// A linear elastic material that's the same in every direction.
pub data Stone { youngs_modulus: F64, poissons_ratio: F64, density: F64 }

pub const limestone = Stone { youngs_modulus: 20e9, poissons_ratio: 0.2, density: 2200.0 }

pub fn Stone.is_possible(self) -> Bool {
  claim result
    == ([@youngs_modulus, @poissons_ratio, @density].all(value => value.is_finite())
      and @youngs_modulus > 0.0
      and @density >= 0.0
      and -1.0 < @poissons_ratio < 0.5)

  0.0 < @youngs_modulus < F64.infinity()
    and -1.0 < @poissons_ratio < 0.5
    and 0.0 <= @density < F64.infinity()
}

// Lamé's two constants, the second of which is the shear modulus.
internal fn Stone.lame(self) -> (F64, F64) {
  shear = @youngs_modulus / (2.0 * (1.0 + @poissons_ratio))
  (2.0 * shear * @poissons_ratio / (1.0 - 2.0 * @poissons_ratio), shear)
}

// Hooke's law, given how fast the displacement changes along each axis.
internal fn Stone.stress(self, by_x: Vector, by_y: Vector, by_z: Vector) -> Stress {
  (lambda, shear) = @lame()
  from_swelling = lambda * (by_x.x + by_y.y + by_z.z)
  Stress {
    xx: from_swelling + 2.0 * shear * by_x.x,
    yy: from_swelling + 2.0 * shear * by_y.y,
    zz: from_swelling + 2.0 * shear * by_z.z,
    xy: shear * (by_x.y + by_y.x),
    yz: shear * (by_y.z + by_z.y),
    zx: shear * (by_z.x + by_x.z),
  }
}

// Tension is positive.
pub data Stress { xx: F64, yy: F64, zz: F64, xy: F64, yz: F64, zx: F64 }
pub Stress is vector

pub fn Stress.zero() -> Stress {
  Stress { xx: 0.0, yy: 0.0, zz: 0.0, xy: 0.0, yz: 0.0, zx: 0.0 }
}

pub fn Stress.components(self) -> [F64; 6] { [@xx, @yy, @zz, @xy, @yz, @zx] }

// A principal stress can be three times the largest component.
const max_component = F64.max_value() / 4.0

// Whether it's finite, with enough room to spare that its principal stresses are too.
internal fn Stress.is_in_range(self) -> Bool {
  claim if result { @components().all(value => value.is_finite()) }
  claim if @components().all(value => value.abs() <= 4e307) { result }

  @components().all(value => value.abs() <= max_component)
}

// Jacobi's method converges quadratically, and a 3 by 3 matrix needs about four sweeps.
const sweep_count = 8

// The three principal stresses, from the most compressive to the most tensile. They're found by
// rotations, since the usual formula needs a cosine, which isn't correctly rounded.
pub fn Stress.principal(self) -> [F64; 3] {
  // shear[k] is between the two axes other than k.
  var normal = [@xx, @yy, @zz], shear = [@yz, @zx, @xy]
  for axis in 0..3 { rotate(edit normal, edit shear, axis) }
  for axis in 0..3 { rotate(edit normal, edit shear, axis) }
  for _ in 2..sweep_count {
    if has_settled(normal, shear) { break }
    rotate(edit normal, edit shear, 0)
    if has_settled(normal, shear) { break }
    rotate(edit normal, edit shear, 1)
    if has_settled(normal, shear) { break }
    rotate(edit normal, edit shear, 2)
  }

  (a, b) = in_order(normal[0], normal[1])
  (c, high) = in_order(b, normal[2])
  (low, middle) = in_order(a, c)
  [low, middle, high]
}

inline fn in_order(a: F64, b: F64) -> (F64, F64) {
  (if b < a { b } else { a }, if b < a { a } else { b })
}

// Turns about an axis until there's no shear between the other two.
inline fn rotate(edit normal: [F64; 3], edit shear: [F64; 3], axis: Int) {
  (p, q) = ((axis + 1) % 3, (axis + 2) % 3)
  if shear[axis] == 0.0 { return }
  ratio = (0.5 * normal[q] - 0.5 * normal[p]) / shear[axis]
  tangent = (if ratio < 0.0 { -1.0 } else { 1.0 }) / (ratio.abs() + (ratio * ratio + 1.0).sqrt())
  cosine = 1.0 / (tangent * tangent + 1.0).sqrt()
  sine = tangent * cosine
  normal[p] -= tangent * shear[axis]
  normal[q] += tangent * shear[axis]
  shear[axis] = 0.0
  (shear[q], shear[p]) = (cosine * shear[q] - sine * shear[p], sine * shear[q] + cosine * shear[p])
}

// Whether no further rotation can change a bit of the normal stresses. One moves two of them by at
// most its shear squared over the gap between them, and the sum of the shears' squares never grows.
// A move of less than a quarter of epsilon is rounded away, and this allows half of that. The
// limits keep its own arithmetic clear of underflow and overflow.
inline fn has_settled(normal: [F64; 3], shear: [F64; 3]) -> Bool {
  [x, y, z] = normal
  least = lesser(lesser(x.abs(), y.abs()), z.abs())
  gap = lesser(lesser((x - y).abs(), (y - z).abs()), (z - x).abs())
  squares = shear[0] * shear[0] + shear[1] * shear[1] + shear[2] * shear[2]
  squares < F64.epsilon() / 8.0 * least * gap
    and lesser(least, gap) > 1e-100
    and x.abs() + y.abs() + z.abs() < 1e100
}

inline fn lesser(a: F64, b: F64) -> F64 {
  if a < b { a } else { b }
}
