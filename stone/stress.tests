// Makes every sweep, whether or not it changes anything.
fn Stress.plain_principal(self) -> [F64; 3] {
  // shear[k] is between the two axes other than k.
  var normal = [@xx, @yy, @zz], shear = [@yz, @zx, @xy]
  for turn in 0..3 * sweep_count {
    (axis, p, q) = (turn % 3, (turn + 1) % 3, (turn + 2) % 3)
    if shear[axis] == 0.0 { continue }
    ratio = (0.5 * normal[q] - 0.5 * normal[p]) / shear[axis]
    tangent = (if ratio < 0.0 { -1.0 } else { 1.0 }) / (ratio.abs() + (ratio * ratio + 1.0).sqrt())
    cosine = 1.0 / (tangent * tangent + 1.0).sqrt()
    sine = tangent * cosine
    normal[p] -= tangent * shear[axis]
    normal[q] += tangent * shear[axis]
    shear[axis] = 0.0
    (shear[q], shear[p]) =
      (cosine * shear[q] - sine * shear[p], sine * shear[q] + cosine * shear[p])
  }

  normal.sort_with((a, b) => a < b)
  normal
}

fn has_plain_bits(stress: Stress) -> Bool {
  fast = stress.principal()
  plain = stress.plain_principal()
  [0, 1, 2].all(at => fast[at].bits() == plain[at].bits())
}

test "stopping early changes no bit of any principal stress" (stress: Stress) {
  expect has_plain_bits(stress)
}

test "nor does it when the shears are slight" (parts: [i8; 6], scale: i16, slightness: u8) {
  normal = 1.0.ldexp(scale % 1000)
  shear = normal.ldexp(-Int(slightness % 64))
  expect has_plain_bits(Stress {
    xx: F64(parts[0]) * normal,
    yy: F64(parts[1]) * normal,
    zz: F64(parts[2]) * normal,
    xy: F64(parts[3]) * shear,
    yz: F64(parts[4]) * shear,
    zx: F64(parts[5]) * shear,
  })
}

test "nor when a component isn't finite" {
  odd = [1.0, -2.0, F64.nan(), F64.infinity()]
  shear = each(0.0, 1e-30, 1.0)
  expect has_plain_bits(Stress {
    ..Stress.zero(),
    xx: odd[each(0..4)],
    yy: odd[each(0..4)],
    zz: odd[each(0..4)],
    xy: shear,
  })
}

test "principal stresses have the tensor's three invariants" (parts: [i8; 6]) {
  [xx, yy, zz, xy, yz, zx] = parts.map(part => F64(part)) else panic("there are six")
  [a, b, c] = Stress { xx, yy, zz, xy, yz, zx }.principal()
  expect a <= b <= c
  expect (a + b + c).is_near(xx + yy + zz, 1e-11)
  expect (a * b + b * c + c * a).is_near(
    xx * yy + yy * zz + zz * xx - xy * xy - yz * yz - zx * zx,
    1e-9,
  )
  determinant = xx * yy * zz + 2.0 * xy * yz * zx - xx * yz * yz - yy * zx * zx - zz * xy * xy
  expect (a * b * c).is_near(determinant, 1e-7)
}

test "the largest stresses that are in range have finite principal stresses" (parts: [i8; 6]) {
  [xx, yy, zz, xy, yz, zx] =
    parts.map(part => F64(part % 3) / 2.0 * max_component) else panic("there are six")
  stress = Stress { xx, yy, zz, xy, yz, zx }
  expect stress.is_in_range() and stress.principal().all(value => value.is_finite())
}

expect Stress { ..Stress.zero(), xy: 5.0 }.principal() == [-5.0, 0.0, 5.0]

test "stone that's stretched and free to narrow has only the stress along its length" {
  stress = limestone.stress(
    Vector { x: 1e-4, y: 0.0, z: 0.0 },
    Vector { x: 0.0, y: -2e-5, z: 0.0 },
    Vector { x: 0.0, y: 0.0, z: -2e-5 },
  )

  expect stress.xx.is_near(2e6, 1e-6) and stress.components()[1..].all(part => part.abs() < 1e-6)
}

test "an impossible stone is noticed" {
  expect limestone.is_possible() and Stone { ..limestone, density: 0.0 }.is_possible()
  expect not each(
    Stone { ..limestone, youngs_modulus: 0.0 },
    Stone { ..limestone, youngs_modulus: F64.infinity() },
    Stone { ..limestone, poissons_ratio: 0.5 },
    Stone { ..limestone, poissons_ratio: -1.0 },
    Stone { ..limestone, density: F64.infinity() },
    Stone { ..limestone, density: F64.nan() },
  ).is_possible()
}
