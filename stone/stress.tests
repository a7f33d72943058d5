test "principal stresses have the tensor's three invariants" (parts: [i8; 6]) {
  [xx, yy, zz, xy, yz, zx] = parts.map(part => F64(part)) else panic("there are six")
  [a, b, c] = Stress { xx, yy, zz, xy, yz, zx }.principal()
  expect a <= b <= c
  expect (a + b + c).is_near(xx + yy + zz, 1e-11)
  expect (a * b + b * c + c * a).is_near(
    xx * yy + yy * zz + zz * xx - xy * xy - yz * yz - zx * zx,
    1e-9,
  )
  determinant = xx * yy * zz + 2.0 * xy * yz * zx - xx * yz * yz - yy * zx * zx - zz * xy * xy
  expect (a * b * c).is_near(determinant, 1e-7)
}

expect Stress { ..Stress.zero(), xy: 5.0 }.principal() == [-5.0, 0.0, 5.0]

test "stone that's stretched and free to narrow has only the stress along its length" {
  stress = limestone.stress(
    Vector { x: 1e-4, y: 0.0, z: 0.0 },
    Vector { x: 0.0, y: -2e-5, z: 0.0 },
    Vector { x: 0.0, y: 0.0, z: -2e-5 },
  )

  expect stress.xx.is_near(2e6, 1e-6) and stress.components()[1..].all(part => part.abs() < 1e-6)
}

test "an impossible stone is noticed" {
  expect limestone.is_possible()
  expect not each(
    Stone { ..limestone, youngs_modulus: 0.0 },
    Stone { ..limestone, poissons_ratio: 0.5 },
    Stone { ..limestone, density: F64.nan() },
  ).is_possible()
}
