// How large some figures are, and how small they can be before they lose digits.

// Returns the largest magnitude, which isn't finite if a value isn't. Magnitudes have the order of
// their bits, in which a NaN comes last.
pub simd fn largest(values: [F64]) -> F64 {
  var most: u64 = 0
  for value in values { most = max(most, value.abs().bits()) }
  F64.from_bits(most)
}

// Below this, a figure's own rounding error is subnormal, so it may have lost digits.
pub const least_scale = F64.smallest_normal() / F64.epsilon()

// Below this, a product with `factor` may have lost digits, or its other factor may have.
pub fn least_product(factor: F64) -> F64 {
  if factor > 1.0 { least_scale * factor } else { least_scale }
}
