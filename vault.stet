// Solves sparse, symmetric positive definite systems, with the same result on any machine.

pub module

import ./sparse/fingerprint as fingerprints
import ./sparse/matrix
import ./sparse/multifrontal

pub type UnknownCount = matrix.UnknownCount

pub type Matrix = matrix.Matrix
pub type MatrixBuilder = matrix.MatrixBuilder
pub type BadEntry = matrix.BadEntry
pub type Position = matrix.Position

pub type Factor = multifrontal.Factor
pub type PivotTolerance = multifrontal.PivotTolerance
pub type BadPivot = multifrontal.BadPivot
pub type BadLoads = multifrontal.BadLoads

// Returns a SHA-256 of some figures, which changes if any bit of them does.
pub fn fingerprint(values: [F64]) -> Text { fingerprints.of(values) }
