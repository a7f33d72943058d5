// Solves sparse, symmetric positive definite systems, with the same result on any machine.

pub module

import ./floats/hashing { Fingerprint }
import ./sparse/factor
import ./sparse/matrix
import ./sparse/pivots

pub type UnknownCount = matrix.UnknownCount

pub type Matrix = matrix.Matrix
pub type MatrixBuilder = matrix.MatrixBuilder
pub type BadEntry = matrix.BadEntry
pub type Position = matrix.Position

pub type Factor = factor.Factor
pub type PivotTolerance = pivots.PivotTolerance
pub type BadPivot = pivots.BadPivot
pub type BadLoads = factor.BadLoads

// Lets two people compare their figures by reading out one line. It's the SHA-256 of the values'
// bits, eight bytes each with the lowest first, in hexadecimal.
pub fn fingerprint(values: [F64]) -> Text {
  var hash = Fingerprint.new()
  hash.add(values, value => [value])
  hash.text()
}
