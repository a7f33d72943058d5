// Solves sparse, symmetric positive definite systems, with the same result on any machine.

pub module

import ./sparse/matrix

pub type UnknownCount = matrix.UnknownCount

pub type Matrix = matrix.Matrix
pub type MatrixBuilder = matrix.MatrixBuilder
pub type BadEntry = matrix.BadEntry
pub type Position = matrix.Position
