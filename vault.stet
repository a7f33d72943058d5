// Solves sparse, symmetric positive definite systems, with the same result on any machine.

pub module
