# vault

A sparse solver for symmetric positive definite systems, which gives the same figures, bit for bit,
on any number of threads. SPEC.md describes it.
