# Notes

## Open questions
- **How small is a "vanishingly small" pivot?** SPEC.md gives no number. A pivot is judged against
  its own unknown's diagonal entry, so that the choice of units doesn't matter, and the caller can
  set the ratio. Whatever the ratio, a pivot has also vanished if it's subnormal, or if its
  estimated rounding error is a thousandth of it. That estimate is made once the last front is done.
- **Is an estimate of that error enough?** It comes from fixed random loads, which miss a pivot
  that's all rounding about once in 1e11, and a matrix could be built to defeat them. The ratio still
  applies then. The exact error would take about as long again as factoring.
- **How tiny is a "tiny" residual?** A vault's is under 1e-15, but sums are plain, so rows of 100,000
  entries have left 4e-12. Refining each solution would cost a second solve, and change every figure.
- **How far should a caller's own mesh be checked?** Bricks are only refused for overlapping if one
  has another's middle point. Otherwise the stone that they share counts twice, and finding it would
  take a geometric search with a tolerance. A brick's shape is only checked at 54 places.
- **Is a fused multiply-add "basic" arithmetic?** It's taken not to be.
- **Which figures are "answers" in rule 4?** A solution, a residual, a response and the principal
  stresses of one. `Matrix.times`, and `principal` of a stress that the caller made up, are plain
  arithmetic that can overflow. The `pivot` in a `BadPivot` is given as it was, even if it's a NaN.

## Rules that must always hold
1. My checker gets the very same figures as I do, to the bit, on any machine and any number of
   threads. So floats only meet `+`, `-`, `*`, `/` and `sqrt`, in an order that the input alone
   decides.
2. The answer solves my system: its residual is tiny, and on a small problem it's what plain dense
   elimination gives, to within rounding.
3. A negative or vanishing pivot never gives me figures. I'm told which of my unknowns is
   responsible, and my checker is told the same one.
4. Input that makes no sense is refused, and I'm never handed an infinity or a NaN as an answer.
5. A vault of a hundred thousand unknowns factors in seconds, with little fill, and no update is
   kept once its parent has absorbed it.
6. I can use one factor for any number of loads, and no load changes the answer to another.
7. The stresses are those of the stone that I described, and the supports carry all of the load.

## Other rules
- The unknown that's named is the first in the order of elimination whose pivot fails the ratio or
  is subnormal, or if there's none, the first that's lost in rounding. If a whole part is loose,
  that's one of the unknowns that move with it, and it may be far from the missing support.
- A row of more than 400 entries is taken to round worse the longer it is, so pivots vanish sooner.
- A structure that's held is still called unstable if it's so flexible that a pivot vanishes, as a
  pier 750 times as tall as it's wide is.
- The subtrees beside a bad pivot may run to their end before the failure is reported, even on one
  thread. So a refusal can take nearly as long as a factor.
- An entry above the diagonal is refused, and not mirrored.
- The same input means the same entries in the same order. An entry's values are summed as they
  came, and an explicit zero counts as an entry, so either can change the last bits.
- Figures repeat within one version of the package. A change to the ordering, to the merging of
  fronts or to the height of a strip changes the last bits, and the recorded figures in the tests
  with them.
- A matrix has at most 2^32 unknowns.
- A solution that overflows is refused. So is one that underflows, which is when there are loads,
  but all of them or all of the solution's values are under about 1e-292.
- A structure is refused if its stone has weight, but all its points' masses or volumes are under
  that limit. So is a response if something moves, but all its stresses or strains are, or if a push
  is so slight that there's no force. A residual is none if its divisor underflows.
- A stress above about 4e307 counts as an overflow, since its principal stresses might be infinite.
- A point's stress is the mean over the bricks that share it.
- A barrel's rise is at least half its span, and it's one rib's width longer than its bays.
