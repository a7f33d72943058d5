# Notes

## Open questions
None.

## Rules that must always hold
1. My checker gets the very same figures as I do, to the bit, on any machine and any number of
   threads. So floats only meet `+`, `-`, `*`, `/` and `sqrt`, in an order that the input alone
   decides.
2. The answer solves my system: its residual is tiny, and on a small problem it's what plain dense
   elimination gives, to within rounding.
3. A negative or vanishing pivot never gives me figures. I'm told which of my unknowns is
   responsible, and my checker is told the same one.
4. Input that makes no sense is refused, and I'm never handed an infinity or a NaN as an answer.
   Answers are solutions, residuals, responses and their principal stresses, and both kinds of report.
5. A vault of a hundred thousand unknowns factors in seconds, with little fill, and no update is
   kept once its parent has absorbed it.
6. I can use one factor for any number of loads, and no load changes the answer to another.
7. The figures are those of the stone and the loads that I described, and the supports carry all of
   the load. So I get none from a brick that's flat or nearly so where it's checked, and none that
   have lost one of my loads because others cancel.
8. I'm never told that a vault stands without a line that balances my loads, and presses every joint
   within its depth without slipping.
9. Joints that cut a piece free, and share no point, balance its loads and supports, to within
   rounding, however coarse the mesh.
10. Push limits never disagree with a thrust report, so I get none for a barrel that doesn't stand
    under my loads alone. Each is within a thousandth of the exact limit, or of 1 if that's less,
    unless it rests on a line with nothing to spare from slipping.

## Other rules
- Whatever the tolerance, a pivot has vanished if it's subnormal, or if its estimated rounding error
  is a thousandth of it. The estimate comes from fixed random loads, which miss a pivot that's all
  rounding about once in 1e11, and a matrix could be built to defeat them. A row of more than 400
  entries is taken to round worse the longer it is, so pivots vanish sooner.
- The `pivot` in a `BadPivot` is given as it was, even if it's a NaN.
- Solutions aren't refined. A vault's residual is under 1e-15, but rows of 100,000 entries have left
  4e-12.
- Stone that's shared by bricks which overlap counts twice.
- The unknown that's named is the first in the order of elimination whose pivot fails the ratio or
  is subnormal, or if there's none, the first that's lost in rounding. If a whole part is loose,
  that's one of the unknowns that move with it, and it may be far from the missing support.
- A structure that's held is still called unstable if it's so flexible that a pivot vanishes, as a
  pier 750 times as tall as it's wide is.
- The subtrees beside a bad pivot may run to their end before the failure is reported, even on one
  thread. So a refusal can take nearly as long as a factor.
- An entry above the diagonal is refused, and not mirrored.
- The same input means the same entries in the same order. An entry's values are summed as they
  came, and an explicit zero counts as an entry, so either can change the last bits.
- Figures repeat within one version of the package. A change to the ordering, to the merging of
  fronts or to the height of a strip changes the last bits, and the recorded figures in the tests
  with them.
- A matrix has at most 2^32 unknowns.
- A solution that overflows is refused. So is one that underflows, which is when there are loads,
  but all of them or all of the solution's values are under about 1e-292.
- A structure is refused if its stone has weight, but all its points' masses or volumes are under
  that limit. So is a response if something moves, but all its stresses or strains are, or if a push
  is so slight that there's no force. A residual is none if its divisor underflows.
- A stress above about 4e307 counts as an overflow, since its principal stresses might be infinite.
- A point's stress is the mean over the bricks that share it.
- A barrel's rise is at least half its span, and it's one rib's width longer than its bays.
- A joint's face is eight flat triangles around its middle point. If the joint isn't flat, its
  centroid weights them by the area that's seen along the normal, and its centre of pressure is in
  the plane through that centroid.
- A face turns a right angle if any quarter of it does, or comes within the rounding of its points.
- A joint with several faults is refused for the first in this order: a missing brick, a missing
  point, no faces, a stray point, a face inside the piece, no mean normal, a face that turns. The
  lowest brick or point at fault is named.
- Verdicts and slipping go by the figures as reported, with no allowance for rounding. So a joint that
  carries only rounding error can get any verdict, and at friction 0 a shear of that size slips.
- A line's forces are those on each bed joint's piece, and its centres are halfway along the nave.
- A line is only given if its figures as reported press every joint and slip at none. If the only
  lines are within rounding of failing that, there may be said to be none. Where that's so over a
  range of pushes, as it can be at a friction of 1, a push limit can be too low.
- A line's forces are good to the rounding of the largest load. So a reach can miss its millionth if
  it depends on loads that are some hundred million times smaller, and a push limit can miss its
  thousandth if the stone's weight is lost in that rounding.
- A line is refused for a structure whose mesh, with its supports, isn't exactly the barrel's, and
  for any load with a part along the nave, even if another load cancels it.
- Both kinds of report refuse all the loads that `respond` does, and figures of their own that
  overflow or underflow.
- Push limits are refused whenever a line of thrust is, with the same failure. They're also refused
  if a push that's tried overflows, or makes a `lost_load`, for which it counts as my last load.
- A push that's tried for a limit gets no elastic response. So if that alone would overflow or
  underflow, a thrust report with the limit's push is refused, and gives no verdict.
- No push moves stone that has no weight, so if such a barrel stands, both its limits are 1.
