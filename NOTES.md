# Notes

## Rules that must always hold
1. My checker gets the very same figures as I do, to the bit, on any machine and any number of
   threads. So floats only meet `+`, `-`, `*`, `/` and `sqrt`, in an order that the input alone
   decides.
2. The answer solves my system: its residual is tiny, and on a small problem it's what plain dense
   elimination gives, to within rounding.
3. A negative or vanishing pivot never gives me figures. I'm told which of my unknowns is
   responsible, and my checker is told the same one.
4. Input that makes no sense is refused, and I'm never handed an infinity or a NaN as an answer.
   Answers are solutions, residuals, responses and their principal stresses, and both kinds of
   report.
5. A vault of a hundred thousand unknowns factors in seconds, with little fill, and no update is
   kept once its parent has absorbed it.
6. I can use one factor for any number of loads, and no load changes the answer to another.
7. The figures are those of the stone and the loads that I described, and the supports carry all of
   the load. So I get none from a brick that's flat or nearly so where it's checked, and none that
   have lost one of my loads because others cancel.
8. I'm never told that a vault stands without a line that balances my loads, and presses every joint
   within its depth without slipping.
9. Joints that cut a piece free, and share no point, balance its loads and supports, to within
   rounding, however coarse the mesh.
10. Push limits never disagree with a thrust report, so I get none for a barrel that doesn't stand
    under my loads alone. Each is within a thousandth of the exact limit, or of 1 if that's less,
    unless it rests on a line with nothing to spare from slipping.

## Other rules
- A pivot is lost in rounding if its estimated error is a thousandth of it, whatever the tolerance.
  A row of more than 400 entries is taken to round worse the longer it is, so pivots vanish sooner.
- The unknown that's named is the first in the order of elimination whose pivot fails the ratio or
  is subnormal, or if there's none, the first that's lost in rounding. If a whole part is loose,
  that's one of the unknowns that move with it, and it may be far from the missing support. Its
  `pivot` is given as it was, even if it's a NaN.
- An entry's values are summed in the order in which they came.
- A change to the ordering, to the merging of fronts or to the height of a strip changes the last
  bits, and the recorded figures in the tests with them.
- A solution underflows if there are loads, but all of them or all of its values are too small. A
  structure does if its stone has weight, but all its points' masses or volumes are. A response does
  if something moves, but all its stresses or strains are, or if a push is so slight that there's no
  force.
- A brick is checked at its 27 points, and at the 27 that it's integrated at. The box that it's
  compared with is square-cornered, and its sides are the longest tangent along each mesh line.
- Among loads that cancel, own weight and a push count as their force on all the stone, and a load's
  size is its largest component.
- A point's stress is the mean over the bricks that share it.
- A barrel is one rib's width longer than its bays.
- A joint is those faces of its piece's bricks whose nine points are all named, as seen along their
  mean normal. The piece receives there what other stone, supports and point forces give it.
- A joint's face is eight flat triangles around its middle point. If the joint isn't flat, its
  centroid weights them by the area that's seen along the normal, and its centre of pressure is in
  the plane through that centroid.
- A face turns a right angle if any quarter of it does, or comes within the rounding of its points.
- A joint with several faults is refused for the first in README.md's list, and the lowest brick or
  point at fault is named.
- A bed joint's piece is the next course towards the crown, and the crown's is on its right. A
  line's forces are those on each of those pieces, and its centres are halfway along the nave.
- A push that's tried for a limit gets no elastic response. So if that alone would overflow or
  underflow, a thrust report with the limit's push is refused, and gives no verdict.
- No push moves stone that has no weight, so if such a barrel stands, both its limits are 1.
