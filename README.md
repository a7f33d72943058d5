# vault

This package finds the stresses in a stone vault, and says whether the vault stands. A checker who
runs the same analysis gets the same figures, bit for bit, on any machine and any number of threads.
Its solver also takes any sparse, symmetric positive definite system of your own.

## Analysing a vault

Make a project with `stet new . tool empty`, and add the package with
`stet add PATH/TO/THIS/FOLDER stone/vault`. Put this in src/main.stet, and run it with
`stet run src/main.stet`.

```stet
import stone/vault/masonry { Barrel, Structure, Vector }

fn main() {
  // Build a pointed barrel vault of two bays. Making the structure factors it, once.
  barrel = Barrel { span: 10.0, rise: 6.5, bay_count: 2 }
  structure = Structure.new(barrel.mesh(), masonry.limestone)

  // Get its stresses under its own weight. Each point of the mesh has one.
  response = structure.respond([:own_weight])
  crown = structure.mesh().nearest_point(Vector { x: 0.0, y: 2.8, z: 6.5 }) else return
  [least, _, greatest] = response.stresses[crown].principal()
  Console.print("Under the crown: {least.to_fixed(0)} to {greatest.to_fixed(0)} Pa")

  // See whether it stands, if its joints have a friction of 0.6.
  thrust = structure.thrust_report(barrel, [:own_weight], 0.6)
  Console.print("It stands: {thrust.stands()}")

  // Compare the whole response with a checker's, who has sent you this one line.
  from_checker = "abb9c3bed80483ca2ba079d76ebf3424b5a3a10cec99ea45b1cd0f23c3960e6f"
  Console.print("The checker agrees: {response.fingerprint() == from_checker}")
}
```

```text
Under the crown: -135254 to -6927 Pa
It stands: true
The checker agrees: true
```

Units are metres, kilograms, newtons and pascals, and tension is positive. The x axis runs across
the nave, y along it and z up. A load is `:own_weight`, a `:force` on one point, or a `:push` on all
the stone, as a fraction of its weight.

`Barrel` makes a ribbed vault that's built in at both springings, and you can fill in a `Mesh` for
any other shape. If you give `mesh` a `Fineness`, give the same one to each call that takes the
barrel.

A barrel stands if some line of thrust presses every bed joint within its depth, and slips at none,
since cracked stone finds such a line. A line's *reach* is the farthest that it gets from the middle
of a joint, as a fraction of half the joint's depth. `thrust.line` is a line of least reach, and the
barrel stands if that reach is at most 1. It's none if every line slips or leaves a joint unpressed.

### Its joints, and how hard it can be pushed

```stet
import stone/vault/masonry { Barrel, Structure }

fn main() {
  barrel = Barrel { bay_count: 2 }
  structure = Structure.new(barrel.mesh(), masonry.limestone)

  joints = structure.joint_reports(barrel.bed_joints(), [:own_weight], 0.6)
  Console.print("Springing: {joints[0].verdict.name}. Crown: {joints[20].verdict.name}.")

  match structure.push_limits(barrel, [:own_weight], 0.6) {
    some(limits) => Console.print("It takes {limits.right} right, and {limits.left} left.")
    none => Console.print("It doesn't stand under these loads alone.")
  }
}
```

```text
Springing: outside. Crown: opens.
It takes 0.104 right, and 0.104 left.
```

A barrel's bed joints run from the left springing to the right. In any other mesh, you name a
`Joint` by a piece's bricks and the points of its faces. A report gives the force and moment that
the piece receives there, its pressures, with compression positive, and whether it slips. Its
verdict is `not_pressed`, `outside` if the centre of pressure is beyond the joint's convex outline,
`opens` if the least pressure is negative, or else `closed`. Each call solves once, so ask for all
your joints together. Both kinds of report have a `fingerprint` too.

`push_limits` gives the greatest sideways push that the barrel takes on top of your loads, as a
fraction of its weight. Right is towards positive x. Each figure is rounded down to a thousandth, so
the barrel stands under the figure itself.

### A full-size vault

The demo analyses a nave of six bays under three loads, and `--help` lists its options. The variable
`STET_CORES` limits the threads. Run these lines in this folder:

    stet build src/demo/main.stet -o tmp/demo
    tmp/demo
    STET_CORES=1 tmp/demo    # the same figures
    tmp/demo --slide         # fails, and names a point that nothing holds

| Unknowns | Entries in the factor | Cores | Assemble, order and factor | Each load | Peak memory |
|-|-|-|-|-|-|
| 113,049 | 45 million | 1 | 1.7 s | 0.07 s | 0.5 GB |
| 113,049 | 45 million | 4 | 0.6 s | 0.03 s | 0.5 GB |
| 902,961 | 515 million | 4 | 13 s | 0.3 s | 5.6 GB |

That nave's joints and best line take 0.2 s on 4 cores, and its push limits take 0.3 s.

## Solving a system of your own

```stet
import stone/vault

fn main() {
  // Give the lower triangle, as (row, column, value). Values for the same entry are summed.
  var builder = vault.MatrixBuilder.new(2)
  builder.add(0, 0, 4.0)
  builder.add(1, 0, 2.0)
  builder.add(1, 1, 10.0)
  matrix = builder.finish()

  // Factor it once, and solve for as many loads as you like.
  factor = vault.Factor.new(matrix)
  Console.print("{factor.solve([8.0, 22.0])}")
  Console.print("{factor.solve([4.0, 2.0])}")
}
```

```text
[1, 2]
[1, 0]
```

`matrix.relative_residual(solution, loads)` says how good a solution is, and
`vault.fingerprint(solution)` is the line for a checker to compare.

## Refusals and limits

### What's refused
- **A barrel** is a `BadBarrel` if a length or a count isn't positive and finite, its rise is under
  half its span, its ribs are too wide or too deep, its mesh is too fine for a matrix, or its points
  overflow. A rib's depth may be 0.
- **A structure** is refused if its stone is impossible, a point is missing or isn't finite, or one
  brick has another's middle point. If nothing holds a point, `unstable` names it and the axis. A
  structure that's held but extremely flexible, such as a pier 750 times as tall as it's wide, is
  called unstable too.
- **A brick that's flat, nearly flat or inside out** is a `distorted_brick`. It's checked at 54
  places, and at each its tangents have to span at least a hundredth of the volume of a box with its
  longest tangents. So size, place and thinness don't matter, but a corner within about a degree of
  flat is refused, and so is an edge that's under a hundredth of the one opposite.
- **A load** is refused if it isn't finite or is on a missing point.
- **Huge loads that cancel** are refused, since their rounding could swallow another. Along each
  axis, what cancels is the lesser of the loads' totals each way, wherever they act. It may be at
  most a billion times the smallest load that isn't zero, or else no more than own weight and the
  pushes come to together. `lost_load` gives the smallest load's index. That can be a mere speck of
  a force, such as a cosine leaves at the crown in a wind load without own weight. Setting the speck
  to 0 cures that.
- **Reports and push limits** refuse every load that `respond` does, and a friction that's negative
  or isn't finite.
- **A joint** is a `BadJoint` if it names a missing brick or point, has no faces or a stray point,
  has a face inside its piece, has no mean normal, or has a face that turns a right angle from that.
- **A thrust report** refuses a load with any part along the nave, even if another cancels it, and a
  structure whose mesh and supports aren't exactly the barrel's.
- **Push limits** refuse what a thrust report does, with the same failure. Each push that they try
  counts as your last load, so they're also refused if one makes a `lost_load`, or if its line
  overflows or underflows.
- **A matrix's entry** is refused if it's outside the matrix, is above the diagonal or isn't finite.
  `solve` refuses loads that aren't finite or are of the wrong number.
- **A pivot** is refused if it's no more than 1e-10 of its diagonal entry, which
  `Factor.new(matrix, pivot_tolerance: …)` changes, or if it's subnormal or lost in rounding.
  `BadPivot` names the unknown that's responsible. A refusal can take nearly as long as a factor.
- **Figures that overflow or underflow** are refused, whether they're entries, masses, solutions,
  responses or reports. A stress overflows above about 4e307, and figures underflow if all of them
  are under about 1e-292. A residual that overflows or underflows is none.

### Limits of the stresses and joints
- The stone is linear elastic, so it doesn't crack, and tension shows where real joints would open.
  The peak at a built-in corner keeps rising as the mesh is refined.
- A fold in a brick can be missed between the places that are checked. Bricks that overlap without
  sharing a middle point are accepted, and their shared stone counts twice.
- Two joints that share points each report all that passes there, so only joints that share none
  need balance a piece.
- Verdicts make no allowance for rounding. A joint that carries only rounding error can get any
  verdict, and at a friction of 0 a shear of that size slips.

### Limits of standing and pushing
- The walls are rigid, and take any thrust without spreading. The stone doesn't crush, however near
  an edge the line runs.
- The whole length acts together. A point force is shared by all of the nave, so a local collapse
  isn't looked for, and a rib's depth counts between the ribs too. A round barrel of span 10 that's
  0.3 thick falls, but stands with ribs that are 0.5 deep and only a millimetre wide.
- A line is checked only at the mesh's joints, so too coarse a fineness can make a falling barrel
  stand. A round barrel that's 0.55 thick falls with `up: 20`, and stands with `up: 4`.
- A pointed barrel's bed joints follow the mesh, and lean away from the arc's radius. Where slipping
  decides, stone that's cut along the radius can take less or more, and the verdict can differ.
- A force on the crown's joint loads the course on its left. So a heavy force there can make left
  and right differ in a symmetric vault.
- A reach is the least to within a millionth, which is relative above 1 and never decides the
  verdict. A push limit is within a thousandth of the exact one. Both are only good to the rounding
  of the largest load, so they can miss if they depend on loads some hundred million times smaller,
  or on a weight that's lost in that rounding.
- If the only lines are within rounding of slipping or of leaving a joint unpressed, there may be
  said to be none, and a push limit can be too low. Take a round barrel of span 10 that's 4 thick,
  with one bay, no ribs and no own weight. Put 1,000,000 N downward on each of the points nearest to
  (4.95, 2.8, 4.95) and (-4.95, 2.8, 4.95). At a friction of 1.000000001, its limits are 0.082 each
  way. At exactly 1, they're 0.080 to the right and 0.028 to the left.
- A push limit is 1 if the barrel still stands there. A barrel that doesn't stand under your loads
  alone gets none, even if some push would set it right.

### Limits of the solver
- Figures repeat within one version of the package, for the same entries in the same order. A 0 that
  you add counts as an entry, and can change the last bits.
- A matrix has at most 2^32 unknowns.
- Solutions aren't refined. A vault's residual is under 1e-15, but rows of 100,000 entries have left
  4e-12.
- Fixed random loads find the pivots that are lost in rounding. They miss one about once in 1e11,
  and a matrix could be built to defeat them.
- Rows that link far-apart unknowns can cause far too much fill, if they're over a quarter of all
  the rows, or over an eighth and have no more than about 124 entries.
- `Matrix.times` is plain arithmetic, and can overflow to an infinity or a NaN. So can the principal
  stresses of a `Stress` that you made up yourself.

## What's proved, and what's tested

The proofs are about calls that return. None says that a sound matrix, mesh or load is accepted,
that an answer is accurate, or that a whole answer's bits repeat, so those are only tested.

These are proved of the solver:
- **Every pivot passed its own test.** In any factor that you're given, each pivot is positive, and
  above the tolerance times its unknown's diagonal entry, as `Matrix.at` reads it. The check for
  pivots that are lost in rounding has passed too, but its estimate is only tested.
- **A `BadPivot` names one of your unknowns,** with its diagonal entry. That it's the first to fail
  is only tested.
- `MatrixBuilder.add` accepts and stores exactly the finite values that are in the lower triangle,
  and changes nothing when it refuses one. Summing them is only tested.
- `Factor.solve` refuses loads that aren't finite or are of the wrong number, and only blames them
  for those faults if they have them.
- **The innermost loops round as plain sums do,** for a tile below the diagonal in factoring, a
  strip in solving and a full block in a product. That they're given the right ones in the right
  order is only tested.

These are proved of the masonry:
- **These faults are always refused:** an impossible stone, a missing point or brick, a point or a
  load that isn't finite, a brick with another's middle point, a bad friction, a load along the nave
  in a thrust report, and a barrel's lengths, counts, rise and ribs. `push_limits` refuses whatever
  `thrust_report` does. The other refusals are only tested.
- A stone or a friction is only called bad if it is, and `Structure.new` and `respond` only call a
  point missing if it is. An unstable structure is blamed on one of its own points, and never along
  an axis that's held.
- A response has one displacement, one stress and one reaction for each point.
- A joint's verdict agrees with its reported pressing force and least pressure, and its slipping
  with its shear. Those figures, and whether a centre is outside, are only tested.
- **A push limit is a whole number of thousandths from 0 to 1,** and one above 0 has a line of
  thrust behind it. No proof rules out a figure that's too low, even 0.
- **Push limits and thrust reports agree.** There are limits just when the report says that the
  barrel stands under your loads alone. If you add a limit above 0 as your last push, any report
  that you get says that it stands. If you add the next thousandth after a limit below 1, any report
  says that it doesn't. A push of 0 is only tested, and so is that those reports aren't refused.

These are checked on every call, with a proof that no result gets past the check:
- **A barrel is only said to stand with a line** whose own figures, at every bed joint, have a
  positive pressing force, no more shear than the friction allows, and a reach of at most 1. That
  those figures fit the joints and balance the loads is only tested. So is that no line is better,
  and that a barrel which is said to fall has no line that would hold it.
- Solutions, residuals, a barrel's points, responses and reports are finite. That principal stresses
  are too is only tested.
- Each unknown is eliminated once, each front comes after its children, and looking an unknown up in
  a front never gives another's row. A fault there would be a panic.

The compiler checks that building, factoring, solving, responding and reporting can't read the clock
or the number of cores. About 580 indexes, conversions and sums are only checked at run time, and 13
loops aren't proved to end. Generated input, with wild values in it, hasn't made one fail.

Everything else is only tested, and test/README.md says where.
- **The bits** are compared with recorded figures, on 1 to 4 cores and with and without AVX-512. A
  script checks that floats only meet `+`, `-`, `*`, `/` and `sqrt`. A small vault's fingerprint
  held in JavaScript and Wasm when tried by hand, but no processor other than x86-64 has been tried.
- **The fast code** gives the bits of plain versions on generated inputs, for the ordering, the
  tree, the fronts, the solution, the product, the stiffness, the reactions and the stresses.
- **Solutions** match dense elimination to 1e-11, or 2e-11 for three unknowns, and have tiny
  residuals at scales from underflow to overflow. Bad pivots are named, the same under racing
  threads.
- **Fill** is tested on grids, on hundreds of long rows and on trees of a million unknowns, and the
  freeing of updates under a memory limit. No bound on either is proved.
- **Stresses and joints** match the formulas for piers, a cantilever and a fixed arch, and balance
  generated loads and supports. A squashed pier is refused, or has stresses of its weight's size.
- **Loads that cancel** are refused, or leave the whole force on the supports as it was, to a
  thousandth of the smallest load.
- **Lines of thrust and push limits** match a plain model on generated barrels and loads. It finds
  no line that's a millionth better, and none under a thousandth more than a limit.
- **The order of refusals** is tested on a few inputs with several faults.
- **The examples above** are run as they're shown. The times were measured by hand, but a script
  checks that the nave's joints and best line take under a second.
