# vault

A solver for sparse, symmetric positive definite systems that gives the same figures, bit for bit,
on any machine and any number of threads. It orders the unknowns by nested dissection, and factors a
dense front at each node of the elimination tree, with independent subtrees on separate threads. A
second module, `masonry`, uses it to find the stresses in a stone vault, what its joints carry,
whether it stands, and how hard it can be pushed.

Add it to a project with `stet add PATH/TO/THIS/FOLDER stone/vault`.

## Solving a system

```stet
import stone/vault

fn main() {
  // Give the lower triangle, as (row, column, value). Values for the same entry are summed.
  var builder = vault.MatrixBuilder.new(2)
  builder.add(0, 0, 4.0)
  builder.add(1, 0, 2.0)
  builder.add(1, 1, 10.0)
  matrix = builder.finish()

  factor = vault.Factor.new(matrix)  // A BadPivot failure has the unknown that's responsible.
  Console.print("{factor.solve([8.0, 22.0])}")  // [1, 2]
  Console.print("{factor.solve([4.0, 2.0])}")   // [1, 0]
}
```

`matrix.relative_residual(solution, loads)` says how good a solution is, and
`vault.fingerprint(solution)` is one line for a checker to compare. A pivot is refused if it's no
more than 1e-10 of its diagonal entry, which `Factor.new(matrix, pivot_tolerance: …)` changes, or if
it's lost in rounding. The environment variable `STET_CORES` limits the threads.

A matrix's product, `Matrix.times`, is plain arithmetic, and can overflow to an infinity or a NaN. So
can the principal stresses of a `Stress` that you made up yourself.

## Analysing a vault

```stet
import stone/vault/masonry { Barrel, Structure }

fn main() {
  mesh = Barrel { span: 8.0, rise: 5.0, bay_count: 2 }.mesh()
  structure = Structure.new(mesh, masonry.limestone)  // This factors it, once.

  response = structure.respond([:own_weight])
  crown = mesh.nearest_point(masonry.Vector { x: 0.0, y: 2.8, z: 5.0 }) else return
  Console.print("{response.stresses[crown].principal()} Pa, {response.fingerprint()}")
}
```

`Barrel` generates a pointed barrel vault with ribs, built in at both springings, and you can fill in
a `Mesh` for any other shape. Units are metres, kilograms, newtons and pascals, and tension is
positive. The stone is linear elastic, so it doesn't crack: tension shows where real joints would
open. As in any such model, the peak at a built-in corner keeps rising as the mesh is refined.

**A brick that's nearly flat is refused,** as a `distorted_brick`. It's checked at 54 places: its 27
points, and the 27 that it's integrated at. At each, its three mesh lines have tangents, which at a
corner of a straight, evenly spaced brick are its three edges. They have to span **at least a
hundredth** of the volume of a square-cornered box whose sides are the brick's longest tangent in
each of those three directions. So size, place and thinness don't matter. But a corner within about
a degree of flat is refused, and so is an edge that's under a hundredth of the one opposite. **A
fold between those places can be missed.**

**Huge loads that cancel are refused,** since their rounding could swallow another. Along each axis,
what cancels is the lesser of the loads' totals each way, wherever they act. It may be **at most a
billion times the smallest load** that isn't zero, or else no more than own weight and the pushes come
to together. Those count as their force on all the stone, and a load's size is its largest component.
`lost_load` gives the smallest load's index. This goes for responses, both reports and push limits.

The demo analyses a nave of six bays under three loads, and `--help` lists its options:

    stet build src/demo/main.stet -o tmp/demo
    tmp/demo
    STET_CORES=1 tmp/demo    # the same figures
    tmp/demo --slide         # fails, and names a point that nothing holds

| Unknowns | Entries in the factor | Cores | Assemble, order and factor | Each load | Peak memory |
|-|-|-|-|-|-|
| 113,049 | 45 million | 1 | 1.7 s | 0.07 s | 0.5 GB |
| 113,049 | 45 million | 4 | 0.6 s | 0.03 s | 0.5 GB |
| 902,961 | 515 million | 4 | 13 s | 0.3 s | 5.6 GB |

src/study is the load that the package is tuned on: vaults of 3, 6 and 12 bays and a block of 97,336
springs, each under 20 loads. It takes about 6 s and 1.2 GB on 4 cores with AVX-512, and 7 s without.
Factoring is limited by the arithmetic, and each load by how fast the memory delivers the factor.

## Joints, and whether a barrel stands

```stet
import stone/vault/masonry { Barrel, Structure }

fn main() {
  barrel = Barrel { bay_count: 2 }
  structure = Structure.new(barrel.mesh(), masonry.limestone)
  friction = 0.6

  joints = structure.joint_reports(barrel.bed_joints(), [:own_weight], friction)
  Console.print("{joints[0].verdict.name}, {joints[20].verdict.name}")  // outside, opens

  thrust = structure.thrust_report(barrel, [:own_weight], friction)
  Console.print("{thrust.stands()}")                                      // true
  if thrust.line is some(line) { Console.print(line.reach.to_fixed(3)) }  // 0.667
  Console.print("{joints[0].fingerprint()} {thrust.fingerprint()}")
}
```

If you gave `mesh` a fineness, give the same one to `bed_joints` and `thrust_report`.

**A joint** in any mesh is `Joint { piece, points }`: those faces of the piece's bricks whose nine
points are all named, as seen along their mean normal. Its report has its area, centroid and normal,
and the force and moment that the piece receives there from other stone, supports and point forces.
If it's pressed, `pressure` has the centre, the least and greatest pressure, with compression
positive, and whether it slips. The verdict is the first of these that applies: `not_pressed`;
`outside`, if the centre is beyond the joint's convex outline; `opens`, if the least pressure is
negative; and `closed`. A `BadJoint` failure says which joint was refused, and why. Two joints that
share points each report all that passes there, so only joints that share none need balance a piece.

**A barrel's bed joints** are its springings and the boundaries between its courses, from left to
right. Each one's piece is the next course towards the crown, and the crown's is on its right.

**A barrel stands** if some line of thrust presses every bed joint within its depth, and slips at
none, since cracked stone finds such a line. A line's *reach* is the farthest that it gets from the
middle of a joint's depth, ribs included, as a fraction of half that depth. `thrust_report` gives a
line of least reach, to within a millionth (relatively, above 1), with its force and centre at each
joint, and the barrel stands if that reach is at most 1. That millionth never decides the verdict,
since a line within the stone is looked for however little better it is. If every line slips or
leaves a joint unpressed, `line` is none, and it doesn't stand. These are the limits:
- **The walls are rigid.** They take any thrust without spreading.
- **The stone doesn't crush,** however near an edge the line runs.
- **The whole length acts together.** A point force is shared by all of the nave, and a rib's depth
  counts between the ribs too. A load with any part along the nave is refused.
- **A force on the crown's joint loads the course on its left.** So a heavy force there can make
  left and right differ in a symmetric vault.
- **A pointed barrel's bed joints follow the mesh,** and lean away from the arc's radius. Where
  slipping decides, stone that's cut along the radius can take less or more, and the verdict can
  differ.
- **A line is checked only at the mesh's joints.** So a fineness with fewer courses than the real
  vault has can make a falling barrel stand.

Neither report factors anything. Each call solves once, so ask for all your joints together. The
default nave's 41 joints and best line take 0.2 s on 4 cores, and 0.3 s on one.

## How hard a barrel can be pushed

```stet
import stone/vault/masonry { Barrel, Structure }

fn main() {
  barrel = Barrel { bay_count: 2 }
  structure = Structure.new(barrel.mesh(), masonry.limestone)
  friction = 0.4

  match structure.push_limits(barrel, [:own_weight], friction) {
    some(limits) => Console.print("{limits.right} right, {limits.left} left")  // 0.103 each way
    none => Console.print("It doesn't stand under these loads alone.")
  }
}
```

`push_limits` gives the greatest sideways push, as a fraction of the stone's weight, under which the
barrel still stands: to the right, which is towards positive x, and to the left. The push acts on all
the stone, on top of your loads, even if they include a push. If the barrel doesn't stand under your
loads alone, there are no figures, even if some push would set it right.

Each figure is from 0 to 1, and is 1 if the barrel still stands there. It's **rounded down** to three
decimals, so that the barrel stands under the figure itself, and it's within a thousandth of the exact
limit. `to_fixed(3)` prints all three decimals. A figure can be lower if the only lines leave nothing
to spare from slipping, as can happen at a friction of exactly 1 when own weight is left out.

A thrust report with a figure's push added last to your loads says that the barrel stands. With the
next thousandth it says that it doesn't, unless the figure is 1.

The call takes what `thrust_report` takes, refuses what it refuses, and has the limits above. It
factors nothing, and takes 0.3 s for the default nave.

## Why the bits repeat

Floats only meet `+`, `-`, `*`, `/` and `sqrt`, and none are fused. The ordering uses integers and
fixed seeds. A parent adds its children's updates in the tree's order, and each entry of a front has
its products subtracted from left to right, whatever the blocking, the vectors or the threads. In
solving, what a subtree owes to the unknowns above it waits, and is subtracted in the tree's order.

## What's proved, and what's tested

The proofs are about calls that return. None says that a sound matrix, mesh or load is accepted,
that an answer is accurate, or that a whole answer's bits repeat, so those are only tested.

Proved of the solver:
- **Every pivot passed its own test.** In any factor that you're given, each diagonal entry is the
  root of a positive number that's above the tolerance times that unknown's diagonal entry in your
  matrix, as `Matrix.at` reads it. The check for pivots that are lost in rounding has passed too.
  What that check estimates is only tested.
- **A `BadPivot` names one of your unknowns,** and has that one's diagonal entry. That it's the
  first to fail is only tested.
- `MatrixBuilder.add` accepts exactly the finite values that are in the lower triangle, stores each
  for its own entry, and changes nothing when it refuses one. That `finish` sums them into the right
  places is only tested.
- `Factor.solve` refuses loads that aren't finite or are of the wrong number, and only blames them
  for those faults if they have them.
- **The innermost loops round as plain sums do,** bit for bit: the products and divisions of a tile
  that's below the diagonal in factoring, a strip's products in solving, and a full block's in the
  matrix's product. That they're given the right tiles, in the right order, is only tested.

Proved of the masonry:
- `Structure.new` refuses an impossible stone, a point that isn't finite, and a brick or a support
  that names a point which the mesh doesn't have. `respond` refuses a load that isn't finite or is
  on such a point. A stone or a point is only called impossible or missing if it is. Refusing a
  distorted brick is only tested.
- A mesh is refused if one brick has another's middle point, as a brick that's listed twice does.
  Other overlaps aren't looked for.
- An unstable structure is blamed on one of its own points, and never along an axis that's held.
- A response has one displacement, one stress and one reaction for each point.
- `Barrel.mesh` refuses lengths and counts that aren't positive, a length that isn't finite, too low
  a rise, and ribs that are too wide or too deep. A rib's depth may be 0.
- `joint_reports` and `thrust_report` refuse exactly the frictions that are negative or not finite.
  Both refuse a load that isn't finite or is on a missing point.
- `thrust_report` refuses a load along the nave, and `joint_reports` a joint that names a missing
  brick or point. Refusing other bad joints, or a barrel that isn't the structure's, is only tested.
- A joint's verdict agrees with its reported pressing force and least pressure, and its slipping with
  its shear. Those figures, and whether a centre is outside, are only tested.
- `push_limits` refuses whatever `thrust_report` refuses. When it answers, it has figures if
  `thrust_report` says that the barrel stands under your loads alone, and none otherwise.
- **A push limit is a whole number of thousandths from 0 to 1.** One above 0 has a line of thrust
  behind it, which passed the check below. That it's within a thousandth of the exact limit is only
  tested: no proof rules out a figure that's too low, even 0. REVIEWS.md has a case at a friction of
  1.
- **A push limit and a thrust report agree.** If you add a limit above 0 to your loads, as the last
  push, any report that you get says that the barrel stands. If you add the next thousandth after a
  limit below 1, any report says that it doesn't. Adding a push of 0 is only tested, and so is that
  those reports aren't refused.

Checked on every call, with a proof that no result gets past the check:
- The order has each unknown once, each unknown is a pivot of one front, and each child comes before
  its parent. Looking an unknown up in a front never gives another unknown's row. How the order and
  the tree are found isn't proved, and a fault that broke those rules would be a panic.
- A solution has one finite value for each load. A barrel's points, a response's figures and a
  residual are finite. That a response's principal stresses are finite too is only tested.
- **A barrel is only said to stand with a line** whose own figures, at every bed joint, have a
  positive pressing force, no more shear than the friction allows, and a reach of at most 1. That
  those figures fit the joints' shapes and balance the loads, with any push, is only tested. So is
  that no line is better, and that a barrel which is said to fall has no line that would hold it.
- The figures from `joint_reports` and `thrust_report` are finite.

The compiler checks that building, factoring, solving, responding and reporting use no port, so they
can't read the clock or the number of cores.

About 570 indexes, conversions and sums aren't proved safe, and are checked at run time. `stet add`
reports those, and 13 loops that aren't proved to end. Generated matrices, meshes, stones and loads,
with wild values among them, haven't made one fail.

Everything else is only tested.
- **The arithmetic:** test/arithmetic.sh lists the libraries and the functions on floats that are
  allowed. It looks for others in the source, and in a built program, where it also sees a library's
  calls unless they're inlined.
- **The same bits:** the full-size vault against recorded figures, on 1 to 4 cores and with and
  without AVX-512. Its joints, lines and push limits are compared on one core and on all, and without
  AVX-512. A small vault's fingerprint also held in JavaScript and Wasm, when tried by hand.
  No processor but x86-64 has been tried.
- **The fast code against plain versions,** bit for bit, on generated inputs: the ordering, the tree,
  the solution, the matrix's product, a mesh's stiffness and reactions, a brick's stresses and the
  principal stresses. The study and test/answers.stet also give recorded figures, which for vaults are
  from before the tuning.
- **The answers:** generated systems against dense elimination, to 1e-11, or 2e-11 for three
  unknowns, and their residuals at scales from underflow to overflow. A blocked front has exactly the
  bits of the textbook's Cholesky factorisation.
- **Bad pivots:** negative, vanishing and noisy ones are refused and named, the same under racing
  threads, and with rows of up to 70,000 entries.
- **Fill and memory:** the fronts against plain symbolic elimination, a grid's fill against straight
  cuts, the fill from hundreds of full or long rows against eliminating them last, the fill of trees
  of up to a million unknowns, and the freeing of updates under a memory limit. The times above were
  measured by hand. No bound on fill is proved. Rows that link far-apart unknowns can still cause
  far too much, if they're over a quarter of all the rows, or over an eighth and have no more than
  about 124 entries.
- **Stresses:** a pier, a cantilever and a fixed arch against their formulas, the balance of the
  reactions on any supports, and a pier's stress at scales from underflow to overflow. A pier that's
  squashed in any of four ways is refused, or has stresses of its weight's size.
- **Loads that cancel:** generated forces and pushes are refused, or leave the whole force on the
  supports, the springings and the line as it was, to a thousandth of the smallest load.
- **Joints:** a pier's against statics, and flat, bent and L-shaped ones against their formulas. The
  joints around a warped piece balance generated loads and supports, and order and repeats change no
  bit.
- **Lines of thrust:** generated barrels and loads against a plain model, which checks that the line
  balances the loads, and that none is a millionth better.
- **Push limits:** generated barrels and loads against the same model, which has a line under each
  figure and none under a thousandth more, and one barrel under a million times its weight.
- **The reports' time:** in an optimized build, the default nave's 41 joints and best line take under
  a second.

The solver is in sparse/, and the model of the stone in stone/.
