# Reviews

## 2027-01-07, at 1e63fed

Three bugs were found. None gave a wrong solution, a panic, different bits on different threads, or
a push limit above the exact one.

### What was tried
All of it ran in an optimized caller that got the package by `stet add`.
- About 10,000 generated barrels, loads and frictions, against a separate model with its own weights
  and an exact linear program. Reaches and push limits agreed, but for two ties at a friction of 1,
  where a line was missed. So did barrels of 801 joints, and the default nave under 38,637 forces.
- About 440 systems that were built from a known answer, with up to 200,000 unknowns: paths, trees,
  stars, grids, cliques, hubs and random graphs, some shuffled or scaled. Each had the same bits on 1
  core and on 4, and was within 1e-8 of its known answer.
- 150 piers' joints against statics, with the bricks turned, the points shuffled, and some at survey
  coordinates of 5,000 km. Each pier was refused when it was hinged along one edge.
- The ticket's figures, the README's examples, and the demo on 1 to 4 cores.

### Bugs, worst first

**1. A thousand fairly long rows make the factor nearly dense, and it takes over a minute.**
- Input: a grid of 200 by 200 unknowns, numbered row by row. Each has 1 on its diagonal, and a spring
  to each neighbour. A spring between i and j adds 1 to both diagonals, and -1 to (i, j). After them
  come 1,000 more unknowns. Each in turn gets 1,500 springs to the grid's unknowns
  `rng.below(40_000)`, from one `rng = random.new(1)`. Call `Factor.new`.
- Right answer: a few seconds, and under 45 million entries. Eliminating the 1,000 last costs at most
  a row of 41,000 each, on top of the grid's own fill. With 2,500 springs each, which is a fuller
  matrix, the program does take 1.6 s.
- What it did, on 4 cores. The solutions were right. One like the second row took 280 s on one core.

  | Extra unknowns | Springs each | Entries in the factor | Time | Peak memory |
  |-|-|-|-|-|
  | 1,000 | 2,500 | 27 million | 1.6 s | 0.5 GB |
  | 1,000 | 1,500 | **365 million** | **79 s** | **8.7 GB** |
  | 1,000 | 1,000 | **364 million** | **86 s** | **7.9 GB** |
  | 1,000 | 500 | 16 million | 1.3 s | 0.3 GB |
  | 700 | 1,500 | **151 million** | **26 s** | **3.4 GB** |
  | 500 | 1,500 | 14 million | 1.2 s | 0.2 GB |

**2. At a friction of 1 without own weight, a push limit can be a third of the exact one.** README.md
and NOTES.md admit this, but it breaks the ticket's "within a thousandth", and rule 10.
- Input: `Barrel { span: 10.0, rise: 5.0, thickness: 4.0, bay_count: 1, rib_depth: 0.0 }` of
  limestone, at the default fineness and friction 1. The only loads are 1,000,000 N downward on each
  of the points nearest to (4.95, 2.8, 4.95) and (-4.95, 2.8, 4.95).
- Right answer: 0.082 each way. The barrel and its loads are symmetric, and the exact limit is 0.0822.
  The program gives 0.082 each way at a friction of 1.000000001.
- What it did: 0.080 to the right and **0.028** to the left, with no warning. Its own `thrust_report`
  says that the barrel stands under 0.082 to the right and 0.080 to the left, and that it falls under
  0.002 to the left.

**3. A thrust report can say that the barrel falls under its own push limit.** This is rare, and the
figure is still within a thousandth. NOTES.md admits the millionth that's behind it.
- Input: `Barrel { bay_count: 2 }` of limestone at friction 0.6, with own weight and 47,722 N downward
  on the point nearest to (0, 5.3, 7). Call `push_limits`, and then `thrust_report` with its `right`
  added as a push.
- Right answer: the two agree. README.md says that "the barrel stands under the figure itself", and
  the ticket that "standing means what it does today". The exact limit is 0.0950001.
- What it did: the limit is 0.095, and under that push `stands()` is false, with reach 1.00000008. So
  a checker who tries the figure is told that the vault falls. With 153,741 N it's the same, at 0.060.

### Known gaps that could hurt, for the owner to decide
- **A rib of any width lends its depth to the whole barrel.** A round barrel of span 10, thickness 0.3
  and two bays falls without ribs, with reach 1.84. With ribs 0.5 deep and *one millimetre* wide, it
  stands and takes a push of 0.174. With ribs 0.6 m wide it takes 0.178. Should the web between the
  ribs be judged too?
- **A point force is shared by the whole nave.** 500,000 N on the default barrel's crown brings down
  two bays, with reach 1.24, but six stand, with 0.89. A local collapse isn't looked for.
- **Bricks that overlap count twice.** A pier's brick was listed again with a new middle point, in the
  same place. The mesh was accepted, and the stress there fell from 0.99 MPa to 0.48 MPa.
- **A brick can be inside out between the 54 places that are checked.** A unit cube's coordinates were
  each moved by up to 0.13. Of the 954 such bricks that were accepted, 47 were folded somewhere.

Two other gaps were seen only with input that no mason has. Opposite forces of 1e24 N lost the
stone's weight in rounding, and a pier 750 times as tall as it's wide was called unstable. No matrix
was built to defeat the random loads that find noisy pivots.

## 2027-01-07, at a6da735

A second look at the same code, where the review above didn't go. It found two more bugs and two more
gaps. The three bugs above are still open.

### What was tried
All of it ran in an optimized caller that got the package by `stet add`.
- 300 warped and shuffled meshes, with any stone and with points held on some axes only, against a
  separate finite element model. Stresses, reactions and the balance at each point agreed to 1e-13.
- 100,000 stresses that were built from known principal ones, with many ties. All agreed to 3e-15.
- 3,000 joints of scattered and stepped faces, against statics. Pressures and slipping agreed. So did
  verdicts, but for exact ties, which rounding decides, as NOTES.md says.
- 1,200 shuffled systems, at scales up to 1e280 either way. The 909 with a loose part or a negative
  diagonal each named an unknown at fault, and the rest were solved, alike on 1 core and on 4.
- 1,500 barrels, from round to three times as high as wide. None was refused. Round and triangular
  piers, empty and wholly held meshes, and 200 loads on one factor from several threads at once.
- The fill of about 50 large graphs: bushy trees, networks, bands, wheels and grids with shared rows.

JavaScript, Wasm and other processors weren't tried.

### Bugs, worst first

**1. A brick with a flat corner is often accepted, and gets stresses of 1e16 Pa without warning.**
- Input: a triangular pier of limestone, as one brick whose fourth corner is halfway along the long
  side. Its points 0 to 8 are at z = 0, and are held on all axes: (0, 0), (0.4, 0), (0.8, 0),
  (0, 0.4), (0.3, 0.3), (0.6, 0.2), (0, 0.8), (0.2, 0.6) and (0.4, 0.4). Points 9 to 17 are the same
  at z = 1.5, and 18 to 26 at z = 3. The brick lists them in order. Call `respond([:own_weight])`.
- Right answer: `distorted_brick(0)`, which the same pier gets with sides of 1 in place of 0.8. Or
  else the stone's stresses (rule 7), which are about -65,000 Pa at the foot, and about 0 on top.
- What it did: point 26, on the unloaded top, has a tension of **5.2e16 Pa**, and point 17 has 2.4e16.
  The residual is 4e-17, so nothing looks amiss.
- It isn't rare. Of the 676 such piers with short sides from 0.5 to 3 in tenths, 292 were accepted,
  and each of those had a stress above 1e12 Pa. One with sides of 1.6 and 1.2 did the same when it
  was cut into 12 or 27 bricks.

**2. A bushy tree, which needs no fill at all, gets up to 158 times the entries that it needs.**
- Input: n unknowns, each with 1 on its diagonal. Each unknown i from 1 on has a spring, as above, to
  unknown `(i - 1) / k`. Call `Factor.new`. Unlike in the first bug of the review above, no row is
  long: none has more than k + 2 entries.
- Right answer: a second or two, and a few entries for each unknown, as with k = 8. Eliminating from
  the last unknown to the first gives a factor of just 2 n - 1 entries.
- What it did, on 4 cores. The solutions were right. The last row took **166 s** on one core.

  | n | k | Entries in the factor | Time | Peak memory |
  |-|-|-|-|-|
  | 1,000,000 | 8 | 8 million | 1.3 s | 0.4 GB |
  | 111,111 | 10 | 2.5 million | 0.2 s | 0.1 GB |
  | 500,000 | 10 | **138 million** | **14 s** | **2.6 GB** |
  | 1,000,000 | 12 | **317 million** | **46 s** | **7.8 GB** |

### Gaps that could hurt, for the owner to decide
README.md and NOTES.md mention neither.
- **A pointed barrel's bed joints aren't square to its arch, and that can decide whether it stands.**
  They follow the mesh, so they lean away from the arc's radius, more and more towards the crown. In
  the default barrel they lean by 7 degrees halfway up and 14 beside the crown, and with a rise of 8.66
  by 15 and 28. A friction of 0.6 allows 31 in all. Stone that's cut along the radius gives other
  figures, both higher and lower. Should the joints be radial? That could change today's figures.

  These barrels have span 10, one bay, no ribs and own weight. The last column is from a separate
  model, which keeps the crown's joint upright. Given the program's joints, it agreed with the program
  to within 0.002 in all 30 cases that were tried.

  | Rise | Thickness | Friction | `push_limits` | With radial joints |
  |-|-|-|-|-|
  | 8.66 | 1 | 0.6 | **0.181** | 0.153 |
  | 8.66 | 1.5 | 0.6 | **0.257** | 0.215 |
  | 8.66 | 1 | 0.4 | doesn't stand | 0.111 |
  | 12 | 1 | 0.6 | doesn't stand | 0.093 |

- **A coarse fineness can make a barrel stand that falls,** since a line is only checked at the mesh's
  joints. Take a round barrel of span 10, with one bay, no ribs, own weight and friction 0.6. At
  thickness 0.55 it falls at the default fineness, with reach 1.03, but with `up: 4` it stands and
  takes 0.012. At thickness 0.1 its reach is 5.4, but with `up: 1` it stands and takes 0.364.
