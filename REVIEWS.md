# Reviews

## 2027-01-07, at 1e63fed

Three bugs were found. None gave a wrong solution, a panic, different bits on different threads, or
a push limit above the exact one.

### What was tried
All of it ran in an optimized caller that got the package by `stet add`.
- About 10,000 generated barrels, loads and frictions, against a separate model with its own weights
  and an exact linear program. Reaches and push limits agreed, but for two ties at a friction of 1,
  where a line was missed. So did barrels of 801 joints, and the default nave under 38,637 forces.
- About 440 systems that were built from a known answer, with up to 200,000 unknowns: paths, trees,
  stars, grids, cliques, hubs and random graphs, some shuffled or scaled. Each had the same bits on 1
  core and on 4, and was within 1e-8 of its known answer.
- 150 piers' joints against statics, with the bricks turned, the points shuffled, and some at survey
  coordinates of 5,000 km. Each pier was refused when it was hinged along one edge.
- The ticket's figures, the README's examples, and the demo on 1 to 4 cores.

### Bugs, worst first

**1. A thousand fairly long rows make the factor nearly dense, and it takes over a minute.**
- Input: a grid of 200 by 200 unknowns, numbered row by row. Each has 1 on its diagonal, and a spring
  to each neighbour. A spring between i and j adds 1 to both diagonals, and -1 to (i, j). After them
  come 1,000 more unknowns. Each in turn gets 1,500 springs to the grid's unknowns
  `rng.below(40_000)`, from one `rng = random.new(1)`. Call `Factor.new`.
- Right answer: a few seconds, and under 45 million entries. Eliminating the 1,000 last costs at most
  a row of 41,000 each, on top of the grid's own fill. With 2,500 springs each, which is a fuller
  matrix, the program does take 1.6 s.
- What it did, on 4 cores. The solutions were right. One like the second row took 280 s on one core.

  | Extra unknowns | Springs each | Entries in the factor | Time | Peak memory |
  |-|-|-|-|-|
  | 1,000 | 2,500 | 27 million | 1.6 s | 0.5 GB |
  | 1,000 | 1,500 | **365 million** | **79 s** | **8.7 GB** |
  | 1,000 | 1,000 | **364 million** | **86 s** | **7.9 GB** |
  | 1,000 | 500 | 16 million | 1.3 s | 0.3 GB |
  | 700 | 1,500 | **151 million** | **26 s** | **3.4 GB** |
  | 500 | 1,500 | 14 million | 1.2 s | 0.2 GB |

**2. At a friction of 1 without own weight, a push limit can be a third of the exact one.** README.md
and NOTES.md admit this, but it breaks the ticket's "within a thousandth", and rule 10.
- Input: `Barrel { span: 10.0, rise: 5.0, thickness: 4.0, bay_count: 1, rib_depth: 0.0 }` of
  limestone, at the default fineness and friction 1. The only loads are 1,000,000 N downward on each
  of the points nearest to (4.95, 2.8, 4.95) and (-4.95, 2.8, 4.95).
- Right answer: 0.082 each way. The barrel and its loads are symmetric, and the exact limit is 0.0822.
  The program gives 0.082 each way at a friction of 1.000000001.
- What it did: 0.080 to the right and **0.028** to the left, with no warning. Its own `thrust_report`
  says that the barrel stands under 0.082 to the right and 0.080 to the left, and that it falls under
  0.002 to the left.

**3. A thrust report can say that the barrel falls under its own push limit.** This is rare, and the
figure is still within a thousandth. NOTES.md admits the millionth that's behind it.
- Input: `Barrel { bay_count: 2 }` of limestone at friction 0.6, with own weight and 47,722 N downward
  on the point nearest to (0, 5.3, 7). Call `push_limits`, and then `thrust_report` with its `right`
  added as a push.
- Right answer: the two agree. README.md says that "the barrel stands under the figure itself", and
  the ticket that "standing means what it does today". The exact limit is 0.0950001.
- What it did: the limit is 0.095, and under that push `stands()` is false, with reach 1.00000008. So
  a checker who tries the figure is told that the vault falls. With 153,741 N it's the same, at 0.060.

### Known gaps that could hurt, for the owner to decide
- **A rib of any width lends its depth to the whole barrel.** A round barrel of span 10, thickness 0.3
  and two bays falls without ribs, with reach 1.84. With ribs 0.5 deep and *one millimetre* wide, it
  stands and takes a push of 0.174. With ribs 0.6 m wide it takes 0.178. Should the web between the
  ribs be judged too?
- **A point force is shared by the whole nave.** 500,000 N on the default barrel's crown brings down
  two bays, with reach 1.24, but six stand, with 0.89. A local collapse isn't looked for.
- **Bricks that overlap count twice.** A pier's brick was listed again with a new middle point, in the
  same place. The mesh was accepted, and the stress there fell from 0.99 MPa to 0.48 MPa.
- **A brick can be inside out between the 54 places that are checked.** A unit cube's coordinates were
  each moved by up to 0.13. Of the 954 such bricks that were accepted, 47 were folded somewhere.

Two other gaps were seen only with input that no mason has. Opposite forces of 1e24 N lost the
stone's weight in rounding, and a pier 750 times as tall as it's wide was called unstable. No matrix
was built to defeat the random loads that find noisy pivots.
