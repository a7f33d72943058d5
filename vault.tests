import random
import ./sparse/samples

// Gaussian elimination with partial pivoting, on a dense table.
fn dense_solve(matrix: Matrix, loads: [F64]) -> List<F64> {
  size = loads.size
  var rows = List.filled_by(size, row => {
    List.filled_by(size, column => matrix.at(row, column)) + [loads[row]]
  })

  for k in 0..size {
    rows.swap(k, k + (rows[k..].find_max_by(row => row[k].abs()) else panic("row k is there")))
    for row in k + 1..size {
      ratio = rows[row][k] / rows[k][k]
      for column in k..=size { rows[row][column] -= ratio * rows[k][column] }
    }
  }

  var solution = List.filled(size, 0.0)
  for row in reverse 0..size {
    var rest = rows[row][size]
    for column in row + 1..size { rest -= rows[row][column] * solution[column] }
    solution[row] = rest / rows[row][row]
  }

  solution
}

fn random_loads(size: Int, seed: Int) -> List<F64> {
  var rng = random.new(seed)
  List.filled_by(size, _ => rng.float() - 0.5)
}

fn from_entries(size: Int, entries: [(Int, Int, F64)]) -> Matrix {
  var builder = MatrixBuilder.new(size)
  for (row, column, value) in entries { builder.add(row, column, value) }
  builder.finish()
}

// Returns a copy whose entries have gone through `change`, which is given their row and column.
fn changed(matrix: Matrix, change: fn(Int, Int, F64) -> F64) -> Matrix {
  var builder = MatrixBuilder.new(matrix.size())
  for row in 0..matrix.size() {
    for column in 0..=row {
      value = matrix.at(row, column)
      if value != 0.0 { builder.add(row, column, change(row, column, value)) }
    }
  }

  builder.finish()
}

fn is_solved(matrix: Matrix, solution: [F64], loads: [F64]) -> Bool {
  matrix.relative_residual(solution, loads) is some(residual) and residual < 1e-15
}

fn compare_with_dense(points: u8, links: u8, is_tripled: Bool) {
  size = Int(if is_tripled { points % 40 } else { points % 160 })
  link_count = if is_tripled { Int(links) } else { 2 * Int(links) }
  matrix = samples.springs_between(size, samples.random_links(size, link_count, points), is_tripled)
  loads = random_loads(matrix.size(), links)
  solution = Factor(matrix).solve(loads)
  expect is_solved(matrix, solution, loads)
  expected = dense_solve(matrix, loads)
  scale = expected.map(value => value.abs()).max() else 0.0

  // Three unknowns can share hundreds of springs, which makes them the worst conditioned.
  tolerance = if matrix.size() == 3 { 2e-11 } else { 1e-11 }
  for unknown, value in solution { expect value.is_near(expected[unknown], tolerance * scale) }
}

test "a small system's solution is dense elimination's" (points: u8, links: u8, is_tripled: Bool) {
  compare_with_dense(points, links, is_tripled)
}

test "so is that of three unknowns with hundreds of springs" { compare_with_dense(41, 223, true) }

// Of all that can be generated, these differ most: 1.5e-11 for three unknowns, and else 9.5e-12.
test "so are those that come nearest to the tolerances" {
  compare_with_dense(1, 204, true)
  compare_with_dense(162, 255, true)
}

test "systems of awkward shapes are solved" {
  size = 150
  matrix = samples.springs(
    size,
    each(
      List<(Int, Int)>(),
      samples.grid_links(size, 1),
      samples.grid_links(5, 5, 6),
      List.filled_by(size, leaf => (leaf, 7)),
      List.filled_by(size * size, pair => (pair / size, pair % size)),
      List.filled_by(size * size / 4, pair => (2 * (pair / 75), 2 * (pair % 75) + 1)),
    ),
  )

  loads = random_loads(size, 1)
  expect is_solved(matrix, Factor(matrix).solve(loads), loads)
}

test "a system with no unknowns has an empty solution" {
  expect Factor(from_entries(0, [])).solve([]).is_empty()
}

test "a 0 that's added counts as an entry, in the matrix and in its factor" {
  (zeros, count) = each((List<(Int, Int, F64)>(), 3), ([(2, 0, 0.0)].list(), 4))
  matrix = from_entries(3, List.filled_by(3, at => (at, at, 1.0)) + zeros)
  factor = Factor(matrix)
  expect matrix.entry_count() == count and factor.entry_count() == count
  expect factor.solve([1.0, 2.0, 3.0]) == [1.0, 2.0, 3.0]
}

test "one load doesn't change the answer to another" {
  matrix = samples.springs(144, samples.grid_links(12, 12))
  factor = Factor(matrix)
  for seed in [1, 2, 1, 3] {
    loads = random_loads(144, seed)
    expect factor.solve(loads) == Factor(matrix).solve(loads)
  }
}

test "a negative diagonal is named in the caller's numbering" (spoiled: u8) {
  unknown = Int(spoiled % 144)
  matrix = changed(samples.springs(144, samples.grid_links(12, 12)), (row, column, value) => {
    if row == unknown and column == unknown { -value } else { value }
  })

  expect Factor(matrix) fails BadPivot { unknown: named, pivot, diagonal }
    and named == unknown
    and pivot < 0.0
    and diagonal == matrix.at(unknown, unknown)
}

test "a part that nothing holds is named" {
  // Unknowns 100 to 199 are a grid of their own, and only the other grid is tied down.
  grid = samples.grid_links(10, 10)
  loose = samples.springs(200, grid + grid.map(((a, b)) => (a + 100, b + 100)), ground: 0.0)
  matrix = changed(loose, (row, _, value) => if row == 0 { 2.0 * value } else { value })
  expect Factor(matrix) fails BadPivot { unknown: 100..=199, .. }
}

test "an unknown with no entries is named" {
  expect Factor(from_entries(3, [(0, 0, 1.0), (2, 2, 1.0)])) fails BadPivot { unknown: 1, .. }
}

test "an indefinite matrix is refused, even if eliminating it overflows" {
  coupling = each(2.0, 1e300)
  expect Factor(from_entries(2, [(0, 0, 1e-200), (1, 0, coupling), (1, 1, 1.0)])) fails BadPivot {
    unknown: 1,
    ..,
  }
}

test "the caller can say when a pivot has vanished" {
  matrix = from_entries(2, [(0, 0, 1.0), (1, 0, 1.0), (1, 1, 1.0 + 1e-12)])
  expect Factor(matrix) fails BadPivot { unknown: 1, .. }
  expect Factor(matrix, pivot_tolerance: 1e-13).solve([1.0, 1.0]) == [1.0, 0.0]
}

// Its second pivot is `ratio` times its diagonal entry, to within rounding.
fn nearly_tied(ratio: F64) -> Matrix {
  from_entries(2, [(0, 0, 1.0), (1, 0, 1.0), (1, 1, 1.0 + ratio)])
}

test "unless the caller says otherwise, a pivot vanishes at 1e-10 of its diagonal entry" {
  expect Factor(nearly_tied(0.99e-10)) fails BadPivot { unknown: 1, .. }
  expect Factor(nearly_tied(1.01e-10)) succeeds
}

// The second pivot's error is about 2 epsilon, which the random loads estimate to within a few
// times.
test "a pivot is lost in rounding when its error is about a thousandth of it" {
  error = 2.0 * F64.epsilon()
  expect Factor(nearly_tied(error / 4e-3), pivot_tolerance: 0.0) fails BadPivot { unknown: 1, .. }
  expect Factor(nearly_tied(error / 2.5e-4), pivot_tolerance: 0.0) succeeds
}

test "a pivot that's lost in rounding has vanished, whatever the tolerance" {
  matrix = from_entries(3, [(0, 0, 1.0), (1, 0, 1.0), (1, 1, 1.0 + F64.epsilon()), (2, 2, 1.0)])
  expect Factor(matrix, pivot_tolerance: 0.0) fails BadPivot { unknown: 1, pivot, .. }
    and pivot == F64.epsilon()
}

// A pair of unknowns that are all but tied together hides in a grid, which the ordering shuffles.
// Either of them may come second, and so be the one that's named.
test "a pivot that's lost in rounding is named in the caller's numbering" (at: u8, gap: u8) {
  (first, second) = (Int(at % 73), 73 + Int(gap % 73))
  others = List.filled_by(146, unknown => unknown).filter(each => each != first and each != second)
  entries = others.map(unknown => (unknown, unknown, 5.0))
    + samples.grid_links(12, 12).map(((a, b)) => (others[a], others[b], -1.0))
    + [(first, first, 1.0), (second, first, 2.0), (second, second, 4.0 + 4.0 * F64.epsilon())]
  matrix = from_entries(146, entries)
  expect Factor(matrix, pivot_tolerance: 0.0) fails BadPivot { unknown, pivot, diagonal }
    and (unknown == first or unknown == second)
    and diagonal == matrix.at(unknown, unknown)
    and pivot.is_near(F64.epsilon() * diagonal, 1e-30)
}

test "a lost pivot is refused where the first four random loads all miss it" {
  set_time_limit(120s)
  last = 694_701
  entries = List.filled_by(last, at => (at, at, 1.0))
    + [(last, last - 1, each(1.0, -1.0)), (last, last, 1.0 + F64.epsilon())]
  expect Factor(from_entries(last + 1, entries), 0.0) fails BadPivot { unknown, .. }
    and unknown == last
}

// The last pivot is 1024 epsilon, and its error is about 48.
test "a pivot that's well past the limit of noise is refused, whichever way its unknowns move" {
  var rng = random.new(1)
  for _ in 0..10_000 {
    entries = List.filled_by(24, at => (at, at, 1.0))
      + List.filled_by(24, at => (24, at, F64(2 * rng.below(2) - 1)))
      + [(24, 24, 24.0 + 1024.0 * F64.epsilon())]
    expect Factor(from_entries(25, entries), 0.0) fails BadPivot { .. }
  }
}

// Unknown 0 joins two hubs, and is tied to the ground by a spring of stiffness `ground`. Each hub
// has `count * ratio` levers, which follow it freely. Every entry is exact, so the matrix is
// singular if `ground` is 0, but eliminating the levers rounds the same way again and again.
fn hubs_with_levers(count: Int, ratio: Int, ground: F64) -> Matrix {
  (size, link) = (3 + 2 * count * ratio, 1.0 / 1024.0)
  var entries: List<(Int, Int, F64)> = [(0, 0, 2.0 * link + ground)]
  for hub in 1..=2 {
    entries.extend([(hub, hub, F64(count) + link), (hub, 0, -link)])
  }

  for at in 3..size {
    entries.extend([(at, at, F64(ratio)), (at, 1 + at % 2, -1.0)])
  }

  from_entries(size, entries)
}

test "a loose system is refused, though its long sums leave a pivot above the tolerance" {
  set_time_limit(120s)
  expect Factor(hubs_with_levers(4200, 13, 0.0)) fails BadPivot { unknown: 0..=2, .. }
}

test "however long its rows are, a system is refused if it's loose and solved if it's held" {
  set_time_limit(120s)
  (length, ratio) = (each(390, 5000, 70_000), each(3, 7, 11, 13))
  count = length / ratio
  expect Factor(hubs_with_levers(count, ratio, 0.0), 0.0) fails BadPivot { .. }

  // The ground's spring carries the whole load.
  held = Factor(hubs_with_levers(count, ratio, 1.0))
  solution = held.solve(List.filled_by(held.size(), at => F64(Int(at == 0))))
  expect solution[..3].all(value => value.is_near(1.0, 1e-3))
}

test "the units of the unknowns don't decide whether a pivot has vanished" {
  matrix = samples.springs(36, samples.grid_links(6, 6))
  units = List.filled_by(36, unknown => 1.0.ldexp(unknown % 5 * 100 - 200))
  rescaled = changed(matrix, (row, column, value) => value * units[row] * units[column])
  loads = random_loads(36, 4)
  solution = Factor(rescaled).solve(List.filled_by(36, at => loads[at] * units[at]))
  expect List.filled_by(36, at => solution[at] * units[at]) == Factor(matrix).solve(loads)
}

test "bad loads and an answer that overflows are refused" {
  factor = Factor(from_entries(2, [(0, 0, 1.0), (1, 1, 1e-200)]))
  expect factor.solve([1.0]) fails :wrong_count(2)
  expect factor.solve([1.0, each(F64.nan(), F64.infinity())]) fails :not_finite(1)
  expect factor.solve([1.0, 1e200]) fails :overflow(1)
}

test "an answer that has underflowed is refused, since it wouldn't solve the system" {
  (stiffness, load) = each((1e300, 1e-300), (3e300, 1e-20), (3e-300, 1e-320))
  factor = Factor(from_entries(2, [(0, 0, stiffness), (1, 1, stiffness)]))
  expect factor.solve([load, 0.0]) fails :underflow
  expect factor.solve([load, 1.0 / 256.0 * stiffness.sqrt()]) succeeds
  expect factor.solve([0.0, -0.0]) == [0.0, 0.0]
}

test "at any scale, an answer that's given has a tiny residual" (seed: u8) {
  plain = samples.springs(12, samples.random_links(12, 20, seed))
  for stiffness in [-1010, -1000, -500, -40, 0, 40, 500, 1000] {
    matrix = changed(plain, (_, _, value) => value.ldexp(stiffness))
    factor = Factor(matrix)
    for size in -1074..1000 by 17 {
      loads = random_loads(12, seed).map(load => load.ldexp(size))
      solution = factor.solve(loads) catch _ {
        expect size < -950 or not -950 < size - stiffness < 1000
        continue
      }

      expect is_solved(matrix, solution, loads)
    }
  }
}

// Python's hashlib gave this.
expect fingerprint([1.5, -0.0])
  == "c6193a9253a7e29bc407738e870f69afcda25c56bddd1c4f23d299cac8bc498c"

type Unknown = Int where -1 <= it <= 12

// The package's guards are only for its own bugs, so a panic here is one of those.
test "any entries and loads are refused, or get a finite answer" (
  entries: List<(Unknown, Unknown, F64)>,
  diagonal: [F64; 12],
  loads: [F64; 12],
  size: Unknown,
  pivot_tolerance: PivotTolerance,
) {
  count = max(size, 0)
  var builder = MatrixBuilder.new(count)
  for at, value in diagonal {
    builder.add(at, at, 1.0 + value.abs()) catch _ {}
  }

  for (row, column, value) in entries {
    builder.add(row, column, value) catch _ {}
  }

  matrix = builder.finish() catch _ { return }
  factor = Factor(matrix, pivot_tolerance) catch e {
    expect e.diagonal == matrix.at(e.unknown, e.unknown)
    return
  }

  solution = factor.solve(loads[..count]) catch _ { return }

  // It's none if measuring it overflows.
  if matrix.relative_residual(solution, loads[..count]) is some(residual) {
    expect residual < 1e-14
  }
}
