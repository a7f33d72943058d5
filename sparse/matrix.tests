import random
import ./samples

type Index = Int where 0 <= it < 5

test "a matrix agrees with a dense table of the same entries" (entries: List<(Index, Index, i8)>) {
  var builder = MatrixBuilder.new(5), dense = [[0.0; 5]; 5]
  for (a, b, value) in entries {
    builder.add(max(a, b), min(a, b), F64(value))
    dense[a][b] += F64(value)
    if a != b { dense[b][a] += F64(value) }
  }

  matrix = builder.finish()
  vector = [1.0, -2.0, 4.0, 0.5, 3.0]
  product = matrix.times(vector)
  for row in 0..5 {
    var sum = 0.0
    for column in 0..5 {
      expect matrix.at(row, column) == dense[row][column]
      sum += dense[row][column] * vector[column]
    }

    expect product[row] == sum
  }
}

// Sums each row's products from left to right, over the entries that aren't 0.
fn plain_times(rows: [Map<Int, F64>], vector: [F64]) -> List<F64> {
  rows.map(row => {
    var sum = 0.0
    for column in row.keys().sorted() { sum += (row.get(column) else 0.0) * vector[column] }
    sum
  })
}

// Links points that have from one to four unknowns each, and compares the matrix with a plain one.
fn matches_plain_rows(point_count: Int, link_count: Int, seed: Int) -> Bool {
  var rng = random.new(seed), starts: List<Int> = [0]
  for point in 0..point_count { starts.push(starts[point] + 1 + rng.below(1 + seed % 4)) }
  size = starts[point_count]
  var builder = MatrixBuilder.new(size), rows = List.filled(size, Map<Int, F64>())
  links = List.filled_by(point_count, point => (point, point))
    + samples.random_links(point_count, link_count, seed)
  for (p, q) in links {
    for a in starts[p]..starts[p + 1] {
      for b in starts[q]..starts[q + 1] {
        value = rng.float() - 0.5
        builder.add(max(a, b), min(a, b), value)
        rows[a].get_or_insert(b, 0.0) += value
        if a != b { rows[b].get_or_insert(a, 0.0) += value }
      }
    }
  }

  matrix = builder.finish()
  vector = List.filled_by(size, _ => rng.float() - 0.5)
  magnitudes = rows.map(row => Map.of(row.entry_list(), entry => (entry.key, entry.value.abs())))
  for index, row in rows {
    if row.any((column, value) => matrix.at(index, column) != value) { return false }
  }

  matrix.entry_count() == (rows.sum(row => row.size) + size) / 2
    and matrix.times(vector) == plain_times(rows, vector)
    and matrix.norm == (plain_times(magnitudes, List.filled(size, 1.0)).max() else 0.0)
}

test "groups change no bit of a product" (points: u8, link_count: u8, seed: u8) {
  expect matches_plain_rows(points % 40, link_count, seed)
}

test "nor do bands" { expect matches_plain_rows(1500, 7000, 3) }

test "an entry's values are summed in the order in which they came" {
  var builder = MatrixBuilder.new(3)
  for value in [1e20, 1.0, -1e20, 2.0] {
    builder.add(2, 0, value)
    builder.add(1, 0, 1.0)
  }

  matrix = builder.finish()
  expect matrix.at(2, 0) == 2.0
  expect matrix.entry_count() == 5
}

test "a bad entry is refused by its position" {
  var builder = MatrixBuilder.new(2)
  expect builder.add(2, 0, 1.0) fails :outside(Position { row: 2, column: 0 })
  expect builder.add(1, 2, 1.0) fails :outside(Position { row: 1, column: 2 })
  expect builder.add(1, -1, 1.0) fails :outside(Position { row: 1, column: -1 })
  expect builder.add(0, 1, 1.0) fails :above_diagonal(Position { row: 0, column: 1 })
  expect builder.add(1, 0, each(F64.nan(), F64.infinity())) fails :not_finite(Position {
    row: 1,
    column: 0,
  })
}

test "a sum that overflows is refused" {
  var builder = MatrixBuilder.new(2)
  for _ in 0..2 { builder.add(1, 0, F64.max_value()) }
  expect builder.finish() fails :not_finite(Position { row: 1, column: 0 })
}

test "the relative residual tells a solution from a wrong one" {
  var builder = MatrixBuilder.new(2)
  builder.add(0, 0, 2.0)
  builder.add(1, 0, -1.0)
  builder.add(1, 1, 3.0)
  matrix = builder.finish()
  expect matrix.relative_residual([1.0, 2.0], [0.0, 5.0]) == 0.0
  expect matrix.relative_residual([0.0, 0.0], [0.0, 0.0]) == 0.0
  expect matrix.relative_residual([1.0, 2.0], [0.0, 2.0]) == 3.0 / (4.0 * 2.0 + 2.0)
  expect matrix.relative_residual([each(F64.nan(), 6e307), 2.0], [0.0, 5.0]) is none
}

fn of_one(value: F64) -> Matrix {
  var builder = MatrixBuilder.new(1)
  builder.add(0, 0, value)
  builder.finish()
}

test "a wrong solution isn't called exact because its product underflows" {
  expect of_one(1e-200).relative_residual([1e-200], [0.0]) is none
}

test "at any scale, a residual that's given is the true one" {
  for stiffness in -1000..1000 by 37 {
    matrix = of_one(0.7.ldexp(stiffness))
    for size in -1000..1000 by 41 {
      match matrix.relative_residual([0.3.ldexp(size)], [0.0]) {
        some(residual) => { expect residual == 1.0 }
        none => { expect (stiffness + size).abs() > 1000 }
      }
    }
  }
}
