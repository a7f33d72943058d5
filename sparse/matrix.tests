type Index = Int where 0 <= it < 5

test "a matrix agrees with a dense table of the same entries" (entries: List<(Index, Index, i8)>) {
  var builder = MatrixBuilder.new(5), dense = [[0.0; 5]; 5]
  for (a, b, value) in entries {
    builder.add(max(a, b), min(a, b), F64(value))
    dense[a][b] += F64(value)
    if a != b { dense[b][a] += F64(value) }
  }

  matrix = builder.finish()
  vector = [1.0, -2.0, 4.0, 0.5, 3.0]
  product = matrix.times(vector)
  for row in 0..5 {
    var sum = 0.0
    for column in 0..5 {
      expect matrix.at(row, column) == dense[row][column]
      sum += dense[row][column] * vector[column]
    }

    expect product[row] == sum
  }
}

test "an entry's values are summed in the order in which they came" {
  var builder = MatrixBuilder.new(3)
  for value in [1e20, 1.0, -1e20, 2.0] {
    builder.add(2, 0, value)
    builder.add(1, 0, 1.0)
  }

  matrix = builder.finish()
  expect matrix.at(2, 0) == 2.0
  expect matrix.entry_count() == 5
}

test "a bad entry is refused by its position" {
  var builder = MatrixBuilder.new(2)
  expect builder.add(2, 0, 1.0) fails :outside(Position { row: 2, column: 0 })
  expect builder.add(1, -1, 1.0) fails :outside(Position { row: 1, column: -1 })
  expect builder.add(0, 1, 1.0) fails :above_diagonal(Position { row: 0, column: 1 })
  expect builder.add(1, 0, each(F64.nan(), F64.infinity())) fails :not_finite(Position {
    row: 1,
    column: 0,
  })
}

test "a sum that overflows is refused" {
  var builder = MatrixBuilder.new(2)
  for _ in 0..2 { builder.add(1, 0, F64.max_value()) }
  expect builder.finish() fails :not_finite(Position { row: 1, column: 0 })
}

test "the relative residual tells a solution from a wrong one" {
  var builder = MatrixBuilder.new(2)
  builder.add(0, 0, 2.0)
  builder.add(1, 0, -1.0)
  builder.add(1, 1, 3.0)
  matrix = builder.finish()
  expect matrix.relative_residual([1.0, 2.0], [0.0, 5.0]) == 0.0
  expect matrix.relative_residual([0.0, 0.0], [0.0, 0.0]) == 0.0
  expect matrix.relative_residual([1.0, 2.0], [0.0, 2.0]) == 3.0 / (4.0 * 2.0 + 2.0)
  expect matrix.relative_residual([each(F64.nan(), 6e307), 2.0], [0.0, 5.0]) is none
}
