// Sparse symmetric matrices, and how they're built from entries.
import parallel

// A row's number is stored in 32 bits.
pub type UnknownCount = Int where 0 <= it <= 1 << 32

// The entries of one column, from both triangles, in rising order of their rows. The diagonal's is
// always among them.
pub data Column { rows: List<u32>, values: List<F64> }

pub type Matrix { columns: List<Column> }

pub data Position { row: Int, column: Int }
pub type BadEntry = outside(Position) | above_diagonal(Position) | not_finite(Position)

BadEntry is Shown {
  fn text(self) -> Text {
    match self {
      :outside(at) => "entry ({at.row}, {at.column}) is outside the matrix"
      :above_diagonal(at) => "entry ({at.row}, {at.column}) is above the diagonal"
      :not_finite(at) => "entry ({at.row}, {at.column}) isn't finite"
    }
  }
}

data Term { row: u32, value: F64 }

// Collects the lower triangle of a matrix, an entry at a time.
pub type MatrixBuilder { columns: List<List<Term>> }

pub fn MatrixBuilder.new(size: UnknownCount) -> MatrixBuilder {
  MatrixBuilder { columns: List.filled(size, List<Term>()) }
}

// Adds a value to an entry on or below the diagonal, which also stands for its mirror image. An
// entry above the diagonal is refused, or a caller who gave both triangles would count each twice.
pub fn MatrixBuilder.add(edit self, row: Int, column: Int, value: F64) fails BadEntry {
  claim succeeds == (0 <= column <= row < old @columns.size and value.is_finite())
  claim if fails { identical(self, old self) }

  at = Position { row, column }
  if not (0 <= row < @columns.size and 0 <= column < @columns.size) { fail :outside(at) }
  if row < column { fail :above_diagonal(at) }
  if not value.is_finite() { fail :not_finite(at) }
  @columns[column].push(Term { row: u32(row), value })
}

// Sums the values of each entry, in the order in which they were added. Fails if a sum overflows.
pub fn MatrixBuilder.finish(take self) -> Matrix fails BadEntry {
  var lower = take @columns
  lower.parallel_each((column, edit terms) => { terms = summed(column, edit terms) })

  var sizes = lower.map(terms => terms.size)
  for terms in lower {
    for term in terms[1..] { sizes[term.row] += 1 }
  }

  var columns = sizes.map(size => Column.with_room(size))
  for index, terms in take lower {
    for term in terms { columns[index].push(term.row, term.value) }
    for term in terms[1..] { columns[term.row].push(u32(index), term.value) }
  }

  Matrix { columns }
}

// Returns one term for each row that the column has, starting with the diagonal.
fn summed(column: Int, edit terms: [Term]) -> List<Term> fails BadEntry {
  terms.sort_by_int(term => Int(term.row))
  var sums: List<Term> = [Term { row: u32(column), value: 0.0 }]
  for term in terms {
    if sums[sums.size - 1].row != term.row { sums.push(Term { row: term.row, value: 0.0 }) }
    edit sum = sums[sums.size - 1]
    sum.value += term.value
    if not sum.value.is_finite() { fail :not_finite(Position { row: term.row, column }) }
  }

  sums
}

fn Column.with_room(size: Int) -> Column {
  var column = Column { rows: [], values: [] }
  column.rows.reserve_exact(size)
  column.values.reserve_exact(size)
  column
}

fn Column.push(edit self, row: u32, value: F64) {
  @rows.push(row)
  @values.push(value)
}

// The number of unknowns.
pub fn Matrix.size(self) -> Size { @columns.size }

// The number of entries that are stored on or below the diagonal.
pub fn Matrix.entry_count(self) -> Int { (@columns.sum(column => column.rows.size) + @size()) / 2 }

internal fn Matrix.column(self, index: Int) -> read Column { @columns[index] }

// Returns an entry of either triangle.
pub fn Matrix.at(self, row: Int, column: Int) -> F64 {
  require 0 <= row < @size(), 0 <= column < @size()

  Column { rows, values } = @columns[column]
  at = rows.partition_point(other => other < row)
  if at < rows.size and rows[at] == row { values[at] } else { 0.0 }
}

// Multiplies the matrix by a vector.
pub fn Matrix.times(self, vector: [F64]) -> List<F64> {
  require vector.size == @size()

  parallel.map(@columns, column => {
    var sum = 0.0
    for at, row in column.rows { sum += column.values[at] * vector[row] }
    sum
  })
}

// Measures how nearly `solution` solves the system, as |b - A x| / (|A| |x| + |b|) in the maximum
// norm. Rounding alone leaves about 1e-16. It's none if any part of that isn't finite.
pub fn Matrix.relative_residual(self, solution: [F64], loads: [F64]) -> F64? {
  require solution.size == @size(), loads.size == @size()

  product = @times(solution)
  residual = try largest(List.filled_by(@size(), row => loads[row] - product[row]))
  norm = try largest(@columns.map(column => column.values.sum(value => value.abs())))
  scale = norm * (try largest(solution)) + (try largest(loads))
  if not scale.is_finite() { return none }
  if residual == 0.0 { 0.0 } else { residual / scale }
}

// Returns the largest magnitude, or none if a value isn't finite.
fn largest(values: [F64]) -> F64? {
  var most = 0.0
  for value in values {
    if not value.is_finite() { return none }
    most = max(most, value.abs())
  }

  most
}
