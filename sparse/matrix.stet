// Sparse symmetric matrices, and how they're built from entries.
import parallel
import ../floats/scale { largest }
import ./lists
import ./pattern { Pattern, groups_of_unknowns, max_width }
import ./product { Band }

// A row's number is stored in 32 bits.
pub type UnknownCount = Int where 0 <= it <= 1 << 32

pub type Matrix {
  pattern: Pattern,
  values: List<F64>,
  bands: List<Band>,
  norm: F64,  // the largest sum of a row's magnitudes
}

pub data Position { row: Int, column: Int }
pub type BadEntry = outside(Position) | above_diagonal(Position) | not_finite(Position)

BadEntry is Shown {
  fn text(self) -> Text {
    match self {
      :outside(at) => "entry ({at.row}, {at.column}) is outside the matrix"
      :above_diagonal(at) => "entry ({at.row}, {at.column}) is above the diagonal"
      :not_finite(at) => "entry ({at.row}, {at.column}) isn't finite"
    }
  }
}

data Term { row: u32, value: F64 }

// Collects the lower triangle of a matrix, an entry at a time.
pub type MatrixBuilder { columns: List<List<Term>> } where columns.size <= 1 << 32

pub fn MatrixBuilder.new(size: UnknownCount) -> MatrixBuilder {
  MatrixBuilder { columns: List.filled(size, List<Term>()) }
}

// Adds a value to an entry on or below the diagonal, which also stands for its mirror image. An
// entry above the diagonal is refused, or a caller who gave both triangles would count each twice.
pub fn MatrixBuilder.add(edit self, row: Int, column: Int, value: F64) fails BadEntry {
  claim succeeds == (0 <= column <= row < old @columns.size and value.is_finite())
  claim if fails { identical(self, old self) }
  claim if succeeds {
    @columns.size == old @columns.size and every other in 0..@columns.size {
      was = (old self).columns[other]
      identical(
        @columns[other],
        if other == column { was + [Term { row: u32(row), value }] } else { was },
      )
    }
  }

  at = Position { row, column }
  if not (0 <= row < @columns.size and 0 <= column < @columns.size) { fail :outside(at) }
  if row < column { fail :above_diagonal(at) }
  if not value.is_finite() { fail :not_finite(at) }
  @columns[column].push(Term { row: u32(row), value })
}

// Sums the values of each entry, in the order in which they were added. Fails if a sum overflows.
pub fn MatrixBuilder.finish(take self) -> Matrix fails BadEntry uses nothing {
  var lower = take @columns
  lower.parallel_each((column, edit terms) => { terms = summed(column, edit terms) })

  pattern = pattern_of(lower)
  var values = List.filled(pattern.value_count(), 0.0)
  for group in 0..pattern.group_count() {
    width = pattern.width(group)
    edit blocks = values[pattern.value_starts[group]..pattern.value_starts[group + 1]]
    for column in 0..width {
      for below, term in lower[pattern.firsts[group] + column] {
        row = column + below
        blocks[row * width + column] = term.value
        if row < width { blocks[column * width + row] = term.value }
      }
    }
  }

  of(pattern, values)
}

fn pattern_of(lower: [List<Term>]) -> Pattern {
  firsts = group_firsts(lower)
  group_of = groups_of_unknowns(firsts)
  neighbours = lists.dealt(firsts.size - 1, u32(0), deal => {
    for group in 0..firsts.size - 1 {
      for term in lower[firsts[group]] {
        other = group_of[term.row]
        if firsts[other] != term.row { continue }
        deal(group, other)
        if other != group { deal(other, u32(group)) }
      }
    }
  })

  Pattern(firsts, neighbours)
}

// Groups consecutive unknowns that have the same rows in both triangles. Returns the first unknown
// of each group, and then the number of unknowns.
fn group_firsts(lower: [List<Term>]) -> List<Size> {
  // An unknown can't join the one before it if some column has just one of the two.
  var is_parted = List.filled(lower.size + 1, false)
  for terms in lower {
    for at, term in terms {
      after = Int(term.row) + 1
      if at + 1 < terms.size and terms[at + 1].row == after { continue }
      is_parted[after] = true
      if at + 1 < terms.size { is_parted[terms[at + 1].row] = true }
    }
  }

  var firsts: List<Size> = [0]
  for unknown in 1..=lower.size {
    if is_parted[unknown]
        or unknown - firsts[firsts.size - 1] == max_width
        or not have_same_rows(lower[unknown - 1][1..], lower[unknown]) {
      firsts.push(unknown)
    }
  }

  firsts
}

fn have_same_rows(a: [Term], b: [Term]) -> Bool {
  if a.size != b.size { return false }
  for at, term in a {
    if term.row != b[at].row { return false }
  }

  true
}

// Returns one term for each row that the column has, starting with the diagonal.
fn summed(column: Int, edit terms: [Term]) -> List<Term> fails BadEntry {
  terms.sort_by_int(term => Int(term.row))
  var sums: List<Term> = [Term { row: u32(column), value: 0.0 }]
  for term in terms {
    if sums[sums.size - 1].row != term.row { sums.push(Term { row: term.row, value: 0.0 }) }
    edit sum = sums[sums.size - 1]
    sum.value += term.value
    if not sum.value.is_finite() { fail :not_finite(Position { row: term.row, column }) }
  }

  sums
}

// The values have to be finite and laid out as the pattern says, with symmetric diagonal blocks.
pub fn of(take pattern: Pattern, take values: List<F64>) -> Matrix {
  require values.size == pattern.value_count()

  bands = product.bands_of(pattern)
  ones = List.filled(pattern.size(), 1.0)
  norms = parallel.map(bands, band => {
    largest(band.times(pattern, values, ones, value => value.abs()))
  })

  Matrix { pattern, values, bands, norm: largest(norms) }
}

// The number of unknowns.
pub fn Matrix.size(self) -> Size { @pattern.size() }

// The number of entries that are stored on or below the diagonal.
pub fn Matrix.entry_count(self) -> Int {
  var count = @values.size
  for group in 0..@pattern.group_count() {
    count -= @pattern.width(group) * (@pattern.width(group) - 1) / 2
  }

  count
}

internal fn Matrix.layout(self) -> read Pattern { @pattern }

internal fn Matrix.blocks(self) -> [F64] { @values }

// Returns an entry of either triangle.
pub fn Matrix.at(self, row: Int, column: Int) -> F64 {
  require 0 <= row < @size(), 0 <= column < @size()

  (below, left) = (max(row, column), min(row, column))
  (row_group, column_group) = (@pattern.group_of(below), @pattern.group_of(left))
  start = @pattern.find_block(row_group, column_group) else return 0.0
  rows_above = below - @pattern.firsts[row_group]
  @values[start + rows_above * @pattern.width(column_group) + left - @pattern.firsts[column_group]]
}

// Multiplies the matrix by a vector.
pub fn Matrix.times(self, vector: [F64]) -> List<F64> uses nothing {
  require vector.size == @size()

  parallel.map(@bands, band => @band_times(band, vector)).flatten()
}

fn Matrix.band_times(self, band: Band, vector: [F64]) -> List<F64> {
  band.times(@pattern, @values, vector, value => value)
}

// Measures how nearly `solution` solves the system, as |b - A x| / (|A| |x| + |b|) in the maximum
// norm. Rounding alone leaves about 1e-16, or more if rows are very long. It's none if any part of
// that isn't finite, or if the divisor underflows.
pub fn Matrix.relative_residual(self, solution: [F64], loads: [F64]) -> F64? uses nothing {
  require solution.size == @size(), loads.size == @size()
  claim if result is some(ratio) { ratio.is_finite() }

  in_bands = parallel.map(@bands, band => {
    (from, to) = (@pattern.firsts[band.from], @pattern.firsts[band.to])
    var errors = @band_times(band, solution)
    for row, load in loads[from..to] { errors[row] = load - errors[row] }
    (largest(errors), largest(solution[from..to]), largest(loads[from..to]))
  })

  residual = largest(in_bands.map(each => each.0))
  (value, load) = (largest(in_bands.map(each => each.1)), largest(in_bands.map(each => each.2)))
  scale = @norm * value + load
  if scale < F64.smallest_normal() and (load > 0.0 or (@norm > 0.0 and value > 0.0)) { return none }
  ratio = if residual == 0.0 { 0.0 } else { residual / scale }
  if scale.is_finite() and ratio.is_finite() { ratio } else { none }
}
