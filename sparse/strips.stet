// The dense kernels. A matrix is cut into strips of eight rows, and a strip is a run of its
// columns, so a kernel reads both of its operands in order.
//
// Every entry has its products subtracted one at a time, from left to right, as in the textbook's
// Cholesky factorisation. So neither the blocking nor the width of a vector changes any bit.

pub const height = 8

// One column of a strip, which is also one line of the cache.
pub type Lanes = [F64; height]

// A square of a strip, which is worked on in registers.
type Tile = [Lanes; height]

pub data FailedPivot { column: Int, pivot: F64 }

pub data Span { start: Int, end: Int }

// Says where each strip starts in a list of columns. In a triangle, each strip ends at the
// diagonal.
pub data Layout { origin: Int = 0, step: Int = 0, is_triangle: Bool = false }

pub const triangle = Layout { is_triangle: true }

pub inline fn Layout.start(self, strip: Int) -> Int {
  @origin + strip * if @is_triangle { height / 2 * (strip + 1) } else { @step }
}

// The layout of the same strips, without their first columns or without the start of the list.
pub inline fn Layout.moved(self, by: Int) -> Layout { Layout { ..self, origin: @origin + by } }

// Some columns of some strips.
pub data Slab { lanes: [Lanes], layout: Layout, width: Size }

inline fn Slab.strip(self, strip: Int) -> [Lanes] {
  start = @layout.start(strip)
  @lanes[start..start + @width]
}

// A tile may have fewer columns than it has room for.
inline fn load(columns: [Lanes]) -> Tile {
  var tile = [[0.0; height]; height]
  for column in 0..height {
    if column < columns.size { tile[column] = columns[column] }
  }

  tile
}

inline fn store(edit columns: [Lanes], tile: Tile) {
  for column in 0..height {
    if column < columns.size { columns[column] = tile[column] }
  }
}

// Subtracts the product of `left` and the transpose of `right`.
inline fn subtract_product(edit tile: Tile, left: [Lanes], right: [Lanes]) {
  require left.size == right.size

  for k in 0..left.size {
    for column in 0..height {
      multiplier = right[k][column]
      for row in 0..height { tile[column][row] -= left[k][row] * multiplier }
    }
  }
}

// Subtracts the product of `left` and the transpose of `right` from some columns of some strips.
// The columns have to start at a whole tile.
pub simd fn subtract_slab(
  edit lanes: [Lanes],
  layout: Layout,
  strips: Span,
  columns: Span,
  left: Slab,
  right: Slab,
) {
  require left.width == right.width

  for column in columns.start..columns.end by height {
    block = column / height
    width = min(columns.end - column, height)
    multipliers = right.strip(block)
    var ahead = right.layout.start(block + 1)
    for strip in (if layout.is_triangle {
      max(block, strips.start)
    } else {
      strips.start
    })..strips.end {
      at = layout.start(strip) + column
      if right.width >= 32 {
        for k in 0..height { lanes.prefetch(at + height + k) }
        for k in 0..right.width / 8 { right.lanes.prefetch(ahead + k) }
        ahead += right.width / 8
      }

      if width == height {
        subtract_from(edit lanes[at..at + height], left.strip(strip), multipliers)
      } else {
        subtract_from(edit lanes[at..at + width], left.strip(strip), multipliers)
      }
    }
  }
}

inline fn subtract_from(edit columns: [Lanes], left: [Lanes], right: [Lanes]) {
  var tile = load(columns)
  subtract_product(edit tile, left, right)
  store(edit columns, tile)
}

// Finishes the columns of some strips that lie below the pivots of `above`, which is a finished
// strip that ends at the diagonal. The columns to their left have to be finished.
pub simd fn finish_below(edit lanes: [Lanes], layout: Layout, strips: Span, above: [Lanes]) {
  first = (above.size - 1) / height * height
  pivots = above[first..]
  for strip in strips.start..strips.end {
    start = layout.start(strip)
    edit columns = lanes[start..start + above.size]
    var tile = load(columns[first..])
    subtract_product(edit tile, columns[..first], above[..first])
    for column in 0..height {
      if column < pivots.size {
        root = pivots[column][column]
        for row in 0..height { tile[column][row] /= root }
        subtract_column(edit tile, column, pivots[column])
      }
    }

    store(edit columns[first..], tile)
  }
}

// Subtracts multiples of a finished column from those to its right.
inline fn subtract_column(edit tile: Tile, column: Int, multipliers: Lanes) {
  for other in 0..height {
    if other > column {
      for row in 0..height { tile[other][row] -= tile[column][row] * multipliers[other] }
    }
  }
}

// A NaN isn't usable, and nor is a subnormal number, which has lost some of its digits.
fn is_usable(pivot: F64, floor: F64) -> Bool {
  claim if result { pivot > 0.0 and pivot > floor }
  claim if pivot > floor and pivot >= 1e-300 { result }

  pivot > floor and pivot >= F64.smallest_normal()
}

// Finishes the last columns of a strip, which cross the diagonal. The first of them is the front's
// column `first_pivot`, and each pivot has to be above its column's floor.
pub simd fn finish_diagonal(edit strip: [Lanes], first_pivot: Int, floors: [F64])
    fails FailedPivot {
  first = (strip.size - 1) / height * height
  var tile = load(strip[first..])
  subtract_product(edit tile, strip[..first], strip[..first])
  edit columns = strip[first..]
  store(edit columns, tile)
  for column in 0..columns.size {
    pivot = columns[column][column]
    if not is_usable(pivot, floors[first_pivot + column]) {
      fail FailedPivot { column: first_pivot + column, pivot }
    }

    root = pivot.sqrt()
    var finished = columns[column]
    for row in 0..height {
      finished[row] = if row > column {
        finished[row] / root
      } else if row == column {
        root
      } else {
        0.0
      }
    }

    columns[column] = finished
    for other in column + 1..columns.size {
      multiplier = columns[column][other]
      for row in 0..height { columns[other][row] -= finished[row] * multiplier }
    }
  }
}

// Adds each column of `from` to the column of `to` that `places` names. Row r of `to` gets row
// `sources[r]` of `from`, or nothing if that's negative.
pub inline fn add_columns(edit to: [Lanes], from: [Lanes], places: [u32], sources: [Int; height]) {
  require from.size == places.size

  for column in 0..from.size {
    source = from[column]
    var moved = [0.0; height]
    for row in 0..height { moved[row] = source[sources[row] & (height - 1)] }
    edit target = to[places[column]]
    for row in 0..height {
      target[row] += if sources[row] >= 0 { moved[row] } else { 0.0 }
    }
  }
}
