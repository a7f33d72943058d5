// The dense kernels. A matrix is cut into strips of eight rows, and a strip is a run of its
// columns, so a kernel reads both of its operands in order.
//
// Every entry has its products subtracted one at a time, from left to right, as in the textbook's
// Cholesky factorisation. So neither the blocking nor the width of a vector changes any bit.

pub const height = 8

// One column of a strip, which is also one line of the cache.
pub type Lanes = [F64; height]

// A square of a strip, which is worked on in registers.
type Tile = [Lanes; height]

pub data FailedPivot { column: Int, pivot: F64 }

pub data Span { start: Int, end: Int }

// Says where each strip starts in a list of columns. In a triangle, each strip ends at the
// diagonal.
pub data Layout { origin: Int = 0, step: Int = 0, is_triangle: Bool = false }

pub const triangle_layout = Layout { is_triangle: true }

pub inline fn Layout.start(self, strip: Int) -> Int {
  @origin + strip * if @is_triangle { height / 2 * (strip + 1) } else { @step }
}

// The layout of the same strips, without their first columns or without the start of the list.
pub inline fn Layout.moved(self, by: Int) -> Layout { Layout { ..self, origin: @origin + by } }

// Some columns of some strips.
pub data Slab { lanes: [Lanes], layout: Layout, width: Size }

inline fn Slab.strip(self, strip: Int) -> [Lanes] {
  start = @layout.start(strip)
  @lanes[start..start + @width]
}

// Asks for a column ahead of its use. `lanes.prefetch(at)` would ask for both of its ends, which
// are in the same line. `at` may be out of range.
pub inline fn prefetch(lanes: [Lanes], at: Int) { lanes[0].prefetch(at * height) }

// A tile may have fewer columns than it has room for.
inline fn load(columns: [Lanes]) -> Tile {
  var tile = [[0.0; height]; height]
  for column in 0..height {
    if column < columns.size { tile[column] = columns[column] }
  }

  tile
}

inline fn store(edit columns: [Lanes], tile: Tile) {
  for column in 0..height {
    if column < columns.size { columns[column] = tile[column] }
  }
}

// The textbook's entry once its first `count` products have been subtracted, from left to right.
spec fn reduced(
  start: Tile,
  left: [Lanes],
  right: [Lanes],
  column: Int,
  row: Int,
  count: Int,
) -> F64 {
  require 0 <= column < height, 0 <= row < height, count <= left.size, count <= right.size

  if count <= 0 { return start[column][row] }
  reduced(start, left, right, column, row, count - 1)
    - left[count - 1][row] * right[count - 1][column]
}

spec fn is_reduced(tile: Tile, start: Tile, left: [Lanes], right: [Lanes], count: Int) -> Bool {
  count <= left.size and count <= right.size and every column in 0..height {
    every row in 0..height {
      identical(tile[column][row], reduced(start, left, right, column, row, count))
    }
  }
}

// Subtracts the product of `left` and the transpose of `right`.
inline fn subtract_product(edit tile: Tile, left: [Lanes], right: [Lanes]) {
  require left.size == right.size
  claim is_reduced(tile, old tile, left, right, right.size)

  for k in 0..left.size { subtract_outer(edit tile, left[k], right[k]) }
}

inline fn subtract_outer(edit tile: Tile, left: Lanes, right: Lanes) {
  claim every column in 0..height {
    every row in 0..height {
      identical(tile[column][row], (old tile)[column][row] - left[row] * right[column])
    }
  }

  for column in 0..height {
    for row in 0..height { tile[column][row] -= left[row] * right[column] }
  }
}

// Without AVX-512, two tiles don't fit in the registers, so each of their columns takes this many
// products before it goes back to memory.
const stride = 4

// The same for two tiles, which have their own left operands and share each multiplier.
inline fn subtract_together(
  edit upper: Tile,
  edit lower: Tile,
  first: [Lanes],
  second: [Lanes],
  right: [Lanes],
) {
  require first.size == right.size, second.size == right.size
  claim is_reduced(upper, old upper, first, right, right.size)
  claim is_reduced(lower, old lower, second, right, right.size)

  whole = right.size / stride * stride
  for turn in 0..whole / stride {
    k = turn * stride
    (top, bottom, multipliers) = (first[k..k + stride], second[k..k + stride], right[k..k + stride])
    for column in 0..height {
      invariant every c in 0..height {
        every row in 0..height {
          count = if c < column { k + stride } else { k }
          identical(upper[c][row], reduced(old upper, first, right, c, row, count))
            and identical(lower[c][row], reduced(old lower, second, right, c, row, count))
        }
      }

      var above = upper[column], below = lower[column]
      for step in 0..stride {
        invariant every row in 0..height {
          identical(above[row], reduced(old upper, first, right, column, row, k + step))
            and identical(below[row], reduced(old lower, second, right, column, row, k + step))
        }

        multiplier = multipliers[step][column]
        for row in 0..height { above[row] -= top[step][row] * multiplier }
        for row in 0..height { below[row] -= bottom[step][row] * multiplier }
      }

      upper[column] = above
      lower[column] = below
    }
  }

  for k in whole..right.size {
    // Both tiles have had the same first `k` products.
    invariant is_reduced(upper, old upper, first, right, k)
      and is_reduced(lower, old lower, second, right, k)

    subtract_outer(edit upper, first[k], right[k])
    subtract_outer(edit lower, second[k], right[k])
  }
}

// Subtracts the product of `left` and the transpose of `right` from some columns of some strips.
// The columns have to start at a whole tile.
pub simd fn subtract_slab(
  edit lanes: [Lanes],
  layout: Layout,
  strips: Span,
  columns: Span,
  left: Slab,
  right: Slab,
) {
  require left.width == right.width

  for column in columns.start..columns.end by height {
    width = min(columns.end - column, height)
    multipliers = right.strip(column / height)
    from = if layout.is_triangle { max(column / height, strips.start) } else { strips.start }
    unpaired = if width == height { max(strips.end - from, 0) % 2 } else { strips.end - from }
    for strip in from..from + unpaired {
      at = layout.start(strip) + column
      var tile = load(lanes[at..at + width])
      subtract_product(edit tile, left.strip(strip), multipliers)
      store(edit lanes[at..at + width], tile)
    }

    for strip in from + unpaired..strips.end by 2 {
      (a, b) = (layout.start(strip) + column, layout.start(strip + 1) + column)
      var upper = load(lanes[a..a + height]), lower = load(lanes[b..b + height])
      subtract_together(
        edit upper,
        edit lower,
        left.strip(strip),
        left.strip(strip + 1),
        multipliers,
      )
      store(edit lanes[a..a + height], upper)
      store(edit lanes[b..b + height], lower)
    }
  }
}

// Finishes the columns of some strips that lie below the pivots of `above`, which is a finished
// strip that ends at the diagonal. The columns to their left have to be finished.
pub simd fn finish_below(edit lanes: [Lanes], layout: Layout, strips: Span, above: [Lanes]) {
  first = (above.size - 1) / height * height
  (left, pivots) = (above[..first], above[first..])
  unpaired = if pivots.size == height {
    (strips.end - strips.start) % 2
  } else {
    strips.end - strips.start
  }

  for strip in strips.start..strips.start + unpaired {
    at = layout.start(strip) + first
    var tile = load(lanes[at..at + pivots.size])
    subtract_product(edit tile, lanes[at - first..at], left)
    for column in 0..height {
      if column < pivots.size { finish_column(edit tile, column, pivots[column]) }
    }

    store(edit lanes[at..at + pivots.size], tile)
  }

  for strip in strips.start + unpaired..strips.end by 2 {
    (a, b) = (layout.start(strip) + first, layout.start(strip + 1) + first)
    var upper = load(lanes[a..a + height]), lower = load(lanes[b..b + height])
    subtract_together(edit upper, edit lower, lanes[a - first..a], lanes[b - first..b], left)
    square = pivots[..height]
    for column in 0..height {
      finish_column(edit upper, column, square[column])
      finish_column(edit lower, column, square[column])
    }

    store(edit lanes[a..a + height], upper)
    store(edit lanes[b..b + height], lower)
  }
}

// Divides a column by its pivot's root, and subtracts multiples of it from those to its right.
inline fn finish_column(edit tile: Tile, column: Int, multipliers: Lanes) {
  require 0 <= column < height
  claim every other in 0..height {
    every row in 0..height {
      (was, divided) = ((old tile)[other][row], (old tile)[column][row] / multipliers[column])
      identical(
        tile[other][row],
        if other < column {
          was
        } else if other == column {
          divided
        } else {
          was - divided * multipliers[other]
        },
      )
    }
  }

  for row in 0..height { tile[column][row] /= multipliers[column] }
  for other in 0..height {
    if other > column {
      for row in 0..height { tile[other][row] -= tile[column][row] * multipliers[other] }
    }
  }
}

// A NaN isn't usable, and nor is a subnormal number, which has lost some of its digits.
pub fn is_usable(pivot: F64, floor: F64) -> Bool {
  claim if result { pivot > 0.0 and pivot > floor }
  claim if pivot > floor and pivot >= 1e-300 { result }

  pivot > floor and pivot >= F64.smallest_normal()
}

// Whether an entry on the factor's diagonal is the root of a pivot that passed the test.
pub spec fn has_passed(root: F64, floor: F64) -> Bool {
  opaque
  any pivot: F64 { is_usable(pivot, floor) and identical(root, pivot.sqrt()) }
}

// Whether the pivot did fail the test, with its own floor.
pub spec fn FailedPivot.is_fair(self, floors: [F64]) -> Bool {
  0 <= @column < floors.size and not is_usable(@pivot, floors[@column])
}

// Finishes the last columns of a strip, which cross the diagonal. The first of them is the front's
// column `first_pivot`, and each pivot has to be above its column's floor.
pub simd fn finish_diagonal(edit strip: [Lanes], first_pivot: Int, floors: [F64])
    fails FailedPivot {
  spec left = (old strip.size - 1) / height * height

  require strip.size > 0, first_pivot >= 0
  claim if succeeds {
    every column in 0..strip.size - left {
      first_pivot + column < floors.size
        and has_passed(strip[left + column][column], floors[first_pivot + column])
    }
  }

  claim if fails failed { failed.is_fair(floors) }

  first = (strip.size - 1) / height * height
  var tile = load(strip[first..])
  subtract_product(edit tile, strip[..first], strip[..first])
  edit columns = strip[first..]
  store(edit columns, tile)
  for column in 0..columns.size {
    invariant every done in 0..column {
      first_pivot + done < floors.size
        and has_passed(columns[done][done], floors[first_pivot + done])
    }

    pivot = columns[column][column]
    if not is_usable(pivot, floors[first_pivot + column]) {
      fail FailedPivot { column: first_pivot + column, pivot }
    }

    root = pivot.sqrt()
    var finished = columns[column]
    for row in 0..height {
      finished[row] = if row > column {
        finished[row] / root
      } else if row == column {
        root
      } else {
        0.0
      }
    }

    columns[column] = finished
    for other in column + 1..columns.size {
      multiplier = columns[column][other]
      for row in 0..height { columns[other][row] -= finished[row] * multiplier }
    }
  }
}

// Adds each column of `from` to the column of `to` that `places` names. Row r of `to` gets row
// `sources[r]` of `from`, or nothing if that's negative.
pub inline fn add_columns(edit to: [Lanes], from: [Lanes], places: [u32], sources: [Int; height]) {
  require from.size == places.size

  for column in 0..from.size {
    source = from[column]
    var moved = [0.0; height]
    for row in 0..height { moved[row] = source[sources[row] & (height - 1)] }
    edit target = to[places[column]]
    for row in 0..height {
      target[row] += if sources[row] >= 0 { moved[row] } else { 0.0 }
    }
  }
}
