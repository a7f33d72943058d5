// The dense kernels. A matrix is cut into strips of eight rows, and a strip is a list of its
// columns, so a kernel reads both of its operands in order and nothing has to be packed.
//
// Every entry has its products subtracted one at a time, from left to right, as in the textbook's
// Cholesky factorisation. So neither the blocking nor the width of a vector changes any bit.

pub const height = 8

// This many columns are worked on together, in registers.
const tile_width = 4

pub type Lanes = [F64; height]
pub type Strip = List<Lanes>

pub data FailedPivot { column: Int, pivot: F64 }

pub fn zeros(width: Int) -> Strip { List.filled(width, [0.0; height]) }

// Subtracts the product of `left` and the transpose of some rows of `right`, which start at `lane`
// and are as many as the tile has columns.
inline fn subtract_product(edit tile: [Lanes], left: [Lanes], right: [Lanes], lane: Int) {
  require left.size == right.size, 0 <= lane, lane + tile.size <= height

  if tile.size == tile_width {
    var sums = [tile[0], tile[1], tile[2], tile[3]]
    for k in 0..left.size {
      for column in 0..tile_width {
        multiplier = right[k][lane + column]
        for row in 0..height { sums[column][row] -= left[k][row] * multiplier }
      }
    }

    for column in 0..tile_width { tile[column] = sums[column] }
  } else {
    for column in 0..tile.size {
      subtract_column(edit tile[column], left, right, lane + column)
    }
  }
}

inline fn subtract_column(edit column: Lanes, left: [Lanes], right: [Lanes], lane: Int) {
  require left.size == right.size, 0 <= lane < height

  var sum = column
  for k in 0..left.size {
    multiplier = right[k][lane]
    for row in 0..height { sum[row] -= left[k][row] * multiplier }
  }

  column = sum
}

inline fn divide(edit column: Lanes, divisor: F64) {
  for row in 0..height { column[row] /= divisor }
}

// Finishes the columns of `strip` that lie below the pivots of `above`, which is a finished strip
// that ends at the diagonal. The columns to their left have to be finished.
pub simd fn finish_below(edit strip: [Lanes], above: [Lanes]) {
  first = (above.size - 1) / height * height
  for start in first..above.size by tile_width {
    end = min(start + tile_width, above.size)
    subtract_product(edit strip[start..end], strip[..start], above[..start], start - first)
    for at in start..end {
      subtract_column(edit strip[at], strip[start..at], above[start..at], at - first)
      divide(edit strip[at], above[at][at - first])
    }
  }
}

// A NaN isn't usable, and nor is a subnormal number, which has lost some of its digits.
fn is_usable(pivot: F64, floor: F64) -> Bool {
  claim if result { pivot > 0.0 and pivot > floor }
  claim if pivot > floor and pivot >= 1e-300 { result }

  pivot > floor and pivot >= F64.smallest_normal()
}

// Finishes the last columns of a strip, which cross the diagonal. Each pivot has to be above its
// column's floor.
pub simd fn finish_diagonal(edit strip: [Lanes], floors: [F64]) fails FailedPivot {
  first = (strip.size - 1) / height * height
  for start in first..strip.size by tile_width {
    end = min(start + tile_width, strip.size)
    subtract_product(edit strip[start..end], strip[..start], strip[..start], start - first)
    for at in start..end {
      lane = at - first
      subtract_column(edit strip[at], strip[start..at], strip[start..at], lane)
      pivot = strip[at][lane]
      if not is_usable(pivot, floors[at]) { fail FailedPivot { column: at, pivot } }
      root = pivot.sqrt()
      divide(edit strip[at], root)
      strip[at][..lane].fill(0.0)
      strip[at][lane] = root
    }
  }
}

// Subtracts the product of `left` and the transpose of `right` from a square block.
pub simd fn subtract_block(edit block: [Lanes], left: [Lanes], right: [Lanes]) {
  require block.size == height, left.size == right.size

  subtract_product(edit block[..tile_width], left, right, 0)
  subtract_product(edit block[tile_width..], left, right, tile_width)
}

// Subtracts the strip times `vector` from `out`, which has an item for each row that's in use.
pub simd fn subtract_times(edit out: [F64], strip: [Lanes], vector: [F64]) {
  require out.size <= height, strip.size == vector.size

  var sums = [0.0; height]
  for k in 0..strip.size {
    for row in 0..height { sums[row] += strip[k][row] * vector[k] }
  }

  for row in 0..out.size { out[row] -= sums[row] }
}

// Subtracts the strip's transpose times `vector` from `out`.
pub simd fn subtract_transpose_times(edit out: [F64], strip: [Lanes], vector: [F64]) {
  require vector.size <= height, strip.size == out.size

  var padded = [0.0; height]
  padded[..vector.size].copy_from(vector)
  for k in 0..strip.size {
    var sum = 0.0
    for row in 0..height { sum += strip[k][row] * padded[row] }
    out[k] -= sum
  }
}
