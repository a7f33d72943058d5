// One front's steps of solving with the factor. They take as long as the memory needs to deliver
// its panel, so they read that in order, and ask for it ahead of time.
import ./front { Shape }
import ./strips { Lanes, Span, height, triangle_layout }

// A panel with fewer columns of strips than this is too little work to share between threads.
pub const least_shared_panel_size = 1 << 15

// Threads share this many of a head's strips at a time, and one of them solves their triangle.
const block_size = 16

// A thread takes about this many columns of strips at a time.
const share_size = 1 << 13

// Going backward, threads share the pivots in this many parts. Narrower parts are read more slowly.
const part_count = 4

// A panel, in the list that has the whole factor.
pub data Panel { factor: [Lanes], start: Size, shape: Shape }

inline fn Panel.head_start(self, strip: Int) -> Int { @start + triangle_layout.start(strip) }

inline fn Panel.tail_start(self, strip: Int) -> Int {
  @start + @shape.head_size() + @shape.tail_layout().start(strip)
}

inline fn Panel.is_shared(self) -> Bool { @shape.panel_size() >= least_shared_panel_size }

// Asks for eight columns of the factor. Calls that are at most eight apart leave none out. A page
// of memory holds 64 columns, and a core fetches four pages side by side faster than one after
// another, so each call takes two columns from each of four pages.
inline fn prefetch(factor: [Lanes], at: Int) {
  first = (at & ~255) | ((at >> 2) & 62)
  for turn in 0..8 { strips.prefetch(factor, first + turn % 4 * 64 + turn / 4) }
}

// The factor is asked for this many columns ahead, which is four pages.
const prefetch_distance = 256

// Each of `n` loads has a sum for each row of a strip.
pub type Sums<n> = [Lanes; n]

// A plain sum of the first `count` products along one row, from left to right.
spec fn row_sum<n>(
  start: F64,
  columns: [Lanes],
  values: [[F64; n]],
  load: Int,
  row: Int,
  count: Int,
) -> F64 {
  require 0 <= load < n, 0 <= row < height, count <= columns.size, count <= values.size

  if count <= 0 { return start }
  row_sum(start, columns, values, load, row, count - 1)
    + columns[count - 1][row] * values[count - 1][load]
}

spec fn are_summed<n>(
  sums: Sums<n>,
  start: Sums<n>,
  columns: [Lanes],
  values: [[F64; n]],
  count: Int,
) -> Bool {
  count <= columns.size and count <= values.size and every load in 0..n {
    every row in 0..height {
      identical(sums[load][row], row_sum(start[load][row], columns, values, load, row, count))
    }
  }
}

// Adds some columns of a strip, which start at `start`, times their unknowns' values.
inline fn add_products<n>(edit sums: Sums<n>, factor: [Lanes], start: Int, values: [[F64; n]]) {
  require 0 <= start <= factor.size - values.size
  claim are_summed(sums, old sums, factor[start..start + values.size], values, values.size)

  columns = factor[start..start + values.size]
  whole = values.size / height * height
  for turn in 0..whole / height {
    k = turn * height
    prefetch(factor, start + k + prefetch_distance)
    (tile, along) = (columns[k..k + height], values[k..k + height])
    for column in 0..height {
      invariant are_summed(sums, old sums, columns, values, k + column)

      add_product(edit sums, tile[column], along[column])
    }
  }

  if whole < values.size { prefetch(factor, start + whole + prefetch_distance) }
  for k in whole..values.size {
    invariant are_summed(sums, old sums, columns, values, k)

    add_product(edit sums, columns[k], values[k])
  }
}

inline fn add_product<n>(edit sums: Sums<n>, column: Lanes, values: [F64; n]) {
  claim every load in 0..n {
    every row in 0..height {
      identical(sums[load][row], (old sums)[load][row] + column[row] * values[load])
    }
  }

  for load in 0..n {
    for row in 0..height { sums[load][row] += column[row] * values[load] }
  }
}

// Takes this panel's step of solving L y = b, for `n` loads. It solves for the pivots' values, and
// puts what's to be subtracted from the border's in `effects`, which has an item for each strip.
pub fn Panel.solve_forward<n>(self, edit pivots: [[F64; n]], edit effects: [Sums<n>]) {
  require pivots.size == @shape.pivot_count, effects.size == @shape.tail_strips()

  if not @is_shared() {
    @forward_triangle(edit pivots, Span { start: 0, end: @shape.head_strips() }, [])
    return @tail_times(edit effects, 0, pivots)
  }

  for start in 0..@shape.head_strips() by block_size {
    var sums = List.filled(min(block_size, @shape.head_strips() - start), [[0.0; height]; n])
    solved = pivots[..start * height]
    if start > 0 {
      sums.parallel_chunks(4, (at, edit part) => @head_times(edit part, start + at, solved))
    }

    @forward_triangle(edit pivots, Span { start, end: start + sums.size }, sums)
  }

  effects.parallel_chunks(share_size.ceil_div(pivots.size), (start, edit chunk) => {
    @tail_times(edit chunk, start, pivots)
  })
}

// Solves for some strips' pivots. `earlier` has their products with the values before them, if any.
simd fn Panel.forward_triangle<n>(self, edit pivots: [[F64; n]], span: Span, earlier: [Sums<n>]) {
  left = span.start * height
  for strip in span.start..span.end {
    (start, first) = (@head_start(strip), strip * height)
    var sums = if left > 0 { earlier[strip - span.start] } else { [[0.0; height]; n] }
    add_products(edit sums, @factor, start + left, pivots[left..first])
    edit own = pivots[first..min(first + height, pivots.size)]
    diagonal = @factor[start + first..start + first + own.size]
    prefetch(@factor, start + first + prefetch_distance)
    for load in 0..n {
      for row in 0..own.size {
        var value = own[row][load] - sums[load][row]
        for column in 0..row { value -= diagonal[column][row] * own[column][load] }
        own[row][load] = value / diagonal[row][row]
      }
    }
  }
}

simd fn Panel.head_times<n>(self, edit products: [Sums<n>], first: Int, values: [[F64; n]]) {
  for index, edit product in products {
    var sums = [[0.0; height]; n]
    add_products(edit sums, @factor, @head_start(first + index), values)
    product = sums
  }
}

simd fn Panel.tail_times<n>(self, edit products: [Sums<n>], first: Int, values: [[F64; n]]) {
  for index in reverse 0..products.size {
    var sums = [[0.0; height]; n]
    add_products(edit sums, @factor, @tail_start(first + index), values)
    products[index] = sums
  }
}

// A plain sum of the first `count` products down one column, from the top.
spec fn column_sum(column: Lanes, values: Lanes, count: Int) -> F64 {
  require count <= height

  if count <= 0 {
    0.0
  } else {
    column_sum(column, values, count - 1) + column[count - 1] * values[count - 1]
  }
}

// Subtracts the transpose of a square of a strip, times its rows' values.
inline fn subtract_square(edit out: Lanes, square: [Lanes], values: Lanes) {
  require square.size == height
  claim every column in 0..height {
    identical(out[column], (old out)[column] - column_sum(square[column], values, height))
  }

  var tile = [[0.0; height]; height], turned = [[0.0; height]; height], sums = [0.0; height]
  for column in 0..height { tile[column] = square[column] }
  for row in 0..height {
    for column in 0..height { turned[row][column] = tile[column][row] }
  }

  for row in 0..height {
    invariant every column in 0..height {
      identical(sums[column], column_sum(square[column], values, row))
    }

    for column in 0..height { sums[column] += turned[row][column] * values[row] }
  }

  for column in 0..height { out[column] -= sums[column] }
}

// The same for the squares of a strip from `start` on. Up to seven columns past the strip's end are
// read, which only change the padding of `out`.
inline fn subtract_transposed(edit out: [Lanes], factor: [Lanes], start: Int, values: Lanes) {
  columns = factor[start..start + out.size * height]
  for square in reverse 0..out.size {
    prefetch(factor, start + square * height - prefetch_distance)
    subtract_square(edit out[square], columns.chunk(square, height), values)
  }
}

// The same for several strips in turn, each of which starts at `start_of` its number. One thread's
// parts of those aren't next to each other, so it reads four side by side, and asks for the next
// four.
inline fn subtract_parts(
  edit out: [Lanes],
  factor: [Lanes],
  count: Int,
  start_of: fn(Int) -> Int,
  values_of: fn(Int) -> Lanes,
) {
  whole = count / 4 * 4
  for first in 0..whole by 4 {
    var starts = [0; 4], next = [0; 4], values = [[0.0; height]; 4]
    for k in 0..4 {
      (starts[k], next[k], values[k]) =
        (start_of(first + k), start_of(first + k + 4), values_of(first + k))
    }

    for square in 0..out.size {
      left = square * height
      for k in 0..4 {
        for column in 0..height { strips.prefetch(factor, next[k] + left + column) }
        subtract_square(
          edit out[square],
          factor[starts[k] + left..starts[k] + left + height],
          values[k],
        )
      }
    }
  }

  for number in whole..count {
    (start, values) = (start_of(number), values_of(number))
    for square in 0..out.size {
      subtract_square(edit out[square], factor[start..].chunk(square, height), values)
    }
  }
}

// Takes this panel's step of solving Lᵀ x = y, once the border's values are known. Both lists have
// an item for each strip, and the border's is padded with zeros.
pub fn Panel.solve_backward(self, edit pivots: [Lanes], border: [Lanes]) {
  require pivots.size == @shape.head_strips(), border.size == @shape.tail_strips()

  if not @is_shared() {
    @subtract_tail(edit pivots, border)
    return @backward_triangle(edit pivots, 0)
  }

  pivots.parallel_chunks(
    pivots.size.ceil_div(part_count),
    (at, edit part) => @subtract_tail_part(edit part, at, border),
  )
  for block in reverse 0..pivots.size.ceil_div(block_size) {
    (start, end) = (block * block_size, min((block + 1) * block_size, pivots.size))
    @backward_triangle(edit pivots[start..end], start)
    if start > 0 { @subtract_block(edit pivots[..start], pivots[start..end]) }
  }
}

fn Panel.subtract_block(self, edit left: [Lanes], solved: [Lanes]) {
  first = left.size
  left.parallel_chunks(
    left.size.ceil_div(part_count),
    (at, edit part) => @subtract_head_part(edit part, at, first, solved),
  )
}

// Solves for the pivots of the strips from `first` on, last first.
simd fn Panel.backward_triangle(self, edit pivots: [Lanes], first: Int) {
  for index in reverse 0..pivots.size {
    (start, left) = (@head_start(first + index), (first + index) * height)
    count = min(@shape.pivot_count - left, height)
    diagonal = @factor[start + left..start + left + count]
    prefetch(@factor, start + left - prefetch_distance)
    edit own = pivots[index]
    own[count..].fill(0.0)
    for at in reverse 0..count {
      var value = own[at]
      for row in at + 1..count { value -= diagonal[at][row] * own[row] }
      own[at] = value / diagonal[at][at]
    }

    values = pivots[index]
    subtract_transposed(edit pivots[..index], @factor, start + first * height, values)
  }
}

simd fn Panel.subtract_tail(self, edit pivots: [Lanes], border: [Lanes]) {
  for strip, values in border {
    subtract_transposed(edit pivots, @factor, @tail_start(strip), values)
  }
}

// In these two, `part` has the pivots' values from strip `at` on.
simd fn Panel.subtract_tail_part(self, edit part: [Lanes], at: Int, border: [Lanes]) {
  subtract_parts(
    edit part,
    @factor,
    border.size,
    strip => @tail_start(strip) + at * height,
    strip => border[strip],
  )
}

simd fn Panel.subtract_head_part(self, edit part: [Lanes], at: Int, first: Int, solved: [Lanes]) {
  last = solved.size - 1
  subtract_parts(
    edit part,
    @factor,
    solved.size,
    turn => @head_start(first + last - turn) + at * height,
    turn => solved[last - turn],
  )
}
