// One front's steps of solving with the factor. They take as long as the memory needs to deliver
// its panel, so they read that in order, and ask for it ahead of time.
import ./front { Shape }
import ./strips { Lanes, Span, height, triangle }

// A panel with fewer columns of strips than this is too little work to share between threads.
const least_shared_size = 1 << 15

// Threads share this many of a head's strips at a time, and one of them solves their triangle.
const block_size = 16

// A thread takes about this many columns of strips at a time.
const share_size = 1 << 13

// A panel, in the list that has the whole factor.
pub data Panel { factor: [Lanes], start: Size, shape: Shape }

inline fn Panel.head_start(self, strip: Int) -> Int { @start + triangle.start(strip) }

inline fn Panel.tail_start(self, strip: Int) -> Int {
  @start + @shape.head_size() + @shape.tail_layout().start(strip)
}

inline fn Panel.is_shared(self) -> Bool { @shape.panel_size() >= least_shared_size }

// A page of memory holds 64 columns, and a core fetches four pages side by side faster than one
// after another. So this asks for the columns of each four pages in turns.
inline fn prefetch(factor: [Lanes], at: Int) {
  factor.prefetch((at & ~255) | ((at & 3) << 6) | ((at >> 2) & 63))
}

const prefetch_distance = 256

// Each of `n` loads has a sum for each row of a strip.
pub type Sums<n> = [Lanes; n]

// Adds some columns of a strip, which start at `start`, times their unknowns' values.
inline fn add_products<n>(edit sums: Sums<n>, factor: [Lanes], start: Int, values: [[F64; n]]) {
  columns = factor[start..start + values.size]
  for k in 0..values.size {
    prefetch(factor, start + k + prefetch_distance)
    for load in 0..n {
      value = values[k][load]
      for row in 0..height { sums[load][row] += columns[k][row] * value }
    }
  }
}

// Takes this panel's step of solving L y = b, for `n` loads. It solves for the pivots' values, and
// puts what's to be subtracted from the border's in `effects`, which has an item for each strip.
pub fn Panel.solve_forward<n>(self, edit pivots: [[F64; n]], edit effects: [Sums<n>]) {
  require pivots.size == @shape.pivot_count, effects.size == @shape.tail_strips()

  if not @is_shared() {
    @forward_triangle(edit pivots, Span { start: 0, end: @shape.head_strips() }, [])
    return @tail_times(edit effects, 0, pivots)
  }

  for start in 0..@shape.head_strips() by block_size {
    var sums = List.filled(min(block_size, @shape.head_strips() - start), [[0.0; height]; n])
    solved = pivots[..start * height]
    if start > 0 {
      sums.parallel_chunks(4, (at, edit part) => @head_times(edit part, start + at, solved))
    }

    @forward_triangle(edit pivots, Span { start, end: start + sums.size }, sums)
  }

  effects.parallel_chunks(share_size.ceil_div(pivots.size), (start, edit chunk) => {
    @tail_times(edit chunk, start, pivots)
  })
}

// Solves for some strips' pivots. `earlier` has their products with the values before them, if any.
simd fn Panel.forward_triangle<n>(self, edit pivots: [[F64; n]], strips: Span, earlier: [Sums<n>]) {
  left = strips.start * height
  for strip in strips.start..strips.end {
    (start, first) = (@head_start(strip), strip * height)
    var sums = if left > 0 { earlier[strip - strips.start] } else { [[0.0; height]; n] }
    add_products(edit sums, @factor, start + left, pivots[left..first])
    edit own = pivots[first..min(first + height, pivots.size)]
    diagonal = @factor[start + first..start + first + own.size]
    for k in 0..own.size { prefetch(@factor, start + first + k + prefetch_distance) }
    for load in 0..n {
      for row in 0..own.size {
        var value = own[row][load] - sums[load][row]
        for column in 0..row { value -= diagonal[column][row] * own[column][load] }
        own[row][load] = value / diagonal[row][row]
      }
    }
  }
}

simd fn Panel.head_times<n>(self, edit products: [Sums<n>], first: Int, values: [[F64; n]]) {
  for index, edit product in products {
    var sums = [[0.0; height]; n]
    add_products(edit sums, @factor, @head_start(first + index), values)
    product = sums
  }
}

simd fn Panel.tail_times<n>(self, edit products: [Sums<n>], first: Int, values: [[F64; n]]) {
  for index in reverse 0..products.size {
    var sums = [[0.0; height]; n]
    add_products(edit sums, @factor, @tail_start(first + index), values)
    products[index] = sums
  }
}

// Subtracts the transpose of some columns of a strip, times its rows' values, from `out`. Each item
// of that is for eight columns, so up to seven past the strip's end are read, to no effect.
inline fn subtract_transposed(edit out: [Lanes], factor: [Lanes], start: Int, values: Lanes) {
  columns = factor[start..start + out.size * height]
  for block in reverse 0..out.size {
    var tile = [[0.0; height]; height], turned = [[0.0; height]; height], sums = [0.0; height]
    for column in 0..height {
      prefetch(factor, start + block * height + column - prefetch_distance)
      tile[column] = columns[block * height + column]
    }

    for row in 0..height {
      for column in 0..height { turned[row][column] = tile[column][row] }
    }

    for row in 0..height {
      for column in 0..height { sums[column] += turned[row][column] * values[row] }
    }

    for column in 0..height { out[block][column] -= sums[column] }
  }
}

// Takes this panel's step of solving Lᵀ x = y, once the border's values are known. Both lists have
// an item for each strip, and the border's is padded with zeros.
pub fn Panel.solve_backward(self, edit pivots: [Lanes], border: [Lanes]) {
  require pivots.size == @shape.head_strips(), border.size == @shape.tail_strips()

  if not @is_shared() {
    @subtract_tail(edit pivots, 0, border)
    return @backward_triangle(edit pivots, 0)
  }

  pivots.parallel_chunks(
    pivots.size.ceil_div(4),
    (at, edit part) => @subtract_tail(edit part, at, border),
  )
  for block in reverse 0..pivots.size.ceil_div(block_size) {
    (start, end) = (block * block_size, min((block + 1) * block_size, pivots.size))
    @backward_triangle(edit pivots[start..end], start)
    if start > 0 { @subtract_block(edit pivots[..start], pivots[start..end]) }
  }
}

fn Panel.subtract_block(self, edit left: [Lanes], solved: [Lanes]) {
  first = left.size
  left.parallel_chunks(
    left.size.ceil_div(4),
    (at, edit part) => @subtract_head(edit part, at, first, solved),
  )
}

// Solves for the pivots of the strips from `first` on, last first.
simd fn Panel.backward_triangle(self, edit pivots: [Lanes], first: Int) {
  for index in reverse 0..pivots.size {
    (start, left) = (@head_start(first + index), (first + index) * height)
    count = min(@shape.pivot_count - left, height)
    diagonal = @factor[start + left..start + left + count]
    for k in 0..count { prefetch(@factor, start + left + k - prefetch_distance) }
    edit own = pivots[index]
    own[count..].fill(0.0)
    for at in reverse 0..count {
      var value = own[at]
      for row in at + 1..count { value -= diagonal[at][row] * own[row] }
      own[at] = value / diagonal[at][at]
    }

    values = pivots[index]
    subtract_transposed(edit pivots[..index], @factor, start + first * height, values)
  }
}

// `out` has the pivots' values from strip `at` on.
simd fn Panel.subtract_head(self, edit out: [Lanes], at: Int, first: Int, solved: [Lanes]) {
  for index, values in reverse solved {
    subtract_transposed(edit out, @factor, @head_start(first + index) + at * height, values)
  }
}

simd fn Panel.subtract_tail(self, edit out: [Lanes], at: Int, border: [Lanes]) {
  for strip, values in border {
    subtract_transposed(edit out, @factor, @tail_start(strip) + at * height, values)
  }
}
