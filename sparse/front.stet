// A front is the dense matrix at one node of the elimination tree. Its first rows are its pivots,
// which it eliminates, and the rest are its border, which its ancestors eliminate. The lower
// triangle is stored in three parts:
//
//     pivots | head
//     border | tail  update
import ./strips { FailedPivot, Strip, height }

// A band of this many strips stays in the cache while other strips are read past it.
const band_size = 8

// Products are taken over this many columns at a time, so that their operands fit the fastest
// cache.
const slab_width = 192

// A part with fewer strips than this is too little work to share between threads.
const least_shared_strips = 32

pub type Front { panel: Panel, update: Update }

// A front's columns of the factor.
pub type Panel { pivot_count: Size, head: List<Strip>, tail: List<Strip> }

// What a front leaves for its parent. It can't be copied, so absorbing it frees it.
pub unique type Update { size: Size, strips: List<Strip> }

// Calls `work` on each band of a part, with the index of its first strip. A band's strips are only
// written by its own call, so it doesn't matter which thread makes that, or when.
inline fn each_band(edit part: [Strip], work: pure fn(Int, edit [Strip])) {
  if part.size >= least_shared_strips {
    part.parallel_chunks(band_size, (start, edit band) => work(start, edit band))
  } else {
    for start in 0..part.size by band_size {
      work(start, edit part[start..min(start + band_size, part.size)])
    }
  }
}

fn zeros(row_count: Int, width_of: pure fn(Int) -> Int) -> List<Strip> {
  var part = List.filled(row_count.ceil_div(height), Strip())
  each_band(edit part, (start, edit band) => {
    for index, edit strip in band { strip = strips.zeros(width_of(start + index)) }
  })

  part
}

// Returns a front of zeros.
pub fn Front.new(pivot_count: Size, border_size: Size) -> Front {
  head = zeros(pivot_count, index => min((index + 1) * height, pivot_count))
  tail = zeros(border_size, _ => pivot_count)
  update = zeros(border_size, index => (index + 1) * height)
  Front {
    panel: Panel { pivot_count, head, tail },
    update: Update { size: border_size, strips: update },
  }
}

// Adds a value to an entry in a pivot's column.
pub fn Front.add(edit self, row: Int, column: Int, value: F64) {
  require 0 <= column <= row, column < @panel.pivot_count

  if row < @panel.pivot_count {
    @panel.head[row / height][column][row % height] += value
  } else {
    border_row = row - @panel.pivot_count
    @panel.tail[border_row / height][column][border_row % height] += value
  }
}

// Adds a child's update. `rows` has this front's row for each of the update's, in rising order.
pub fn Front.absorb(edit self, take update: Update, rows: [Int]) {
  require rows.size == update.size

  pivot_count = @panel.pivot_count
  split = rows.partition_point(row => row < pivot_count)
  places = rows.map(row => if row < pivot_count { row } else { row - pivot_count })
  pivots = Span { start: 0, end: split }
  border = Span { start: split, end: rows.size }
  scatter(edit @panel.head, update, places, pivots, pivots)
  scatter(edit @panel.tail, update, places, border, pivots)
  scatter(edit @update.strips, update, places, border, border)
}

data Span { start: Int, end: Int }

// Adds a block of an update to one part of a front, where `places` has each row's and column's
// number.
fn scatter(edit part: [Strip], update: Update, places: [Int], rows: Span, columns: Span) {
  if rows.start == rows.end { return }
  row_places = places[rows.start..rows.end]
  first = places[rows.start] / height
  each_band(edit part[first..places[rows.end - 1] / height + 1], (start, edit band) => {
    top = (first + start) * height
    from = rows.start + row_places.partition_point(place => place < top)
    to = rows.start + row_places.partition_point(place => place < top + band.size * height)
    for row in from..to {
      end = min(columns.end, row + 1)
      add_row(
        edit band[(places[row] - top) / height],
        places[row] % height,
        update.strips[row / height][columns.start..end],
        row % height,
        places[columns.start..end],
      )
    }
  })
}

fn add_row(edit to: [strips.Lanes], to_lane: Int, from: [strips.Lanes], lane: Int, places: [Int]) {
  require 0 <= to_lane < height, 0 <= lane < height, from.size == places.size

  for column, place in places { to[place][to_lane] += from[column][lane] }
}

// Eliminates the pivots. Each has to be above its floor, and the first that isn't is reported.
pub fn Front.eliminate(take self, floors: [F64]) -> (Panel, Update) fails FailedPivot {
  require floors.size == @panel.pivot_count

  var panel = take @panel, update = take @update
  factor_head(edit panel.head, floors)
  finish_below(edit panel.tail, panel.head)
  subtract_tail(edit update.strips, panel.tail, panel.pivot_count)
  (panel, update)
}

fn factor_head(edit head: [Strip], floors: [F64]) fails FailedPivot {
  for start in 0..head.size by band_size {
    end = min(start + band_size, head.size)
    for index in start..end {
      finish_below(edit head[index..index + 1], head[start..index])
      strips.finish_diagonal(edit head[index], floors)
    }

    finish_below(edit head[end..], head[start..end])
  }
}

// Finishes the columns of `below` that are under the pivots of `finished`.
fn finish_below(edit below: [Strip], finished: [Strip]) {
  each_band(edit below, (_, edit band) => {
    for above in finished {
      for edit strip in band { strips.finish_below(edit strip, above) }
    }
  })
}

// Subtracts the product of the finished tail and its transpose.
fn subtract_tail(edit update: [Strip], tail: [Strip], pivot_count: Size) {
  each_band(edit update, (start, edit band) => {
    for slab in 0..pivot_count.ceil_div(slab_width) {
      for block in 0..start + band.size {
        right = tail[block].chunk_up_to(slab, slab_width)
        for index in max(block - start, 0)..band.size {
          left = tail[start + index].chunk_up_to(slab, slab_width)
          strips.subtract_block(edit band[index].chunk(block, height), left, right)
        }
      }
    }
  })
}

// One of the pivots that were eliminated, to within rounding.
pub fn Panel.pivot(self, column: Int) -> F64 {
  root = @head[column / height][column][column % height]
  root * root
}

// Takes this panel's step of solving L y = b. It solves for the pivots' values, and subtracts their
// effect from the border's.
pub fn Panel.solve_forward(self, edit pivots: [F64], edit border: [F64]) {
  require pivots.size == @pivot_count

  for index, strip in @head {
    first = index * height
    strips.subtract_times(edit pivots[first..strip.size], strip[..first], pivots[..first])
    for at in first..strip.size {
      pivots[at] /= strip[at][at - first]
      for row in at + 1..strip.size { pivots[row] -= strip[at][row - first] * pivots[at] }
    }
  }

  for index, strip in @tail {
    strips.subtract_times(edit border.chunk_up_to(index, height), strip, pivots)
  }
}

// Takes this panel's step of solving Lᵀ x = y, once the border's values are known.
pub fn Panel.solve_backward(self, edit pivots: [F64], border: [F64]) {
  require pivots.size == @pivot_count

  for index, strip in @tail {
    strips.subtract_transpose_times(edit pivots, strip, border.chunk_up_to(index, height))
  }

  for index, strip in reverse @head {
    first = index * height
    for at in reverse first..strip.size {
      for row in at + 1..strip.size { pivots[at] -= strip[at][row - first] * pivots[row] }
      pivots[at] /= strip[at][at - first]
    }

    strips.subtract_transpose_times(edit pivots[..first], strip[..first], pivots[first..strip.size])
  }
}
