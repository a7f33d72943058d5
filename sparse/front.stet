// A front is the dense matrix at one node of the elimination tree. Its first rows are its pivots,
// which it eliminates, and the rest are its border, which its ancestors eliminate. The lower
// triangle is stored in three parts:
//
//     pivots | head
//     border | tail  update
//
// The head and the tail are its panel, which is its share of the factor. A panel has the head's
// strips, and then the tail's from the last to the first. So solving reads the factor from end to
// end and then straight back.
import parallel
import ./strips { FailedPivot, Lanes, Layout, Slab, Span, has_passed, height, triangle_layout }

// A band of this many strips stays in the cache while other strips are read past it.
const band_size = 8

// Products are taken over this many columns at a time, so that an operand fits the fastest cache.
const slab_width = 192

// A part that takes fewer operations than this is too little work to share between threads.
const least_shared_part_work = 2e6

pub data Shape { pivot_count: Size, border_size: Size }

pub inline fn Shape.head_strips(self) -> Int { @pivot_count.ceil_div(height) }

pub inline fn Shape.tail_strips(self) -> Int { @border_size.ceil_div(height) }

// The last strip of the head stops at the last pivot.
pub inline fn Shape.head_size(self) -> Int {
  triangle_layout.start(@head_strips() - 1) + @pivot_count
}

pub inline fn Shape.panel_size(self) -> Int { @head_size() + @tail_strips() * @pivot_count }

// The layout of the tail's strips, counted from the end of the head.
pub inline fn Shape.tail_layout(self) -> Layout {
  Layout { origin: (@tail_strips() - 1) * @pivot_count, step: -@pivot_count }
}

// Where a panel has the column that holds an entry, and the entry's lane.
pub inline fn Shape.locate(self, row: Int, column: Int) -> (Int, Int) {
  if row < @pivot_count {
    return (triangle_layout.start(row / height) + column, row % height)
  }

  below = row - @pivot_count
  (@head_size() + @tail_layout().start(below / height) + column, below % height)
}

// Where a panel has the column that holds a pivot's root.
pub spec fn root_at(column: Int) -> Int {
  height / 2 * (column / height) * (column / height + 1) + column
}

// Whether each of a panel's first `count` pivots passed the test with its own floor.
pub spec fn have_passed(panel: [Lanes], floors: [F64], count: Int) -> Bool {
  every column in 0..count {
    column < floors.size
      and 0 <= root_at(column) < panel.size
      and has_passed(panel[root_at(column)][column % height], floors[column])
  }
}

// The roots of earlier strips' pivots lie before a strip.
proof fn roots_lie_before(strip: Int, column: Int) {
  require 0 <= column < strip * height
  claim 0 <= root_at(column) < height / 2 * strip * (strip + 1)
}

// What a front leaves for its parent. It can't be copied, so absorbing it frees it. Each band is a
// piece of a triangle, and is empty until it's first needed.
pub unique type Update { size: Size, bands: List<List<Lanes>> }

pub fn Update.new(size: Size) -> Update {
  Update { size, bands: List.filled(size.ceil_div(band_size * height), List<Lanes>()) }
}

// A child's update, with the place of each of its rows among its parent's pivots, and then from
// `split` on among its parent's border.
pub type Child { update: Update, places: List<u32>, split: Int }

// `rows` has the parent's row for each of the update's, in rising order.
pub fn Child.new(take update: Update, take rows: List<u32>, parent: Shape) -> Child {
  require rows.size == update.size

  split = rows.partition_point(row => row < parent.pivot_count)
  for edit row in rows[split..] { row -= u32(parent.pivot_count) }
  Child { update, places: rows, split }
}

inline fn Child.pivots(self) -> Span { Span { start: 0, end: @split } }

inline fn Child.border(self) -> Span { Span { start: @split, end: @places.size } }

type Part = head | tail | update

// Adds the children's updates to a band of one part of their parent, in the order of the list.
inline fn add_children(
  edit lanes: [Lanes],
  layout: Layout,
  band: Span,
  part: Part,
  children: [Child],
) {
  for child in children {
    (rows, columns) = match part {
      :head => (child.pivots(), child.pivots())
      :tail => (child.border(), child.pivots())
      :update => (child.border(), child.border())
    }

    child.add_to(edit lanes, layout, band, rows, columns)
  }
}

// Adds a block of the update to some strips of one part of its parent. Adding 0 to the other rows
// changes no bit, since a sum that starts at 0 is never -0.
simd fn Child.add_to(
  self,
  edit lanes: [Lanes],
  layout: Layout,
  band: Span,
  rows: Span,
  columns: Span,
) {
  if columns.start == columns.end { return }
  places = @places[..rows.end]
  var row = rows.start + places[rows.start..].partition_point(place => place < band.start * height)
  while row < rows.end and places[row] < band.end * height {
    // These rows are in one strip of the child, and in one of its parent.
    (from, to) = (row / height, places[row] / height)
    var chosen: u64 = 0
    while row < min(rows.end, (from + 1) * height) and places[row] / height == to {
      chosen |= u64(row % height + 1) << (8 * (places[row] % height))
      row += 1
    }

    var sources = [0; height]
    for lane in 0..height { sources[lane] = Int((chosen >> (8 * lane)) & 0xff) - 1 }
    start = triangle_layout.start(from) - triangle_layout.start(from / band_size * band_size)
    end = min(columns.end, row)
    strips.add_columns(
      edit lanes[layout.start(to)..],
      @update.bands[from / band_size][start + columns.start..start + end],
      @places[columns.start..end],
      sources,
    )
  }
}

// Each of these three calls `work` on the bands of one part, with each one's layout and strips. A
// band is only written by its own call, so it doesn't matter which thread makes that, or when.
inline fn each_head_band(
  edit rest: [Lanes],  // from strip `first` on
  shape: Shape,
  first: Int,
  work: pure fn(edit [Lanes], Layout, Span),
) {
  (count, layout) = (shape.head_strips(), triangle_layout.moved(-triangle_layout.start(first)))
  if count - first <= band_size {
    return work(edit rest, layout, Span { start: first, end: count })
  }

  bounds = List.filled_by((count - first).ceil_div(band_size) + 1, band => {
    min(layout.start(first + band * band_size), rest.size)
  })

  parallel.parts(edit rest, bounds, (band, edit lanes) => {
    start = first + band * band_size
    work(edit lanes, layout.moved(-bounds[band]), Span {
      start,
      end: min(start + band_size, count),
    })
  })
}

inline fn each_tail_band(
  edit tail: [Lanes],
  shape: Shape,
  work: pure fn(edit [Lanes], Layout, Span),
) {
  size = band_size * shape.pivot_count
  if F64(tail.size * height) * F64(shape.pivot_count) >= least_shared_part_work {
    tail.parallel_chunks(size, (start, edit lanes) => {
      work(edit lanes, shape.tail_layout().moved(-start), shape.tail_band(start))
    })
  } else {
    for start in 0..tail.size by size {
      work(edit tail, shape.tail_layout(), shape.tail_band(start))
    }
  }
}

inline fn Shape.tail_band(self, start: Int) -> Span {
  end = @tail_strips() - start / @pivot_count
  Span { start: max(end - band_size, 0), end }
}

inline fn Update.each_band(edit self, shape: Shape, work: pure fn(edit [Lanes], Layout, Span)) {
  if F64(@size) * F64(@size) * F64(shape.pivot_count + 16) >= least_shared_part_work {
    @bands.parallel_each((band, edit lanes) => {
      (layout, span) = open_band(edit lanes, band, shape)
      work(edit lanes, layout, span)
    })
  } else {
    for band, edit lanes in @bands {
      (layout, span) = open_band(edit lanes, band, shape)
      work(edit lanes, layout, span)
    }
  }
}

// Fills one of an update's bands with zeros if it's empty, and returns its layout and strips.
fn open_band(edit lanes: List<Lanes>, band: Int, shape: Shape) -> (Layout, Span) {
  span = Span { start: band * band_size, end: min((band + 1) * band_size, shape.tail_strips()) }
  layout = triangle_layout.moved(-triangle_layout.start(span.start))
  if lanes.is_empty() { lanes = List.filled(layout.start(span.end), [0.0; height]) }
  (layout, span)
}

// Adds some children's updates to a front, in the order in which they're listed.
pub fn absorb(edit panel: [Lanes], edit update: Update, shape: Shape, take children: List<Child>) {
  absorb_in_head(edit panel[..shape.head_size()], shape, children)
  each_tail_band(edit panel[shape.head_size()..], shape, (edit lanes, layout, band) => {
    add_children(edit lanes, layout, band, :tail, children)
  })

  update.each_band(shape, (edit lanes, layout, band) => {
    add_children(edit lanes, layout, band, :update, children)
  })
}

fn absorb_in_head(edit head: [Lanes], shape: Shape, children: [Child]) {
  each_head_band(edit head, shape, 0, (edit lanes, layout, band) => {
    add_children(edit lanes, layout, band, :head, children)
  })
}

// Absorbs a front's last children and eliminates its pivots, which are done together so that each
// band is only fetched once. Each pivot has to be above its floor, and the first that isn't is
// reported.
pub fn eliminate(
  edit panel: [Lanes],
  edit update: Update,
  shape: Shape,
  take children: List<Child>,
  floors: [F64],
) fails FailedPivot {
  require panel.size == shape.panel_size(), floors.size == shape.pivot_count
  claim if succeeds { have_passed(panel, floors, floors.size) }
  claim if fails failed { failed.is_fair(floors) }

  split = shape.head_size()
  absorb_in_head(edit panel[..split], shape, children)
  factor_head(edit panel[..split], shape, floors)
  finish_tail(edit panel[split..], panel[..split], shape, children)
  update.each_band(shape, (edit lanes, layout, band) => {
    add_children(edit lanes, layout, band, :update, children)

    columns = Span { start: 0, end: band.end * height }
    for start in 0..shape.pivot_count by slab_width {
      width = min(slab_width, shape.pivot_count - start)
      slab = Slab { lanes: panel[split..], layout: shape.tail_layout().moved(start), width }
      strips.subtract_slab(edit lanes, layout, band, columns, slab, slab)
    }
  })
}

// Each slab is finished, and its product subtracted from the columns to its right.
fn factor_head(edit head: [Lanes], shape: Shape, floors: [F64]) fails FailedPivot {
  proved require head.size == shape.head_size()
  claim if succeeds { have_passed(head, floors, shape.pivot_count) }
  claim if fails failed { failed.is_fair(floors) }

  var copied = List<Lanes>()
  for start in 0..shape.pivot_count by slab_width {
    // A slab only writes to its own strips and later ones, so the earlier pivots stay as they were.
    invariant have_passed(head, floors, start)

    end = min(start + slab_width, shape.pivot_count)
    factor_diagonal(edit head, Span { start, end }, floors)
    if end == shape.pivot_count { break }

    below = Span { start: end / height, end: shape.head_strips() }
    split = triangle_layout.start(below.start)
    prove every column in 0..end { root_at(column) < split }

    finish_head(edit head[split..], head[..split], shape, Span { start, end })
    copied.grow_to((below.end - below.start) * slab_width, [0.0; height])
    slab = copy_slab(edit copied, head, triangle_layout.moved(start), below)
    each_head_band(edit head[split..], shape, below.start, (edit lanes, layout, band) => {
      columns = Span { start: end, end: min(band.end * height, shape.pivot_count) }
      copy_of_slab = Slab { lanes: copied, layout: slab, width: slab_width }
      strips.subtract_slab(edit lanes, layout, band, columns, copy_of_slab, copy_of_slab)
    })
  }
}

// Finishes the triangle that a slab has on the diagonal.
fn factor_diagonal(edit head: [Lanes], slab: Span, floors: [F64]) fails FailedPivot {
  proved require 0 <= slab.start < slab.end and slab.start % height == 0
  proved require root_at(slab.end - 1) < head.size
  proved require have_passed(head, floors, slab.start)
  claim if succeeds { have_passed(head, floors, slab.end) }
  claim if fails failed { failed.is_fair(floors) }

  for first in slab.start..slab.end by height {
    invariant have_passed(head, floors, min(first, slab.end))

    strip = first / height
    prove every column in 0..first { root_at(column) < triangle_layout.start(strip) } by {
      roots_lie_before(strip, column)
    }

    (from, to) =
      (triangle_layout.start(strip) + slab.start, min(triangle_layout.start(strip + 1), head.size))
    strips.finish_diagonal(edit head[from..to], first, floors)
    below = Span { start: strip + 1, end: slab.end.ceil_div(height) }
    strips.finish_below(
      edit head[to..],
      triangle_layout.moved(slab.start - to),
      below,
      head[from..to],
    )
  }
}

fn finish_head(edit below: [Lanes], above: [Lanes], shape: Shape, slab: Span) {
  each_head_band(edit below, shape, slab.end / height, (edit lanes, layout, band) => {
    finish_band(edit lanes, layout, band, above, slab)
  })
}

fn finish_tail(edit tail: [Lanes], head: [Lanes], shape: Shape, children: [Child]) {
  each_tail_band(edit tail, shape, (edit lanes, layout, band) => {
    add_children(edit lanes, layout, band, :tail, children)

    var copied = List<Lanes>()
    for start in 0..shape.pivot_count by slab_width {
      end = min(start + slab_width, shape.pivot_count)
      finish_band(edit lanes, layout, band, head, Span { start, end })
      if end == shape.pivot_count { break }

      copied.grow_to(band_size * slab_width, [0.0; height])
      slab = copy_slab(edit copied, lanes, layout.moved(start), band)
      strips.subtract_slab(
        edit lanes,
        layout,
        band,
        Span { start: end, end: shape.pivot_count },
        Slab { lanes: copied, layout: slab, width: slab_width },
        Slab { lanes: head, layout: triangle_layout.moved(start), width: slab_width },
      )
    }
  })
}

// Finishes a slab's columns in a band that's below its pivots.
fn finish_band(edit lanes: [Lanes], layout: Layout, band: Span, head: [Lanes], slab: Span) {
  for first in slab.start..slab.end by height {
    top = triangle_layout.start(first / height)
    above = head[top + slab.start..top + min(first + height, slab.end)]
    strips.finish_below(edit lanes, layout.moved(slab.start), band, above)
  }
}

// Copies a slab of some strips, so that it can be read while they're written. Returns its layout.
fn copy_slab(edit copied: [Lanes], lanes: [Lanes], layout: Layout, span: Span) -> Layout {
  edit room = copied[..(span.end - span.start) * slab_width]
  room.parallel_chunks(band_size * slab_width, (at, edit band) => {
    for index in 0..band.size / slab_width {
      from = layout.start(span.start + at / slab_width + index)
      band.chunk(index, slab_width).copy_from(lanes[from..from + slab_width])
    }
  })

  Layout { origin: -span.start * slab_width, step: slab_width }
}

// One of the pivots that were eliminated, to within rounding.
pub fn pivot(panel: [Lanes], column: Int) -> F64 {
  root = panel[triangle_layout.start(column / height) + column][column % height]
  root * root
}
