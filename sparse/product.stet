// Multiplies a symmetric matrix by a vector, reading only its lower triangle. Each block is used
// for its own rows and for its mirror image's. The columns are taken from left to right, so each
// row's sum is in the order of its columns, as it would be if both triangles were stored.
import ./pattern { Pattern, max_width }

// A matrix with fewer values than this is too little work to share between threads.
const least_shared_values = 1 << 15

// Blocks that cross between bands are read twice, so there are few bands.
const values_per_band = 1 << 21
const band_multiple = 8
const max_band_count = 64

// Some groups whose rows one thread multiplies.
pub type Band { pub readonly from: Size, pub readonly to: Size, crossings: List<Crossing> }
  where from <= to

// The blocks from `from` up to `to` of an earlier group's column lie in the band's rows.
data Crossing { group: u32, from: u32, to: u32 }

pub fn bands_of(pattern: Pattern) -> List<Band> {
  count = if pattern.value_count() < least_shared_values {
    1
  } else {
    min(pattern.value_count().ceil_div(values_per_band).round_up(band_multiple), max_band_count)
  }

  bounds = pattern.even_runs(count)
  var bands =
    List.filled_by(count, at => Band { from: bounds[at], to: bounds[at + 1], crossings: [] })
  for own in 0..count - 1 {
    for group in bounds[own]..bounds[own + 1] {
      later = pattern.later(group)
      var to = later.size
      while later[to - 1] >= bounds[own + 1] {
        band = bounds.partition_point(bound => bound <= later[to - 1]) - 1
        from = later[..to].partition_point(other => other < bounds[band])
        bands[band].crossings.push(Crossing { group: u32(group), from: u32(from), to: u32(to) })
        to = from
      }
    }
  }

  bands
}

// The matrix is asked for this many values ahead.
const prefetch_distance = 512

// A group's sums, in one vector.
type Quad = [F64; 4]

// Returns the band's rows of the product. Each value goes through `entry` first.
pub simd fn Band.times(
  self,
  pattern: Pattern,
  values: [F64],
  vector: [F64],
  entry: fn(F64) -> F64,
) -> List<F64> {
  firsts = pattern.firsts[..]
  var sums = List.filled(@to - @from, [0.0; 4])
  for Crossing { group, from, to } in @crossings {
    along = vector[firsts[group]..firsts[Int(group) + 1]]
    var at = pattern.block_start(group, from)
    for other in pattern.later(group)[from..to] {
      size = pattern.width(other) * along.size
      if size == full_size and at + size < values.size {
        add_full_block(edit sums[other - @from], full_block(values, at, entry), padded(along))
      } else {
        add_block(edit sums[other - @from], values[at..at + size], along, entry)
      }

      at += size
    }
  }

  for group in @from..@to {
    later = pattern.later(group)
    (start, end) = (pattern.value_starts[group], pattern.value_starts[group + 1])
    column = Column { firsts, later, values: values[start..] }
    if end - start == later.size * full_size and end < values.size {
      column.add_full(edit sums[group - @from..], vector, entry)
    } else if end - start == later.size {
      column.add_single(edit sums[group - @from..], vector, entry)
    } else {
      column.add(edit sums[group - @from..], vector, entry)
    }
  }

  var product = List.filled(firsts[@to] - firsts[@from], 0.0)
  for index, quad in sums {
    edit rows = product[firsts[@from + index] - firsts[@from]..]
    for k in 0..max_width {
      if k < pattern.width(@from + index) { rows[k] = quad[k] }
    }
  }

  product
}

inline fn add_block(edit sums: Quad, block: [F64], along: [F64], entry: fn(F64) -> F64) {
  for row, entries in block.chunks(along.size) {
    for k, value in entries { sums[row] += entry(value) * along[k] }
  }
}

// A block between two of the widest groups is read a row to a vector. Each has one lane to spare,
// which is filled with the next value and then ignored.
const full_size = max_width * max_width

inline fn full_block(values: [F64], at: Int, entry: fn(F64) -> F64) -> [Quad; max_width] {
  block = values[at..at + full_size + 1]
  var rows = [[0.0; 4]; max_width]
  for row in 0..max_width {
    for k in 0..4 { rows[row][k] = entry(block[row * max_width + k]) }
  }

  rows
}

inline fn padded(values: [F64]) -> Quad {
  require values.size >= max_width

  [values[0], values[1], values[2], 0.0]
}

inline fn add_full_block(edit sums: Quad, rows: [Quad; max_width], along: Quad) {
  claim every row in 0..max_width {
    identical(
      sums[row],
      (old sums)[row] + rows[row][0] * along[0] + rows[row][1] * along[1] + rows[row][2] * along[2],
    )
  }

  var products = [[0.0; 4]; 4], turned = [[0.0; 4]; max_width], total = sums
  for row in 0..max_width {
    for k in 0..4 { products[row][k] = rows[row][k] * along[k] }
  }

  for k in 0..max_width {
    for row in 0..4 { turned[k][row] = products[row][k] }
  }

  for k in 0..max_width {
    for row in 0..4 { total[row] += turned[k][row] }
  }

  sums = total
}

// A group's column, whose values are the first of `values`.
type Column { firsts: [Size], later: [u32], values: [F64] } where later.size > 0

// Adds the column and its mirror image to `sums`, which has the band's groups from this one on.
inline fn Column.add(self, edit sums: [Quad], vector: [F64], entry: fn(F64) -> F64) {
  group = Int(@later[0])
  along = vector[@firsts[group]..@firsts[group + 1]]
  var at = 0
  for other in @later {
    for row, across in vector[@firsts[other]..@firsts[Int(other) + 1]] {
      for k in 0..max_width {
        if k >= along.size { break }
        value = entry(@values[at + k])
        sums[0][k] += value * across
        if 0 < other - group < sums.size { sums[other - group][row] += value * along[k] }
      }

      at += along.size
    }
  }
}

// The same for a column whose blocks each have one value.
inline fn Column.add_single(self, edit sums: [Quad], vector: [F64], entry: fn(F64) -> F64) {
  group = Int(@later[0])
  along = vector[@firsts[group]]
  var own = sums[0][0]
  for at, other in @later {
    value = entry(@values[at])
    own += value * vector[@firsts[other]]
    if 0 <= other - group < sums.size { sums[other - group][0] += value * along }
  }

  sums[0][0] = own
}

// The same for a column whose blocks are all full.
inline fn Column.add_full(self, edit sums: [Quad], vector: [F64], entry: fn(F64) -> F64) {
  group = Int(@later[0])
  along = padded(vector[@firsts[group]..])
  var own = sums[0], at: Size = 0
  for other in @later {
    @values.prefetch(at + prefetch_distance)
    rows = full_block(@values, at, entry)
    across = vector[@firsts[other]..][..max_width]
    for row in 0..max_width {
      for k in 0..4 { own[k] += rows[row][k] * across[row] }
    }

    if 0 <= other - group < sums.size { add_full_block(edit sums[other - group], rows, along) }
    at += full_size
  }

  // This replaces what the diagonal block left there.
  sums[0] = own
}
