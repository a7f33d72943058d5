// Multiplies a symmetric matrix by a vector, reading only its lower triangle. Each block is used
// for its own rows and for its mirror image's. The columns are taken from left to right, so each
// row's sum is in the order of its columns, as it would be if both triangles were stored.
import ./pattern { Pattern, max_width }

// A matrix with fewer values than this is too little work to share between threads.
const least_shared_values = 1 << 15

// Blocks that cross between bands are read twice, so there are few bands.
const values_per_band = 1 << 21
const band_multiple = 8
const max_band_count = 64

// Some groups whose rows one thread multiplies.
pub type Band { pub readonly from: Int, pub readonly to: Int, crossings: List<Crossing> }

// The blocks from `from` up to `to` of an earlier group's column lie in the band's rows.
data Crossing { group: u32, from: u32, to: u32 }

pub fn bands_of(pattern: Pattern) -> List<Band> {
  count = if pattern.value_count() < least_shared_values {
    1
  } else {
    min(pattern.value_count().ceil_div(values_per_band).round_up(band_multiple), max_band_count)
  }

  bounds = pattern.even_runs(count)
  var bands =
    List.filled_by(count, at => Band { from: bounds[at], to: bounds[at + 1], crossings: [] })
  for own in 0..count - 1 {
    for group in bounds[own]..bounds[own + 1] {
      later = pattern.later(group)
      var to = later.size
      while later[to - 1] >= bounds[own + 1] {
        band = bounds.partition_point(bound => bound <= later[to - 1]) - 1
        from = later[..to].partition_point(other => other < bounds[band])
        bands[band].crossings.push(Crossing { group: u32(group), from: u32(from), to: u32(to) })
        to = from
      }
    }
  }

  bands
}

// The matrix is asked for this many values ahead.
const prefetch_distance = 512

// Returns the band's rows of the product. Each value goes through `entry` first.
pub simd fn Band.times(
  self,
  pattern: Pattern,
  values: [F64],
  vector: [F64],
  entry: fn(F64) -> F64,
) -> List<F64> {
  firsts = pattern.firsts[..]
  top = firsts[@from]
  var product = List.filled(firsts[@to] - top, 0.0)
  for Crossing { group, from, to } in @crossings {
    along = vector[firsts[group]..firsts[Int(group) + 1]]
    var at = pattern.block_start(group, from)
    for other in pattern.later(group)[from..to] {
      edit sums = product[firsts[other] - top..firsts[Int(other) + 1] - top]
      if sums.size == max_width and along.size == max_width {
        add_block(
          edit sums[..max_width],
          values[at..at + max_width * max_width],
          along[..max_width],
          entry,
        )
      } else {
        add_block(edit sums, values[at..at + sums.size * along.size], along, entry)
      }

      at += sums.size * along.size
    }
  }

  for group in @from..@to {
    later = pattern.later(group)
    column = Column {
      firsts,
      later,
      inside: if later[later.size - 1] < @to {
        later.size
      } else {
        later.partition_point(other => other < @to)
      },
      values: values[pattern.value_starts[group]..pattern.value_starts[group + 1]],
    }

    edit rest = product[firsts[group] - top..]
    width = pattern.width(group)
    if width == max_width and column.values.size == later.size * max_width * max_width {
      column.add_squares<max_width>(edit rest, vector, entry)
    } else if column.values.size == later.size {
      column.add_squares<1>(edit rest, vector, entry)
    } else {
      column.add_rows(edit rest, width, vector, entry)
    }
  }

  product
}

inline fn add_block(edit sums: [F64], block: [F64], along: [F64], entry: fn(F64) -> F64) {
  for row in 0..sums.size {
    var sum = sums[row]
    for k in 0..along.size { sum += entry(block[row * along.size + k]) * along[k] }
    sums[row] = sum
  }
}

// A group's column. The first `inside` of its blocks are in the band's rows.
type Column { firsts: [Int], later: [u32], inside: Int, values: [F64] }

// Adds the column and its mirror image to `product`, which has the band's rows from the group's
// first.
inline fn Column.add_rows(
  self,
  edit product: [F64],
  width: Int,
  vector: [F64],
  entry: fn(F64) -> F64,
) {
  top = @firsts[@later[0]]
  var at = 0
  for index, other in @later {
    for row in @firsts[other]..@firsts[Int(other) + 1] {
      entries = @values[at..at + width]
      for k, value in entries { product[k] += entry(value) * vector[row] }
      if 0 < index < @inside {
        add_block(edit product[row - top..row - top + 1], entries, vector[top..top + width], entry)
      }

      at += width
    }
  }
}

// The same for a column whose blocks are all square.
inline fn Column.add_squares<width>(
  self,
  edit product: [F64],
  vector: [F64],
  entry: fn(F64) -> F64,
) {
  top = @firsts[@later[0]]
  var sums = [0.0; width], along = [0.0; width]
  for k in 0..width { (sums[k], along[k]) = (product[k], vector[top + k]) }
  for index, other in @later {
    first = @firsts[other]
    @values.prefetch(index * width * width + prefetch_distance)
    (block, across) = (@values.chunk(index, width * width), vector[first..first + width])
    for row in 0..width {
      for k in 0..width { sums[k] += entry(block[row * width + k]) * across[row] }
    }

    if index < @inside {
      add_block(edit product[first - top..first - top + width], block, along, entry)
    }
  }

  // This replaces what the diagonal block left there.
  for k in 0..width { product[k] = sums[k] }
}
