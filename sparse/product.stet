// Multiplies a symmetric matrix by a vector, reading only its lower triangle. Each block is used
// for its own rows and for its mirror image's. The columns are taken from left to right, so each
// row's sum is in the order of its columns, as it would be if both triangles were stored.
import ./pattern { Pattern, max_width }

// A matrix with fewer values than this is too little work to share between threads.
const least_shared_values = 1 << 15

// Blocks that cross between bands are read twice, so there are few bands.
const values_per_band = 1 << 21
const band_multiple = 8
const max_band_count = 64

// Some groups whose rows one thread multiplies.
pub type Band { pub readonly from: Int, pub readonly to: Int, crossings: List<Crossing> }

// The blocks from `from` up to `to` of an earlier group's column lie in the band's rows.
data Crossing { group: u32, from: u32, to: u32 }

pub fn bands_of(pattern: Pattern) -> List<Band> {
  count = if pattern.value_count() < least_shared_values {
    1
  } else {
    min(pattern.value_count().ceil_div(values_per_band).round_up(band_multiple), max_band_count)
  }

  bounds = pattern.even_runs(count)
  var bands =
    List.filled_by(count, at => Band { from: bounds[at], to: bounds[at + 1], crossings: [] })
  for own in 0..count - 1 {
    for group in bounds[own]..bounds[own + 1] {
      later = pattern.later(group)
      var to = later.size
      while later[to - 1] >= bounds[own + 1] {
        band = bounds.partition_point(bound => bound <= later[to - 1]) - 1
        from = later[..to].partition_point(other => other < bounds[band])
        bands[band].crossings.push(Crossing { group: u32(group), from: u32(from), to: u32(to) })
        to = from
      }
    }
  }

  bands
}

// Returns the band's rows of the product. Each value goes through `entry` first.
pub inline fn Band.times(
  self,
  pattern: Pattern,
  values: [F64],
  vector: [F64],
  entry: fn(F64) -> F64,
) -> List<F64> {
  firsts = pattern.firsts[..]
  top = firsts[@from]
  var product = List.filled(firsts[@to] - top, 0.0)
  for Crossing { group, from, to } in @crossings {
    along = vector[firsts[group]..firsts[Int(group) + 1]]
    var at = pattern.block_start(group, from)
    for other in pattern.later(group)[from..to] {
      edit sums = product[firsts[other] - top..firsts[Int(other) + 1] - top]
      add_block(edit sums, values[at..at + sums.size * along.size], along, entry)
      at += sums.size * along.size
    }
  }

  for group in @from..@to {
    first = firsts[group]
    column = values[pattern.value_starts[group]..pattern.value_starts[group + 1]]
    later = pattern.later(group)
    match pattern.width(group) {
      1 => add_column<1>(edit product[first - top..], firsts, later, column, vector, entry)
      2 => add_column<2>(edit product[first - top..], firsts, later, column, vector, entry)
      else =>
        add_column<max_width>(edit product[first - top..], firsts, later, column, vector, entry)
    }
  }

  product
}

inline fn add_block(edit sums: [F64], block: [F64], along: [F64], entry: fn(F64) -> F64) {
  for row, edit sum in sums {
    for column, factor in along { sum += entry(block[row * along.size + column]) * factor }
  }
}

// Adds a group's column and its mirror image to `product`, which has the band's rows from the
// group's first.
inline fn add_column<width>(
  edit product: [F64],
  firsts: [Int],
  later: [u32],
  column: [F64],
  vector: [F64],
  entry: fn(F64) -> F64,
) {
  top = firsts[later[0]]
  var sums = [0.0; width], along = [0.0; width], at = 0
  for k in 0..width { (sums[k], along[k]) = (product[k], vector[top + k]) }
  for other in later {
    (first, end) = (firsts[other], firsts[Int(other) + 1])
    column.prefetch(at + 256)
    if end - first == width and end - top <= product.size {
      block = column[at..at + width * width]
      across = vector[first..first + width]
      edit below = product[first - top..first - top + width]
      for row in 0..width {
        var sum = below[row]
        for k in 0..width {
          value = entry(block[row * width + k])
          sums[k] += value * across[row]
          sum += value * along[k]
        }

        below[row] = sum
      }

      at += width * width
      continue
    }

    for row in first..end {
      for k in 0..width {
        value = entry(column[at + k])
        sums[k] += value * vector[row]
        if row - top < product.size { product[row - top] += value * along[k] }
      }

      at += width
    }
  }

  // This replaces what the diagonal block left there.
  for k in 0..width { product[k] = sums[k] }
}
