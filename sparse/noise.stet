// Finds pivots that passed the tolerance, but are mostly rounding error.
import parallel
import random
import ./front
import ./pattern { Pattern }
import ./pivots { BadPivot }
import ./substitution { Plan, LowerFactor }

// Each pivot's rounding error is estimated from this many random loads, which are always the same.
// They all miss a pivot that's nothing but rounding about once in 1e11.
const probe_count = 8

// A pivot has also vanished if its rounding error may be this fraction of it. In 864 trial vaults,
// the estimate was at most 1.3e-5 if they could stand, and at least 0.15 if they could swing.
const max_noise = 1e-3

// `max_noise` leaves room for the roundings of a row this long. A vault's have at most 375 entries.
const ordinary_row_size = 400

// How many epsilons of its diagonal entry a row's sums may be out by. Like terms can all round the
// same way, each by up to half an epsilon of a sum that's half done on average.
fn roundings_in(row_size: Int) -> F64 { 1.0 + F64(max(row_size - ordinary_row_size, 0)) / 4.0 }

// Fails at the first pivot that's lost in rounding. The pivot of a structure that can swing should
// be 0, but it collects errors from everything that swings with it, and those can pass the
// tolerance.
//
// If D is the matrix's diagonal times each row's roundings, a pivot's relative error is up to about
// epsilon times the squared length of its row of L⁻¹ √D. Multiplying that by random vectors
// measures all its rows at once.
pub fn check(lower: LowerFactor, plan: Plan, pattern: Pattern, diagonals: [F64]) fails BadPivot {
  require diagonals.size == lower.tree.place_of.size
  claim if fails bad {
    0 <= bad.unknown < lower.tree.place_of.size
      and identical(bad.diagonal, diagonals[lower.tree.place_of[bad.unknown]])
  }

  LowerFactor { tree, starts, lanes } = lower
  scales = parallel.filled_by(diagonals.size, place => {
    diagonals[place].sqrt() * roundings_in(pattern.row_size(tree.unknown_at[place])).sqrt()
  })

  draws = parallel.filled_by(probe_count, seed => {
    var rng = random.new(seed)
    scales.map(scale => scale * (rng.float() - 0.5))
  })

  var probes = List.filled(diagonals.size, [0.0; probe_count])
  for place, edit values in probes {
    for probe in 0..probe_count { values[probe] = draws[probe][place] }
  }

  lower.solve_forward(plan, edit probes)
  variance = 1.0 / 12.0  // of rng.float()
  for place, values in probes {
    squared_length = values.sum(value => value * value) / (F64(probe_count) * variance)
    if F64.epsilon() * squared_length < max_noise { continue }
    index = tree.nodes.partition_point(node => node.end() <= place)
    pivot = front.pivot(lanes[starts[index]..], place - tree.nodes[index].first_pivot)
    fail BadPivot { unknown: tree.unknown_at[place], pivot, diagonal: diagonals[place] }
  }
}
