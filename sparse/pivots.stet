// When a pivot has vanished, and how one that fails is reported.
import ./front { root_at }
import ./matrix { Matrix }
import ./strips { has_passed, height }
import ./substitution { LowerFactor, are_starts }

// A pivot has vanished if it's no more than this fraction of its unknown's diagonal entry.
pub type PivotTolerance = F64 where 0.0 <= it < 1.0

pub const default_pivot_tolerance = 1e-10

// The first pivot, in the order of elimination, that was negative or too small, or else the first
// that was lost in rounding. `unknown` is in the caller's numbering, and `diagonal` is its entry in
// the matrix.
pub data BadPivot { unknown: Int, pivot: F64, diagonal: F64 }

BadPivot is Shown {
  fn text(self) -> Text {
    "unknown {@unknown} has a negative or vanishing pivot ({@pivot}, from a diagonal of {@diagonal})"
  }
}

// Whether it names one of the matrix's unknowns, and gives that one's diagonal entry.
pub spec fn BadPivot.is_about(self, matrix: Matrix) -> Bool {
  0 <= @unknown < matrix.size() and identical(@diagonal, matrix.at(@unknown, @unknown))
}

// Whether every pivot passed the test, with the floor that its own unknown's diagonal entry sets.
// The nodes' pivots are all of the places, and those are all of the unknowns (see Tree's claims).
pub spec fn are_sound(lower: LowerFactor, matrix: Matrix, tolerance: F64) -> Bool {
  LowerFactor { tree, starts, lanes } = lower
  tree.unknown_at.size == matrix.size()
    and are_starts(starts, tree)
    and every index, node in tree.nodes {
      every column in 0..node.pivot_count {
        unknown = tree.unknown_at[node.first_pivot + column]
        at = starts[index] + root_at(column)
        0 <= at < lanes.size
          and has_passed(lanes[at][column % height], tolerance * matrix.at(unknown, unknown))
      }
    }
}
