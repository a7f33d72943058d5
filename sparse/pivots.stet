// When a pivot has vanished, and how one that fails is reported.
import ./matrix { Matrix }

// A pivot has vanished if it's no more than this fraction of its unknown's diagonal entry.
pub type PivotTolerance = F64 where 0.0 <= it < 1.0

pub const default_pivot_tolerance = 1e-10

// The first pivot, in the order of elimination, that was negative or too small, or else the first
// that was lost in rounding. `unknown` is in the caller's numbering, and `diagonal` is its entry in
// the matrix.
pub data BadPivot { unknown: Int, pivot: F64, diagonal: F64 }

BadPivot is Shown {
  fn text(self) -> Text {
    "unknown {@unknown} has a negative or vanishing pivot ({@pivot}, from a diagonal of {@diagonal})"
  }
}

// Whether it names one of the matrix's unknowns, and gives that one's diagonal entry.
pub spec fn BadPivot.is_about(self, matrix: Matrix) -> Bool {
  0 <= @unknown < matrix.size() and identical(@diagonal, matrix.at(@unknown, @unknown))
}
