// Factors a matrix, and solves with its factor.
import ../floats/scale { largest, least_scale }
import ./dissection
import ./graph as graphs
import ./matrix { Matrix }
import ./multifrontal { least_shared_subtree_work }
import ./noise
import ./pattern { Pattern }
import ./pivots { BadPivot, PivotTolerance, default_pivot_tolerance }
import ./substitution { Plan, LowerFactor }
import ./tree { Tree }

// A factored matrix, which can solve for any number of loads.
pub type Factor { lower: LowerFactor, plan: Plan }

pub type BadLoads = wrong_count(Int) | not_finite(Int) | overflow(Int) | underflow

BadLoads is Shown {
  fn text(self) -> Text {
    match self {
      :wrong_count(needed) => "there have to be {needed} loads, one for each unknown"
      :not_finite(unknown) => "the load on unknown {unknown} isn't finite"
      :overflow(unknown) => "the solution overflows at unknown {unknown}"
      :underflow => "the loads or the solution are too small to compute with"
    }
  }
}

// Whether every pivot passed the test, with the floor that its own unknown's diagonal entry sets.
pub spec fn Factor.has_sound_pivots(self, matrix: Matrix, tolerance: F64) -> Bool {
  pivots.are_sound(@lower, matrix, tolerance)
}

// Orders and factors a matrix.
pub fn Factor.new(
  matrix: Matrix,
  pivot_tolerance: PivotTolerance = default_pivot_tolerance,
) -> Factor fails BadPivot uses nothing {
  claim if succeeds { result.size() == matrix.size() }
  claim if succeeds { result.has_sound_pivots(matrix, pivot_tolerance) }
  claim if fails bad { bad.is_about(matrix) }

  factor_by(tree_for(matrix.layout()), matrix, pivot_tolerance)
}

// Returns the vector that the matrix turns into `loads`.
pub fn Factor.solve(self, loads: [F64]) -> List<F64> fails BadLoads uses nothing {
  claim if succeeds {
    result.size == loads.size and result.all(value => value.is_finite())
  }

  claim if loads.size != @size() or loads.any(load => not load.is_finite()) { fails }
  claim (fails :wrong_count(_)) == (loads.size != @size())
  claim if fails :not_finite(at) { 0 <= at < loads.size and not loads[at].is_finite() }

  if loads.size != @size() { fail :wrong_count(@size()) }
  if loads.find_where(load => not load.is_finite()) is some(at) { fail :not_finite(at) }

  var values = @lower.tree.unknown_at.map(unknown => [loads[unknown]])
  @lower.solve_forward(@plan, edit values)
  @lower.solve_backward(@plan, edit values)
  solution = @lower.tree.place_of.map(place => values[place][0])
  if solution.find_where(value => not value.is_finite()) is some(at) { fail :overflow(at) }
  if has_underflowed(largest(loads), largest(solution)) { fail :underflow }
  solution
}

// Only the largest load and value count, since the residual is measured against those.
fn has_underflowed(largest_load: F64, largest_value: F64) -> Bool {
  largest_load > 0.0 and (largest_load < least_scale or largest_value < least_scale)
}

// The number of unknowns.
pub fn Factor.size(self) -> Size { @lower.tree.place_of.size }

// The number of entries in the triangular factor, including any zeros that its fronts store.
pub fn Factor.entry_count(self) -> Int { @lower.tree.entry_count() }

// Orders a matrix. That doesn't need its values, so a caller can work those out meanwhile.
pub fn tree_for(pattern: Pattern) -> Tree {
  (graph, members) = graphs.of_pattern(pattern)
  Tree(graph, members, dissection.order(graph))
}

// Factors a matrix by the tree that was made for its pattern.
pub fn factor_by(
  take tree: Tree,
  matrix: Matrix,
  pivot_tolerance: PivotTolerance = default_pivot_tolerance,
  grain: F64 = least_shared_subtree_work,
) -> Factor fails BadPivot {
  require tree.unknown_at.size == matrix.size()
  claim if succeeds { result.size() == matrix.size() }
  claim if succeeds { result.has_sound_pivots(matrix, pivot_tolerance) }
  claim if succeeds { noise.check returned _ }
  claim if fails bad { bad.is_about(matrix) }

  diagonals = tree.unknown_at.map(unknown => matrix.at(unknown, unknown))
  lower = multifrontal.factor_fronts(tree, matrix, diagonals, pivot_tolerance, grain)
  plan = Plan(lower)
  noise.check(lower, plan, matrix.layout(), diagonals)
  Factor { lower, plan }
}
