// The multifrontal Cholesky factorisation, and solving with it.
import parallel
import random
import ./dissection
import ./front { Front, Panel, Update }
import ./graph as graphs
import ./matrix { Matrix }
import ./tree { Node, Tree }

// A pivot has vanished if it's no more than this fraction of its unknown's diagonal entry.
pub type PivotTolerance = F64 where 0.0 <= it < 1.0

pub const default_pivot_tolerance = 1e-10

// The first pivot, in the order of elimination, that was negative or had vanished. `unknown` is in
// the caller's numbering, and `diagonal` is its entry in the matrix.
pub data BadPivot { unknown: Int, pivot: F64, diagonal: F64 }

BadPivot is Shown {
  fn text(self) -> Text {
    "unknown {@unknown} has a negative or vanishing pivot ({@pivot}, from a diagonal of {@diagonal})"
  }
}

pub type BadLoads = wrong_count(Int) | not_finite(Int) | overflow(Int)

BadLoads is Shown {
  fn text(self) -> Text {
    match self {
      :wrong_count(needed) => "there have to be {needed} loads, one for each unknown"
      :not_finite(unknown) => "the load on unknown {unknown} isn't finite"
      :overflow(unknown) => "the solution overflows at unknown {unknown}"
    }
  }
}

// A factored matrix, which can solve for any number of loads. It has a panel for each node.
pub type Factor { tree: Tree, panels: List<Panel> }

// Orders and factors a matrix.
pub fn Factor.new(
  matrix: Matrix,
  pivot_tolerance: PivotTolerance = default_pivot_tolerance,
) -> Factor fails BadPivot {
  (graph, members) = graphs.of_pattern(matrix.layout())
  tree = Tree(graph, members, dissection.order(graph))
  job = Job { matrix, tree, pivot_tolerance, grain: least_shared_work }
  panels = job.factor_forest(tree.roots, 0).panels
  factor = Factor { tree, panels }
  factor.check_for_noise(matrix)
  factor
}

// Each pivot's rounding error is estimated from this many random loads, which are always the same.
const probe_count = 4

// A pivot has also vanished if its rounding error may be this fraction of it. In 864 trial vaults,
// the estimate was at most 1.3e-5 if they could stand, and at least 0.15 if they could swing.
const max_noise = 1e-3

// Fails at the first pivot that's lost in rounding. The pivot of a structure that can swing should
// be 0, but it collects errors from everything that swings with it, and those can pass the
// tolerance.
//
// If D is the matrix's diagonal, a pivot's relative error is up to about epsilon times the squared
// length of its row of L⁻¹ √D. Multiplying that by random vectors measures all its rows at once.
fn Factor.check_for_noise(self, matrix: Matrix) fails BadPivot {
  diagonals = @tree.unknown_at.map(unknown => matrix.at(unknown, unknown))
  probes = parallel.filled_by(probe_count, seed => {
    var rng = random.new(seed)
    var values = diagonals.map(diagonal => diagonal.sqrt() * (rng.float() - 0.5))
    @solve_forward(edit values)
    values
  })

  variance = 1.0 / 12.0  // of rng.float()
  for index, node in @tree.nodes {
    for column in 0..node.pivot_count {
      place = node.first_pivot + column
      squared_length =
        probes.sum(probe => probe[place] * probe[place]) / (F64(probe_count) * variance)
      if F64.epsilon() * squared_length < max_noise { continue }
      pivot = @panels[index].pivot(column)
      fail BadPivot { unknown: @tree.unknown_at[place], pivot, diagonal: diagonals[place] }
    }
  }
}

// A subtree with less work than this, which takes about a millisecond, stays on one thread.
const least_shared_work = 1e7

// Subtrees this far down stay on one thread, so that a tall tree can't overflow the stack.
const max_fork_depth = 64

// A node absorbs this many children before any more are started, so that one with thousands never
// holds all of their updates at once.
const batch_size = 32

type Job { matrix: read Matrix, tree: read Tree, pivot_tolerance: F64, grain: F64 }

// A run of nodes that have been factored, with the updates that wait for later nodes.
type Factored { panels: List<Panel> = [], updates: List<Update> = [] }

// Factors sibling subtrees on separate threads. parallel.map gives their results in the order of
// the list, whichever finishes first, and if several fail, it gives the first one's failure.
fn Job.factor_forest(self, roots: [u32], depth: Int) -> Factored fails BadPivot {
  var forest = Factored {}

  // allow(may-not-terminate): it goes no deeper than max_fork_depth.
  for subtree in take parallel.map(roots, root => @factor_subtree(root, depth)) {
    forest.panels.append(take subtree.panels)
    forest.updates.append(take subtree.updates)
  }

  forest
}

fn Job.factor_subtree(self, root: Int, depth: Int) -> Factored fails BadPivot {
  top = @tree.nodes[root]
  if top.subtree_work < @grain or depth >= max_fork_depth { return @factor_in_order(root) }

  // The front isn't made until it's needed, since it would only take up memory.
  first_batch = @tree.children.at(root).first_items(batch_size)
  var factored = @factor_forest(first_batch, depth + 1)
  var front = @assemble(top)
  @absorb(edit front, top, first_batch, factored.updates.take())
  for batch in @tree.children.at(root)[first_batch.size..].chunks(batch_size) {
    Factored { panels, updates } = take @factor_forest(batch, depth + 1)
    factored.panels.append(panels)
    @absorb(edit front, top, batch, updates)
  }

  @eliminate(front, top, edit factored)
  factored
}

// Factors a subtree a node at a time. Each node's children's updates are the last that are waiting.
fn Job.factor_in_order(self, root: Int) -> Factored fails BadPivot {
  var factored = Factored {}
  for index in @tree.nodes[root].subtree_start..=root {
    (node, children) = (@tree.nodes[index], @tree.children.at(index))
    var front = @assemble(node)
    updates = factored.updates.split_off(factored.updates.size - children.size)
    @absorb(edit front, node, children, updates)
    @eliminate(front, node, edit factored)
  }

  factored
}

fn Job.unknowns_of(self, node: Node) -> [u32] {
  @tree.unknown_at[node.first_pivot..node.first_pivot + node.pivot_count]
}

// Returns a front that has the matrix's own entries.
fn Job.assemble(self, node: Node) -> Front {
  var front = Front(node.pivot_count, node.border_size)
  pattern = @matrix.layout()
  values = @matrix.blocks()
  var pivot = 0
  while pivot < node.pivot_count {
    // A group's unknowns are eliminated one after another.
    group = pattern.group_of(@tree.unknown_at[node.first_pivot + pivot])
    width = pattern.width(group)
    for index, other in pattern.neighbours.at(group) {
      place = @tree.place_of[pattern.firsts[other]]
      if place < node.first_pivot + pivot { continue }
      (top, block) = (@tree.row_of(node, place), pattern.block_for(group, index))
      for row in 0..pattern.width(other) {
        for column in 0..min(width, top + row - pivot + 1) {
          front.add(top + row, pivot + column, values[block.at(row, column)])
        }
      }
    }

    pivot += width
  }

  front
}

// Adds some children's updates in the order in which they're listed, and frees each as it goes.
fn Job.absorb(self, edit front: Front, node: Node, children: [u32], take updates: List<Update>) {
  require children.size == updates.size

  for index, update in take updates {
    front.absorb(
      update,
      @tree.border(@tree.nodes[children[index]]).map(place => @tree.row_of(node, place)),
    )
  }
}

fn Job.eliminate(self, take front: Front, node: Node, edit factored: Factored) fails BadPivot {
  unknowns = @unknowns_of(node)
  diagonals = unknowns.map(unknown => @matrix.at(unknown, unknown))
  floors = diagonals.map(diagonal => @pivot_tolerance * diagonal)
  (panel, update) = front.eliminate(floors) catch e {
    fail BadPivot { unknown: unknowns[e.column], pivot: e.pivot, diagonal: diagonals[e.column] }
  }

  factored.panels.push(panel)
  factored.updates.push(update)
}

// The number of unknowns.
pub fn Factor.size(self) -> Size { @tree.place_of.size }

// The number of entries in the triangular factor, including any zeros that its fronts store.
pub fn Factor.entry_count(self) -> Int { @tree.entry_count() }

// Returns the vector that the matrix turns into `loads`.
pub fn Factor.solve(self, loads: [F64]) -> List<F64> fails BadLoads {
  claim if succeeds {
    result.size == loads.size and result.all(value => value.is_finite())
  }

  claim if loads.size != @size() or loads.any(load => not load.is_finite()) { fails }

  if loads.size != @size() { fail :wrong_count(@size()) }
  if loads.find_where(load => not load.is_finite()) is some(at) { fail :not_finite(at) }

  var values = @tree.unknown_at.map(unknown => loads[unknown])
  @solve_forward(edit values)
  @solve_backward(edit values)
  solution = @tree.place_of.map(place => values[place])
  if solution.find_where(value => not value.is_finite()) is some(at) { fail :overflow(at) }
  solution
}

// Solves L y = b in place, in the order of elimination.
fn Factor.solve_forward(self, edit values: [F64]) {
  for index, node in @tree.nodes {
    var border = @tree.border(node).map(place => values[place])
    end = node.first_pivot + node.pivot_count
    @panels[index].solve_forward(edit values[node.first_pivot..end], edit border)
    for row, place in @tree.border(node) { values[place] = border[row] }
  }
}

// Solves Lᵀ x = y in place, in the order of elimination.
fn Factor.solve_backward(self, edit values: [F64]) {
  for index, node in reverse @tree.nodes {
    border = @tree.border(node).map(place => values[place])
    end = node.first_pivot + node.pivot_count
    @panels[index].solve_backward(edit values[node.first_pivot..end], border)
  }
}
