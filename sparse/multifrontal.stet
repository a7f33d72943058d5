// The multifrontal Cholesky factorisation, and solving with it.
import parallel
import random
import ../floats/scale { largest, least_scale }
import ./dissection
import ./front { Child, Shape, Update, root_at }
import ./graph as graphs
import ./matrix { Matrix }
import ./pattern { Pattern, max_width }
import ./strips { Lanes, has_passed, height, is_usable }
import ./substitution { ForkDepth, Plan, Triangle, are_starts, max_fork_depth, shape_of }
import ./tree { Node, Tree }

// A pivot has vanished if it's no more than this fraction of its unknown's diagonal entry.
pub type PivotTolerance = F64 where 0.0 <= it < 1.0

pub const default_pivot_tolerance = 1e-10

// The first pivot, in the order of elimination, that was negative or too small, or else the first
// that was lost in rounding. `unknown` is in the caller's numbering, and `diagonal` is its entry in
// the matrix.
pub data BadPivot { unknown: Int, pivot: F64, diagonal: F64 }

BadPivot is Shown {
  fn text(self) -> Text {
    "unknown {@unknown} has a negative or vanishing pivot ({@pivot}, from a diagonal of {@diagonal})"
  }
}

pub type BadLoads = wrong_count(Int) | not_finite(Int) | overflow(Int) | underflow

BadLoads is Shown {
  fn text(self) -> Text {
    match self {
      :wrong_count(needed) => "there have to be {needed} loads, one for each unknown"
      :not_finite(unknown) => "the load on unknown {unknown} isn't finite"
      :overflow(unknown) => "the solution overflows at unknown {unknown}"
      :underflow => "the loads or the solution are too small to compute with"
    }
  }
}

// A factored matrix, which can solve for any number of loads.
pub type Factor { triangle: Triangle, plan: Plan }

// Whether every pivot passed the test, with the floor that its own unknown's diagonal entry sets.
// The nodes' pivots are all of the places, and those are all of the unknowns (see Tree's claims).
pub spec fn Factor.has_sound_pivots(self, matrix: Matrix, tolerance: F64) -> Bool {
  Triangle { tree, starts, lanes } = @triangle
  tree.unknown_at.size == matrix.size()
    and are_starts(starts, tree)
    and every index, node in tree.nodes {
      every column in 0..node.pivot_count {
        unknown = tree.unknown_at[node.first_pivot + column]
        at = starts[index] + root_at(column)
        0 <= at < lanes.size
          and has_passed(lanes[at][column % height], tolerance * matrix.at(unknown, unknown))
      }
    }
}

// Whether it names one of the matrix's unknowns, and gives that one's diagonal entry.
pub spec fn BadPivot.is_about(self, matrix: Matrix) -> Bool {
  0 <= @unknown < matrix.size() and identical(@diagonal, matrix.at(@unknown, @unknown))
}

// Orders and factors a matrix.
pub fn Factor.new(
  matrix: Matrix,
  pivot_tolerance: PivotTolerance = default_pivot_tolerance,
) -> Factor fails BadPivot uses nothing {
  claim if succeeds { result.size() == matrix.size() }
  claim if succeeds { result.has_sound_pivots(matrix, pivot_tolerance) }
  claim if fails bad { bad.is_about(matrix) }

  factor_by(tree_for(matrix.layout()), matrix, pivot_tolerance)
}

// Orders a matrix, which doesn't need its values.
pub fn tree_for(pattern: Pattern) -> Tree {
  (graph, members) = graphs.of_pattern(pattern)
  Tree(graph, members, dissection.order(graph))
}

// Factors a matrix by the tree that was made for its pattern.
pub fn factor_by(
  take tree: Tree,
  matrix: Matrix,
  pivot_tolerance: PivotTolerance = default_pivot_tolerance,
  grain: F64 = least_shared_work,
) -> Factor fails BadPivot {
  require tree.unknown_at.size == matrix.size()
  claim if succeeds { result.size() == matrix.size() }
  claim if succeeds { result.has_sound_pivots(matrix, pivot_tolerance) }
  claim if succeeds { Factor.check_for_noise returned _ }
  claim if fails bad { bad.is_about(matrix) }

  var triangle = Triangle(tree)
  diagonals = triangle.tree.unknown_at.map(unknown => matrix.at(unknown, unknown))
  job = Job {
    matrix,
    tree: triangle.tree,
    starts: triangle.starts,
    diagonals,
    pivot_tolerance,
    grain,
  }

  _ = job.factor_forest(edit triangle.lanes, 0, triangle.tree.roots, 0)
  prove job.have_passed(triangle.lanes, 0, 0, triangle.tree.nodes.size)
  plan = Plan(triangle)
  factor = Factor { triangle, plan }
  factor.check_for_noise(matrix.layout(), diagonals)
  factor
}

// Each pivot's rounding error is estimated from this many random loads, which are always the same.
// They all miss a pivot that's nothing but rounding about once in 1e11.
const probe_count = 8

// A pivot has also vanished if its rounding error may be this fraction of it. In 864 trial vaults,
// the estimate was at most 1.3e-5 if they could stand, and at least 0.15 if they could swing.
const max_noise = 1e-3

// `max_noise` leaves room for the roundings of a row this long. Regular bricks give at most 375.
const ordinary_row_size = 400

// How many epsilons of its diagonal entry a row's sums may be out by. Like terms can all round the
// same way, each by up to half an epsilon of a sum that's half done on average.
fn roundings_in(row_size: Int) -> F64 { 1.0 + F64(max(row_size - ordinary_row_size, 0)) / 4.0 }

// Fails at the first pivot that's lost in rounding. The pivot of a structure that can swing should
// be 0, but it collects errors from everything that swings with it, and those can pass the
// tolerance.
//
// If D is the matrix's diagonal times each row's roundings, a pivot's relative error is up to about
// epsilon times the squared length of its row of L⁻¹ √D. Multiplying that by random vectors
// measures all its rows at once.
fn Factor.check_for_noise(self, pattern: Pattern, diagonals: [F64]) fails BadPivot {
  require diagonals.size == @size()
  claim if fails bad {
    0 <= bad.unknown < @size()
      and identical(bad.diagonal, diagonals[@triangle.tree.place_of[bad.unknown]])
  }

  Triangle { tree, starts, lanes } = @triangle
  scales = parallel.filled_by(diagonals.size, place => {
    diagonals[place].sqrt() * roundings_in(pattern.row_size(tree.unknown_at[place])).sqrt()
  })

  draws = parallel.filled_by(probe_count, seed => {
    var rng = random.new(seed)
    scales.map(scale => scale * (rng.float() - 0.5))
  })

  var probes = List.filled(diagonals.size, [0.0; probe_count])
  for place, edit values in probes {
    for probe in 0..probe_count { values[probe] = draws[probe][place] }
  }

  @triangle.solve_forward(@plan, edit probes)
  variance = 1.0 / 12.0  // of rng.float()
  for place, values in probes {
    squared_length = values.sum(value => value * value) / (F64(probe_count) * variance)
    if F64.epsilon() * squared_length < max_noise { continue }
    index = tree.nodes.partition_point(node => node.end() <= place)
    pivot = front.pivot(lanes[starts[index]..], place - tree.nodes[index].first_pivot)
    fail BadPivot { unknown: tree.unknown_at[place], pivot, diagonal: diagonals[place] }
  }
}

// A subtree with less work than this, which takes about a millisecond, stays on one thread.
const least_shared_work = 1e7

// A node absorbs this many children before any more are started, so that one with thousands never
// holds all of their updates at once.
const batch_size = 32

// `starts` has each node's place in the factor, and `diagonals` is in the order of elimination.
type Job {
  matrix: read Matrix,
  tree: read Tree,
  starts: [Size],
  diagonals: [F64],
  pivot_tolerance: F64,
  grain: F64,
} where starts.size == tree.nodes.size + 1, diagonals.size == tree.unknown_at.size
  claim are_starts(@starts, @tree)

// Whether the pivots of the nodes from `from` up to `to` each passed the test with their own floor.
// `lanes` is the part of the factor that begins at `origin`.
spec fn Job.have_passed(self, lanes: [Lanes], origin: Int, from: Int, to: Int) -> Bool {
  0 <= from and to <= @tree.nodes.size and every index in from..to {
    every column in 0..@tree.nodes[index].pivot_count { @has_passed(lanes, origin, index, column) }
  }
}

spec fn Job.has_passed(self, lanes: [Lanes], origin: Int, index: Int, column: Int) -> Bool {
  require 0 <= index < @tree.nodes.size, 0 <= column < @tree.nodes[index].pivot_count

  at = @starts[index] + root_at(column)
  @starts[index] <= at < @starts[index + 1]
    and 0 <= at - origin < lanes.size
    and has_passed(
      lanes[at - origin][column % height],
      @pivot_tolerance * @diagonals[@tree.nodes[index].first_pivot + column],
    )
}

// Whether a failure gives an unknown's own diagonal, and a pivot that fails the test against that.
spec fn Job.is_fair(self, bad: BadPivot) -> Bool {
  0 <= bad.unknown < @tree.place_of.size
    and identical(bad.diagonal, @diagonals[@tree.place_of[bad.unknown]])
    and not is_usable(bad.pivot, @pivot_tolerance * bad.diagonal)
}

// Factors sibling subtrees on separate threads, in the part of the factor that begins at `origin`.
// Their updates come in the order of the list, whichever finishes first, and if several fail, the
// first one's failure is given.
fn Job.factor_forest(
  self,
  edit lanes: [Lanes],
  origin: Int,
  roots: [u32],
  depth: ForkDepth,
) -> List<Update> fails BadPivot {
  proved require @tree.are_siblings(roots)
  claim if succeeds and not roots.is_empty() {
    @have_passed(lanes, origin, @tree.nodes[roots[0]].subtree_start, roots[roots.size - 1] + 1)
  }

  // What's before the first subtree is left alone.
  claim every at in 0..lanes.size {
    if roots.is_empty() or at + origin < @starts[@tree.nodes[roots[0]].subtree_start] {
      identical(lanes[at], (old lanes)[at])
    }
  }

  claim if fails bad { @is_fair(bad) }

  if roots.is_empty() { return [] }
  var bounds: List<Int> = [@starts[@tree.nodes[roots[0]].subtree_start] - origin]
  for root in roots { bounds.push(@starts[Int(root) + 1] - origin) }

  outcomes = @attempt_each(edit lanes, origin, bounds, roots, depth)
  var updates = List<Update>()
  for outcome in take outcomes {
    match take outcome {
      :done(update) => updates.push(update)
      :failed(bad) => fail bad
    }
  }

  updates
}

// A subtree's failure is passed back as a value, since a proof can't follow a parallel pass that
// fails.
type Outcome = done(Update) | failed(BadPivot)

fn Job.attempt(self, edit lanes: [Lanes], root: Int, depth: ForkDepth) -> Outcome {
  spec first = @tree.nodes[root].subtree_start

  require 0 <= root < @tree.nodes.size
  claim if result is :failed(bad) {
    @is_fair(bad)
  } else {
    @have_passed(lanes, @starts[first], first, root + 1)
  }

  update = @factor_subtree(edit lanes, root, depth) catch e { return :failed(e) }
  :done(update)
}

// Subtree `at` has the part of `lanes` from `bounds[at]` up to the next bound.
fn Job.attempt_each(
  self,
  edit lanes: [Lanes],
  origin: Int,
  bounds: [Int],
  roots: [u32],
  depth: ForkDepth,
) -> List<Outcome> {
  proved require bounds.size == roots.size + 1
  proved require every at in 0..roots.size {
    roots[at] < @tree.nodes.size
      and bounds[at] == @starts[@tree.nodes[roots[at]].subtree_start] - origin
      and bounds[at + 1] == @starts[roots[at] + 1] - origin
  }

  claim result.size == roots.size
  claim every at in 0..lanes.size {
    if at < bounds[0] { identical(lanes[at], (old lanes)[at]) }
  }

  claim every at in 0..roots.size {
    if result[at] is :failed(bad) {
      @is_fair(bad)
    } else {
      @have_passed(lanes, origin, @tree.nodes[roots[at]].subtree_start, roots[at] + 1)
    }
  }

  // allow(may-not-terminate): it goes no deeper than max_fork_depth.
  parallel.map_parts(edit lanes, bounds, (at, edit part) => @attempt(edit part, roots[at], depth))
}

fn Job.factor_subtree(self, edit lanes: [Lanes], root: Int, depth: ForkDepth) -> Update
    fails BadPivot {
  spec first = @tree.nodes[root].subtree_start

  require 0 <= root < @tree.nodes.size
  claim if succeeds { @have_passed(lanes, @starts[first], first, root + 1) }
  claim if fails bad { @is_fair(bad) }

  top = @tree.nodes[root]
  if top.subtree_work < @grain or depth >= max_fork_depth {
    return @factor_in_order(edit lanes, root)
  }

  origin = @starts[top.subtree_start]
  split = @starts[root] - origin
  children = @tree.children.at(root)
  var update = Update(top.border_size), last_batch = List<Child>()
  prove @tree.are_siblings(children)
  prove every child in children { child < root }
  prove first <= root
    and if children.is_empty() {
      first == root
    } else {
      first == @tree.nodes[children[0]].subtree_start and children[children.size - 1] + 1 == root
    }

  spec var done = first
  for turn in 0..max(children.size.ceil_div(batch_size), 1) {
    invariant done
      == if turn == 0 or children.is_empty() {
        first
      } else {
        children[min(turn * batch_size, children.size) - 1] + 1
      }

    invariant done <= root and @have_passed(lanes, origin, first, done)

    start = turn * batch_size
    if start > 0 {
      front.absorb(edit lanes[split..], edit update, shape_of(top), last_batch.take())
    }

    batch = children[start..].first_items(batch_size)
    last_batch = @placed(top, batch, @factor_forest(edit lanes[..split], origin, batch, depth + 1))
    spec done = if batch.is_empty() { done } else { batch[batch.size - 1] + 1 }
    prove @have_passed(lanes, origin, first, done)

    // The panel isn't touched until it's needed, since it would only take up memory.
    if start == 0 { @assemble(edit lanes[split..], top) }
  }

  prove @have_passed(lanes, origin, first, root)
  @eliminate(edit lanes[split..@starts[root + 1] - origin], edit update, top, last_batch)
  update
}

// Factors a subtree a node at a time. Each node's children's updates are the last that are waiting.
fn Job.factor_in_order(self, edit lanes: [Lanes], root: Int) -> Update fails BadPivot {
  spec start = @tree.nodes[root].subtree_start

  require 0 <= root < @tree.nodes.size
  claim if succeeds { @have_passed(lanes, @starts[start], start, root + 1) }
  claim if fails bad { @is_fair(bad) }

  first = @tree.nodes[root].subtree_start
  var waiting = List<Update>()
  for index in first..root + 1 {
    invariant @have_passed(lanes, @starts[first], first, index)

    (node, children) = (@tree.nodes[index], @tree.children.at(index))
    edit panel = lanes[@starts[index] - @starts[first]..@starts[index + 1] - @starts[first]]
    @assemble(edit panel, node)
    var update = Update(node.border_size)
    @eliminate(
      edit panel,
      edit update,
      node,
      @placed(node, children, waiting.split_off(waiting.size - children.size)),
    )
    waiting.push(update)
  }

  waiting.remove(0)
}

// Puts the matrix's own entries in a panel of zeros.
fn Job.assemble(self, edit panel: [Lanes], node: Node) {
  touch(edit panel)
  (pattern, values, shape) = (@matrix.layout(), @matrix.blocks(), shape_of(node))
  var pivot = 0
  while pivot < node.pivot_count {
    // A group's unknowns are eliminated one after another.
    group = pattern.group_of(@tree.unknown_at[node.first_pivot + pivot])
    width = pattern.width(group)
    var guess = 0
    for index, other in pattern.neighbours.at(group) {
      place = @tree.place_of[pattern.firsts[other]]
      if place < node.first_pivot + pivot { continue }
      (top, block) = (@tree.row_of(node, place, guess), pattern.block_for(group, index))
      guess = top + pattern.width(other)
      for row in top..guess {
        (at, lane) = shape.locate(row, pivot)
        if width == max_width and top > pivot {
          edit columns = panel[at..at + max_width]
          for column in 0..max_width { columns[column][lane] = values[block.at(row - top, column)] }
        } else {
          for column in 0..min(width, row - pivot + 1) {
            panel[at + column][lane] = values[block.at(row - top, column)]
          }
        }
      }
    }

    pivot += width
  }
}

// A page of memory has at least this many columns, and a huge one has this many.
const page_size = 64
const huge_page_size = 1 << 15

// Writes to each page of a panel of zeros. If one were read first, the system would map it twice.
fn touch(edit panel: [Lanes]) {
  panel.parallel_chunks(huge_page_size, (_, edit pages) => {
    for at in 0..pages.size by page_size { pages[at][0] = 0.0 }
    pages[pages.size - 1][0] = 0.0
  })
}

// Finds where each child's rows are in its parent's front.
fn Job.placed(self, parent: Node, children: [u32], take updates: List<Update>) -> List<Child> {
  require children.size == updates.size

  var placed = List<Child>()
  for index, update in take updates {
    var row = -1
    rows = @tree.border(@tree.nodes[children[index]]).map(place => {
      row = @tree.row_of(parent, place, row + 1)
      u32(row)
    })

    placed.push(Child(update, rows, shape_of(parent)))
  }

  placed
}

fn Job.eliminate(
  self,
  edit panel: [Lanes],
  edit update: Update,
  node: Node,
  take children: List<Child>,
) fails BadPivot {
  require node.end() <= @diagonals.size
  claim if succeeds {
    every column in 0..node.pivot_count {
      0 <= root_at(column) < panel.size
        and has_passed(
          panel[root_at(column)][column % height],
          @pivot_tolerance * @diagonals[node.first_pivot + column],
        )
    }
  }

  claim if fails bad { @is_fair(bad) }

  floors = @diagonals[node.first_pivot..node.end()].map(diagonal => @pivot_tolerance * diagonal)
  front.eliminate(edit panel, edit update, shape_of(node), children, floors) catch e {
    place = node.first_pivot + e.column
    fail BadPivot { unknown: @tree.unknown_at[place], pivot: e.pivot, diagonal: @diagonals[place] }
  }
}

// The number of unknowns.
pub fn Factor.size(self) -> Size { @triangle.tree.place_of.size }

// The number of entries in the triangular factor, including any zeros that its fronts store.
pub fn Factor.entry_count(self) -> Int { @triangle.tree.entry_count() }

// Returns the vector that the matrix turns into `loads`.
pub fn Factor.solve(self, loads: [F64]) -> List<F64> fails BadLoads uses nothing {
  claim if succeeds {
    result.size == loads.size and result.all(value => value.is_finite())
  }

  claim if loads.size != @size() or loads.any(load => not load.is_finite()) { fails }
  claim (fails :wrong_count(_)) == (loads.size != @size())
  claim if fails :not_finite(at) { 0 <= at < loads.size and not loads[at].is_finite() }

  if loads.size != @size() { fail :wrong_count(@size()) }
  if loads.find_where(load => not load.is_finite()) is some(at) { fail :not_finite(at) }

  var values = @triangle.tree.unknown_at.map(unknown => [loads[unknown]])
  @triangle.solve_forward(@plan, edit values)
  @triangle.solve_backward(@plan, edit values)
  solution = @triangle.tree.place_of.map(place => values[place][0])
  if solution.find_where(value => not value.is_finite()) is some(at) { fail :overflow(at) }
  if has_underflowed(largest(loads), largest(solution)) { fail :underflow }
  solution
}

// Only the largest load and value count, since the residual is measured against those.
fn has_underflowed(largest_load: F64, largest_value: F64) -> Bool {
  largest_load > 0.0 and (largest_load < least_scale or largest_value < least_scale)
}
