// The multifrontal Cholesky factorisation. It takes each front after its children, and shares
// independent subtrees between threads.
import parallel
import ./front { Child, Update, root_at }
import ./matrix { Matrix }
import ./pivots { BadPivot }
import ./placement { place_children, put_entries }
import ./strips { Lanes, has_passed, height, is_usable }
import ./substitution { ForkDepth, LowerFactor, are_starts, max_fork_depth, shape_of }
import ./tree { Node, Tree }

// A subtree with less work than this, which takes about a millisecond, stays on one thread.
pub const least_shared_subtree_work = 1e7

// A node absorbs this many children before any more are started, so that one with thousands never
// holds all of their updates at once.
const batch_size = 32

// `diagonals` has the matrix's diagonal in the order of elimination, and a subtree with less work
// than `grain` stays on one thread.
pub fn factor_fronts(
  take tree: Tree,
  matrix: Matrix,
  diagonals: [F64],
  pivot_tolerance: F64,
  grain: F64,
) -> LowerFactor fails BadPivot {
  require tree.unknown_at.size == matrix.size(), diagonals.size == matrix.size()
  proved require every place, unknown in tree.unknown_at {
    identical(diagonals[place], matrix.at(unknown, unknown))
  }

  claim if succeeds { identical(result.tree, tree) }
  claim if succeeds { pivots.are_sound(result, matrix, pivot_tolerance) }
  claim if fails bad { bad.is_about(matrix) }

  var lower = LowerFactor(tree)
  job = Job { matrix, tree: lower.tree, starts: lower.starts, diagonals, pivot_tolerance, grain }

  _ = job.factor_forest(edit lower.lanes, 0, lower.tree.roots, 0)

  // The roots' subtrees are all of the nodes, so no pivot has been left out.
  prove job.have_passed(lower.lanes, 0, 0, lower.tree.nodes.size)
  lower
}

// `starts` has each node's place in the factor, and `diagonals` is in the order of elimination.
type Job {
  matrix: read Matrix,
  tree: read Tree,
  starts: [Size],
  diagonals: [F64],
  pivot_tolerance: F64,
  grain: F64,
} where starts.size == tree.nodes.size + 1, diagonals.size == tree.unknown_at.size
  claim are_starts(@starts, @tree)

// Whether the pivots of the nodes from `from` up to `to` each passed the test with their own floor.
// `lanes` is the part of the factor that begins at `origin`.
spec fn Job.have_passed(self, lanes: [Lanes], origin: Int, from: Int, to: Int) -> Bool {
  0 <= from and to <= @tree.nodes.size and every index in from..to {
    every column in 0..@tree.nodes[index].pivot_count { @has_passed(lanes, origin, index, column) }
  }
}

spec fn Job.has_passed(self, lanes: [Lanes], origin: Int, index: Int, column: Int) -> Bool {
  require 0 <= index < @tree.nodes.size, 0 <= column < @tree.nodes[index].pivot_count

  at = @starts[index] + root_at(column)
  @starts[index] <= at < @starts[index + 1]
    and 0 <= at - origin < lanes.size
    and has_passed(
      lanes[at - origin][column % height],
      @pivot_tolerance * @diagonals[@tree.nodes[index].first_pivot + column],
    )
}

// Whether a failure gives an unknown's own diagonal, and a pivot that fails the test against that.
spec fn Job.is_fair(self, bad: BadPivot) -> Bool {
  0 <= bad.unknown < @tree.place_of.size
    and identical(bad.diagonal, @diagonals[@tree.place_of[bad.unknown]])
    and not is_usable(bad.pivot, @pivot_tolerance * bad.diagonal)
}

// Factors sibling subtrees on separate threads, in the part of the factor that begins at `origin`.
// Their updates come in the order of the list, whichever finishes first, and if several fail, the
// first one's failure is given.
fn Job.factor_forest(
  self,
  edit lanes: [Lanes],
  origin: Int,
  roots: [u32],
  depth: ForkDepth,
) -> List<Update> fails BadPivot {
  proved require @tree.are_siblings(roots)
  claim if succeeds and not roots.is_empty() {
    @have_passed(lanes, origin, @tree.nodes[roots[0]].subtree_start, roots[roots.size - 1] + 1)
  }

  // What's before the first subtree is left alone.
  claim every at in 0..lanes.size {
    if roots.is_empty() or at + origin < @starts[@tree.nodes[roots[0]].subtree_start] {
      identical(lanes[at], (old lanes)[at])
    }
  }

  claim if fails bad { @is_fair(bad) }

  if roots.is_empty() { return [] }
  var bounds: List<Int> = [@starts[@tree.nodes[roots[0]].subtree_start] - origin]
  for root in roots { bounds.push(@starts[Int(root) + 1] - origin) }

  outcomes = @attempt_each(edit lanes, origin, bounds, roots, depth)
  var updates = List<Update>()
  for outcome in take outcomes {
    match take outcome {
      :done(update) => updates.push(update)
      :failed(bad) => fail bad
    }
  }

  updates
}

// A subtree's failure is passed back as a value, since a proof can't follow a parallel pass that
// fails.
type Outcome = done(Update) | failed(BadPivot)

fn Job.attempt(self, edit lanes: [Lanes], root: Int, depth: ForkDepth) -> Outcome {
  spec first = @tree.nodes[root].subtree_start

  require 0 <= root < @tree.nodes.size
  claim if result is :failed(bad) {
    @is_fair(bad)
  } else {
    @have_passed(lanes, @starts[first], first, root + 1)
  }

  update = @factor_subtree(edit lanes, root, depth) catch e { return :failed(e) }
  :done(update)
}

// Subtree `at` has the part of `lanes` from `bounds[at]` up to the next bound.
fn Job.attempt_each(
  self,
  edit lanes: [Lanes],
  origin: Int,
  bounds: [Int],
  roots: [u32],
  depth: ForkDepth,
) -> List<Outcome> {
  proved require bounds.size == roots.size + 1
  proved require every at in 0..roots.size {
    roots[at] < @tree.nodes.size
      and bounds[at] == @starts[@tree.nodes[roots[at]].subtree_start] - origin
      and bounds[at + 1] == @starts[roots[at] + 1] - origin
  }

  claim result.size == roots.size
  claim every at in 0..lanes.size {
    if at < bounds[0] { identical(lanes[at], (old lanes)[at]) }
  }

  claim every at in 0..roots.size {
    if result[at] is :failed(bad) {
      @is_fair(bad)
    } else {
      @have_passed(lanes, origin, @tree.nodes[roots[at]].subtree_start, roots[at] + 1)
    }
  }

  // allow(may-not-terminate): it goes no deeper than max_fork_depth.
  parallel.map_parts(edit lanes, bounds, (at, edit part) => @attempt(edit part, roots[at], depth))
}

fn Job.factor_subtree(self, edit lanes: [Lanes], root: Int, depth: ForkDepth) -> Update
    fails BadPivot {
  spec first = @tree.nodes[root].subtree_start

  require 0 <= root < @tree.nodes.size
  claim if succeeds { @have_passed(lanes, @starts[first], first, root + 1) }
  claim if fails bad { @is_fair(bad) }

  top = @tree.nodes[root]
  if top.subtree_work < @grain or depth >= max_fork_depth {
    return @factor_in_order(edit lanes, root)
  }

  origin = @starts[top.subtree_start]
  split = @starts[root] - origin
  children = @tree.children.at(root)
  var update = Update(top.border_size), last_batch = List<Child>()
  prove @tree.are_siblings(children)
  prove every child in children { child < root }
  prove first <= root
    and if children.is_empty() {
      first == root
    } else {
      first == @tree.nodes[children[0]].subtree_start and children[children.size - 1] + 1 == root
    }

  spec var done = first
  for turn in 0..max(children.size.ceil_div(batch_size), 1) {
    invariant done
      == if turn == 0 or children.is_empty() {
        first
      } else {
        children[min(turn * batch_size, children.size) - 1] + 1
      }

    invariant done <= root and @have_passed(lanes, origin, first, done)

    start = turn * batch_size
    if start > 0 {
      front.absorb(edit lanes[split..], edit update, shape_of(top), last_batch.take())
    }

    batch = children[start..].first_items(batch_size)
    last_batch = place_children(
      @tree,
      top,
      batch,
      @factor_forest(edit lanes[..split], origin, batch, depth + 1),
    )
    spec done = if batch.is_empty() { done } else { batch[batch.size - 1] + 1 }
    prove @have_passed(lanes, origin, first, done)

    // The panel isn't touched until it's needed, since it would only take up memory.
    if start == 0 { put_entries(edit lanes[split..], @matrix, @tree, top) }
  }

  prove @have_passed(lanes, origin, first, root)
  @eliminate(edit lanes[split..@starts[root + 1] - origin], edit update, top, last_batch)
  update
}

// Factors a subtree a node at a time. Each node's children's updates are the last that are waiting.
fn Job.factor_in_order(self, edit lanes: [Lanes], root: Int) -> Update fails BadPivot {
  spec start = @tree.nodes[root].subtree_start

  require 0 <= root < @tree.nodes.size
  claim if succeeds { @have_passed(lanes, @starts[start], start, root + 1) }
  claim if fails bad { @is_fair(bad) }

  first = @tree.nodes[root].subtree_start
  var waiting = List<Update>()
  for index in first..root + 1 {
    invariant @have_passed(lanes, @starts[first], first, index)

    (node, children) = (@tree.nodes[index], @tree.children.at(index))
    edit panel = lanes[@starts[index] - @starts[first]..@starts[index + 1] - @starts[first]]
    put_entries(edit panel, @matrix, @tree, node)
    var update = Update(node.border_size)
    @eliminate(
      edit panel,
      edit update,
      node,
      place_children(@tree, node, children, waiting.split_off(waiting.size - children.size)),
    )
    waiting.push(update)
  }

  waiting.remove(0)
}

fn Job.eliminate(
  self,
  edit panel: [Lanes],
  edit update: Update,
  node: Node,
  take children: List<Child>,
) fails BadPivot {
  require node.end() <= @diagonals.size
  claim if succeeds {
    every column in 0..node.pivot_count {
      0 <= root_at(column) < panel.size
        and has_passed(
          panel[root_at(column)][column % height],
          @pivot_tolerance * @diagonals[node.first_pivot + column],
        )
    }
  }

  claim if fails bad { @is_fair(bad) }

  floors = @diagonals[node.first_pivot..node.end()].map(diagonal => @pivot_tolerance * diagonal)
  front.eliminate(edit panel, edit update, shape_of(node), children, floors) catch e {
    place = node.first_pivot + e.column
    fail BadPivot { unknown: @tree.unknown_at[place], pivot: e.pivot, diagonal: @diagonals[place] }
  }
}
