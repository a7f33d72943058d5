// Solves with the triangular factor, with independent subtrees on separate threads. Each value
// still gets the same subtractions in the same order as it would on one thread.
import parallel
import ./front { Shape }
import ./panel { Panel, Sums }
import ./strips { Lanes, height }
import ./tree { Node, Tree }

// A subtree with fewer columns of strips than this stays on one thread.
const least_shared_subtree_size = 1 << 13

// So does one that has less than one part in this many of the factor.
const share_count = 64

// Subtrees this far down stay on one thread, so that a tall tree can't overflow the stack.
pub const max_fork_depth = 64

pub type ForkDepth = Int where 0 <= it <= max_fork_depth

// The whole lower triangular factor, L. Its panels are in the order of the nodes, so each subtree's
// are together.
pub data LowerFactor { tree: Tree, starts: List<Size>, lanes: List<Lanes> }

// Whether there's a start for each node and one for the end, and no two panels overlap.
pub spec fn are_starts(starts: [Int], tree: Tree) -> Bool {
  starts.size == tree.nodes.size + 1 and starts[0] == 0 and every b in 0..starts.size {
    every a in 0..b { starts[a] <= starts[b] }
  }
}

// Returns a factor of zeros.
pub fn LowerFactor.new(take tree: Tree) -> LowerFactor {
  claim identical(result.tree, tree) and are_starts(result.starts, tree)

  var starts: List<Size> = [0]
  starts.reserve_exact(tree.nodes.size)
  for index, node in tree.nodes { starts.push(starts[index] + shape_of(node).panel_size()) }

  // Solving backward reads a little past the end of a panel.
  lanes = List.filled(starts[tree.nodes.size] + height, [0.0; height])
  LowerFactor { tree, starts, lanes }
}

pub inline fn shape_of(node: Node) -> Shape {
  Shape { pivot_count: node.pivot_count, border_size: node.border_size }
}

inline fn LowerFactor.panel(self, index: Int) -> Panel {
  Panel { factor: @lanes, start: @starts[index], shape: shape_of(@tree.nodes[index]) }
}

// How the tree is shared out. Going backward, a task is given the values of the pivots of the nodes
// above it, from the root's down, and `slot_of` says where each place is among those.
pub type Plan { top: Task, slot_of: List<u32> }

// Some whole subtrees. The tasks `below` run side by side, and leave the nodes from `own` up to
// `end`. `bounds` has the first place of each of those tasks, then of its own nodes, counted from
// `first`.
type Task { first: Size, own: Size, end: Size, below: List<Task>, bounds: List<Int> }
  where bounds.size == below.size + 1

pub fn Plan.new(lower: LowerFactor, grain: Int? = none) -> Plan {
  least = grain else max(lower.lanes.size / share_count, least_shared_subtree_size)
  var slot_of = List.filled(lower.tree.place_of.size, u32(0))
  var below = tasks_for(lower, lower.tree.roots, least, 0, 0, edit slot_of)
  if below.size == 1 { return Plan { top: below.remove(0), slot_of } }
  count = lower.tree.nodes.size
  Plan { top: Task.of(below, count, count, slot_of.size), slot_of }
}

// `own_place` is the first pivot of node `own`.
fn Task.of(take below: List<Task>, own: Size, end: Size, own_place: Size) -> Task {
  first = below.first()?.first else own_place
  bounds = below.map(task => task.first - first) + [own_place - first]
  Task { first, own, end, below, bounds }
}

// Gives each large subtree a task that forks, and gathers its small neighbours into tasks that
// don't.
fn tasks_for(
  lower: LowerFactor,
  roots: [u32],
  grain: Int,
  depth: ForkDepth,
  slot_count: Int,
  edit slot_of: [u32],
) -> List<Task> {
  LowerFactor { tree, starts, .. } = lower
  var tasks = List<Task>()
  for root in roots {
    (node, end) = (tree.nodes[root], Int(root) + 1)
    if starts[end] - starts[node.subtree_start] >= grain and depth < max_fork_depth {
      for pivot in 0..node.pivot_count {
        slot_of[node.first_pivot + pivot] = u32(slot_count + pivot)
      }

      // allow(may-not-terminate): it goes no deeper than max_fork_depth.
      below = tasks_for(
        lower,
        tree.children.at(root),
        grain,
        depth + 1,
        slot_count + node.pivot_count,
        edit slot_of,
      )
      tasks.push(Task.of(below, root, end, node.first_pivot))
    } else if edit tasks.last() is some(last)
        and last.below.is_empty()
        and starts[end] - starts[last.own] < grain {
      last.end = end
    } else {
      tasks.push(Task.of([], node.subtree_start, end, tree.nodes[node.subtree_start].first_pivot))
    }
  }

  tasks
}

// What a node has still to subtract from the values of places in other tasks. `amounts[next]` is
// for the place that the tree's borders have at `start + next`.
type Debt<n> { start: Size, next: Size, amounts: List<[F64; n]> }

// Solves L y = b in place, in the order of elimination, for `n` loads at once.
pub fn LowerFactor.solve_forward<n>(self, plan: Plan, edit values: [[F64; n]]) {
  _ = @forward(plan.top, edit values)
}

// `values` has the task's places. Returns its nodes' debts, in their order.
fn LowerFactor.forward<n>(self, task: Task, edit values: [[F64; n]]) -> List<Debt<n>> {
  (first, end) = (task.first, task.first + values.size)
  var debts = List<Debt<n>>()
  if not task.below.is_empty() {
    // allow(may-not-terminate): the tasks form a tree.
    owed = parallel.map_parts(
      edit values,
      task.bounds,
      (at, edit part) => @forward(task.below[at], edit part),
    )
    for some_debts in take owed {
      for unpaid in take some_debts {
        var debt = unpaid
        (places, amounts) =
          (@tree.borders[debt.start..debt.start + debt.amounts.size], debt.amounts[..])
        var next = debt.next
        while next < places.size and places[next] < end {
          for load in 0..n { values[places[next] - first][load] -= amounts[next][load] }
          next += 1
        }

        debt.next = next
        if next < places.size { debts.push(debt) }
      }
    }
  }

  var effects = List<Sums<n>>()
  for index in task.own..task.end {
    (node, panel) = (@tree.nodes[index], @panel(index))
    effects.grow_to(panel.shape.tail_strips(), [[0.0; height]; n])
    edit pivots = values[node.first_pivot - first..node.end() - first]
    panel.solve_forward(edit pivots, edit effects[..panel.shape.tail_strips()])
    border = @tree.border(node)
    inside = count_below(border, end)
    for row, place in border[..inside] {
      for load in 0..n {
        values[place - first][load] -= effects[row / height][load][row % height]
      }
    }

    if inside == border.size { continue }
    var amounts = List.filled(border.size - inside, [0.0; n])
    for at, edit amount in amounts {
      row = inside + at
      for load in 0..n { amount[load] = effects[row / height][load][row % height] }
    }

    debts.push(Debt { start: node.border_start + inside, next: 0, amounts })
  }

  debts
}

inline fn count_below(border: [u32], end: Int) -> Int {
  if border.last() is some(last) and last < end {
    border.size
  } else {
    border.partition_point(place => place < end)
  }
}

// Solves Lᵀ x = y in place, in the order of elimination.
pub fn LowerFactor.solve_backward(self, plan: Plan, edit values: [[F64; 1]]) {
  @backward(plan.top, plan.slot_of, [], edit values)
}

fn LowerFactor.backward(
  self,
  task: Task,
  slot_of: [u32],
  above: [[F64; 1]],
  edit values: [[F64; 1]],
) {
  (first, end) = (task.first, task.first + values.size)
  var scratch = List<Lanes>()
  for index in reverse task.own..task.end {
    (node, panel) = (@tree.nodes[index], @panel(index))
    (split, count) =
      (panel.shape.head_strips(), panel.shape.head_strips() + panel.shape.tail_strips())
    scratch.grow_to(count, [0.0; height])
    scratch[count - 1] = [0.0; height]
    border = @tree.border(node)
    inside = count_below(border, end)
    for row, place in border[..inside] {
      scratch[split + row / height][row % height] = values[place - first][0]
    }

    for row in inside..border.size {
      scratch[split + row / height][row % height] = above[slot_of[border[row]]][0]
    }

    edit pivots = values[node.first_pivot - first..node.end() - first]
    for row, value in pivots { scratch[row / height][row % height] = value[0] }
    panel.solve_backward(edit scratch[..split], scratch[split..count])
    for row, edit value in pivots { value[0] = scratch[row / height][row % height] }
  }

  if task.below.is_empty() { return }
  var known = copy above
  known.extend(values[task.bounds[task.below.size]..])

  // allow(may-not-terminate): the tasks form a tree.
  parallel.parts(
    edit values,
    task.bounds,
    (at, edit part) => @backward(task.below[at], slot_of, known, edit part),
  )
}
