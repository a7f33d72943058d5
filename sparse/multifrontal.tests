import tasks
import ./factor { factor_by, tree_for }
import ./graph as graphs
import ./matrix { MatrixBuilder }
import ./pivots { default_pivot_tolerance }
import ./samples

fn tree_of(matrix: Matrix) -> Tree { tree_for(matrix.layout()) }

// Returns the factor without checking it for noise, and how many updates were left.
fn factor_with(matrix: Matrix, tree: Tree, grain: F64) -> (LowerFactor, Int) {
  var lower = LowerFactor(tree)
  diagonals = tree.unknown_at.map(unknown => matrix.at(unknown, unknown))
  job = Job {
    matrix,
    tree,
    starts: lower.starts,
    diagonals,
    pivot_tolerance: default_pivot_tolerance,
    grain,
  }

  updates = job.factor_forest(edit lower.lanes, 0, tree.roots, 0)
  (lower, updates.size)
}

test "how the tree is shared out changes no bit, and only the roots leave updates" (seed: u8) {
  links = samples.grid_links(15, 15) + samples.random_links(240, 20, seed)
  matrix = samples.springs(240, links)
  tree = tree_of(matrix)
  loads = List.filled_by(240, at => F64(at % 11) - 4.5)
  solutions = [0.0, 3e4, F64.infinity()].map(grain => {
    expect factor_with(matrix, tree, grain).1 == tree.roots.size
    factor_by(tree, matrix, grain: grain).solve(loads).map(value => value.bits())
  })

  expect solutions[0] == solutions[2] and solutions[1] == solutions[2]
}

test "of many bad pivots, the first in the order of elimination is named" {
  var builder = MatrixBuilder.new(400)
  for (row, column) in samples.grid_links(20, 20) { builder.add(row, column, -1.0) }
  for at in 0..400 {
    builder.add(at, at, if at % 37 == 5 { -1.0 } else { 5.0 })
  }

  matrix = builder.finish()
  tree = tree_of(matrix)
  first = try tree.unknown_at.first_where(unknown => unknown % 37 == 5)
  expect factor_with(matrix, tree, each(0.0, F64.infinity())) fails BadPivot { unknown, .. }
    and unknown == first
}

test "a tree that's taller than the forks go is factored" {
  matrix = samples.springs(1000, samples.grid_links(1000, 1))
  (graph, members) = graphs.of_pattern(matrix.layout())
  tree = Tree(graph, members, List.filled_by(1000, vertex => vertex))
  expect tree.nodes.size > max_fork_depth
  loads = List.filled(1000, 1.0)
  solution = factor_by(tree, matrix, grain: 0.0).solve(loads)
  expect (try matrix.relative_residual(solution, loads)) < 1e-15
}

// Each of the leaves is linked to all of the hubs, so it's a child of their front.
fn hubs_and_leaves(hubs: Int, leaves: Int) -> Matrix {
  samples.springs(
    hubs + leaves,
    List.filled_by(hubs * leaves, link => (link % hubs, hubs + link / hubs)),
  )
}

test "children that come in batches are added in the same order" {
  matrix = hubs_and_leaves(5, 100)
  tree = tree_of(matrix)
  expect tree.children.at(tree.nodes.size - 1).size > 2 * batch_size
  expect factor_with(matrix, tree, 0.0).0.lanes == factor_with(matrix, tree, F64.infinity()).0.lanes
}

test "updates are freed as they're absorbed" {
  matrix = hubs_and_leaves(64, 1200)
  tree = tree_of(matrix)
  limit = 12 << 20
  expect tree.nodes.sum(node => 4 * node.border_size * node.border_size) > limit
  expect tasks.isolated(limits: tasks.Limits { memory: limit }, () => {
    factor_by(tree, matrix).size()
  }) == matrix.size()
}
