import tasks
import ./matrix { MatrixBuilder }
import ./panel { least_shared_size }
import ./samples

fn tree_of(matrix: Matrix) -> Tree { tree_for(matrix.layout()) }

// Returns the factor without checking it for noise, and how many updates were left.
fn factor_with(matrix: Matrix, tree: Tree, grain: F64) -> (Factor, Int) {
  var triangle = Triangle(tree)
  diagonals = tree.unknown_at.map(unknown => matrix.at(unknown, unknown))
  job = Job {
    matrix,
    tree,
    starts: triangle.starts,
    diagonals,
    pivot_tolerance: default_pivot_tolerance,
    grain,
  }

  updates = job.factor_forest(edit triangle.lanes, 0, tree.roots, 0)
  plan = Plan(triangle)
  (Factor { triangle, plan }, updates.size)
}

test "how the tree is shared out changes no bit, and only the roots leave updates" (seed: u8) {
  links = samples.grid_links(15, 15) + samples.random_links(240, 20, seed)
  matrix = samples.springs(240, links)
  tree = tree_of(matrix)
  loads = List.filled_by(240, at => F64(at % 11) - 4.5)
  solutions = [0.0, 3e4, F64.infinity()].map(grain => {
    (factor, update_count) = factor_with(matrix, tree, grain)
    expect update_count == tree.roots.size
    factor.solve(loads).map(value => value.bits())
  })

  expect solutions[0] == solutions[2] and solutions[1] == solutions[2]
}

test "of many bad pivots, the first in the order of elimination is named" {
  var builder = MatrixBuilder.new(400)
  for (row, column) in samples.grid_links(20, 20) { builder.add(row, column, -1.0) }
  for at in 0..400 {
    builder.add(at, at, if at % 37 == 5 { -1.0 } else { 5.0 })
  }

  matrix = builder.finish()
  tree = tree_of(matrix)
  first = try tree.unknown_at.first_where(unknown => unknown % 37 == 5)
  expect factor_with(matrix, tree, each(0.0, F64.infinity())) fails BadPivot { unknown, .. }
    and unknown == first
}

test "a tree that's taller than the forks go is factored" {
  matrix = samples.springs(1000, samples.grid_links(1000, 1))
  (graph, members) = graphs.of_pattern(matrix.layout())
  tree = Tree(graph, members, List.filled_by(1000, vertex => vertex))
  expect tree.nodes.size > max_fork_depth
  loads = List.filled(1000, 1.0)
  solution = factor_with(matrix, tree, 0.0).0.solve(loads)
  expect (try matrix.relative_residual(solution, loads)) < 1e-15
}

// Each of the leaves is linked to all of the hubs, so it's a child of their front.
fn hubs_and_leaves(hubs: Int, leaves: Int) -> Matrix {
  samples.springs(
    hubs + leaves,
    List.filled_by(hubs * leaves, link => (link % hubs, hubs + link / hubs)),
  )
}

test "children that come in batches are added in the same order" {
  matrix = hubs_and_leaves(5, 100)
  tree = tree_of(matrix)
  expect tree.children.at(tree.nodes.size - 1).size > 2 * batch_size
  expect factor_with(matrix, tree, 0.0).0.triangle.lanes
    == factor_with(matrix, tree, F64.infinity()).0.triangle.lanes
}

test "updates are freed as they're absorbed" {
  matrix = hubs_and_leaves(64, 1200)
  tree = tree_of(matrix)
  limit = 12 << 20
  expect tree.nodes.sum(node => 4 * node.border_size * node.border_size) > limit
  expect tasks.isolated(limits: tasks.Limits { memory: limit }, () => {
    factor_with(matrix, tree, least_shared_work).0.size()
  }) == matrix.size()
}

// Factors a front at a time, on tables, and returns each front's columns of the factor by rows.
fn plain_factor(matrix: Matrix, tree: Tree) -> List<List<List<F64>>> {
  var fronts = List<List<List<F64>>>()
  for index, node in tree.nodes {
    places = List.filled_by(node.pivot_count, at => u32(node.first_pivot + at)) + tree.border(node)
    var dense = List.filled_by(places.size, row => List.filled_by(row + 1, column => {
      if column >= node.pivot_count { return 0.0 }
      matrix.at(tree.unknown_at[places[row]], tree.unknown_at[places[column]])
    }))

    for child in tree.children.at(index) {
      skipped = tree.nodes[child].pivot_count
      rows =
        tree.border(tree.nodes[child]).map(place => places.find(place) else panic("it's there"))
      for a, row in rows {
        for b, column in rows[..a + 1] {
          dense[row][column] += fronts[child][skipped + a][skipped + b]
        }
      }
    }

    for k in 0..node.pivot_count {
      dense[k][k] = dense[k][k].sqrt()
      for row in k + 1..dense.size {
        dense[row][k] /= dense[k][k]
        for column in k + 1..=row { dense[row][column] -= dense[row][k] * dense[column][k] }
      }
    }

    fronts.push(dense)
  }

  fronts
}

// Solves a node at a time. Products are summed by strips of eight rows, as the figures depend on
// that.
fn plain_solve(matrix: Matrix, tree: Tree, loads: [F64]) -> List<F64> {
  fronts = plain_factor(matrix, tree)
  var values = tree.unknown_at.map(unknown => loads[unknown])
  for index, node in tree.nodes {
    places = List.filled_by(node.pivot_count, at => u32(node.first_pivot + at)) + tree.border(node)
    for row, entries in fronts[index] {
      left = if row < node.pivot_count { row / 8 * 8 } else { node.pivot_count }
      var sum = 0.0
      for k in 0..left { sum += entries[k] * values[places[k]] }
      values[places[row]] -= sum
      if row >= node.pivot_count { continue }
      for k in left..row { values[places[row]] -= entries[k] * values[places[k]] }
      values[places[row]] /= entries[row]
    }
  }

  for index, node in reverse tree.nodes {
    (count, dense) = (node.pivot_count, fronts[index])
    places = List.filled_by(count, at => u32(node.first_pivot + at)) + tree.border(node)
    var tops = List.filled_by(node.border_size.ceil_div(8), strip => count + 8 * strip)
    for strip in reverse 0..count.ceil_div(8) { tops.push(8 * strip) }
    for top in tops {
      end = min(top + 8, if top < count { count } else { places.size })
      for at in reverse top..min(end, count) {
        for row in at + 1..end { values[places[at]] -= dense[row][at] * values[places[row]] }
        values[places[at]] /= dense[at][at]
      }

      for k in 0..min(top, count) {
        var sum = 0.0
        for row in top..end { sum += dense[row][k] * values[places[row]] }
        values[places[k]] -= sum
      }
    }
  }

  tree.place_of.map(place => values[place])
}

fn has_plain_bits(matrix: Matrix, grain: Int) -> Bool {
  Factor { triangle, .. } = take Factor(matrix)
  loads = List.filled_by(matrix.size(), at => F64(at % 11) - 4.5)
  expected = plain_solve(matrix, triangle.tree, loads)
  plan = Plan(triangle, grain)
  bits_of(Factor { triangle, plan }.solve(loads)) == bits_of(expected)
}

fn bits_of(values: [F64]) -> List<u64> { values.map(value => value.bits()) }

test "a solution has the plain method's bits, however it's shared out" (
  points: u8,
  link_count: u8,
  grain: u8,
) {
  size = Int(points % 60)
  links = samples.random_links(size, link_count, grain)
  matrix = if grain % 2 == 0 {
    samples.springs(3 * size, samples.in_threes(size, links))
  } else {
    samples.springs(size, links)
  }

  expect has_plain_bits(matrix, grain)
}

test "so does one whose panel is shared between threads" {
  set_time_limit(120s)

  // Two cliques overlap, so the larger is a front of 600 pivots and a border.
  var links = List<(Int, Int)>()
  for row in 0..790 {
    for column in (if row < 190 { 0 } else { 40 })..row { links.push((row, column)) }
  }

  matrix = samples.springs(790, links)
  expect tree_of(matrix).nodes.any(node => {
    node.border_size > 0 and shape_of(node).panel_size() >= least_shared_size
  })

  expect has_plain_bits(matrix, 1)
}
