import random
import ./graph as graphs
import ./matrix { Matrix }
import ./samples

// Which entries of the factor can be other than zero, found by eliminating on a dense table.
fn plain_fill(matrix: Matrix, unknown_at: [Int]) -> List<List<Bool>> {
  var filled = unknown_at.map(row => unknown_at.map(column => matrix.at(row, column) != 0.0))
  for k in 0..filled.size {
    for row in k + 1..filled.size {
      if not filled[row][k] { continue }
      for column in k + 1..row {
        if filled[column][k] { filled[row][column] = true }
      }
    }
  }

  filled
}

fn count_below_diagonal(filled: [List<Bool>]) -> Int {
  List.filled_by(filled.size, row => filled[row][..row].count(is_filled => is_filled)).sum()
}

test "the fronts hold all the fill of any order" (points: u8, link_count: u8, is_tripled: Bool) {
  size = Int(points % 24)
  links = samples.random_links(size, link_count % 64, link_count)
  matrix = if is_tripled {
    samples.springs(3 * size, samples.in_threes(size, links))
  } else {
    samples.springs(size, links)
  }

  (graph, members) = graphs.of_pattern(matrix.layout())
  var order = List.filled_by(graph.size(), vertex => vertex), rng = random.new(points)
  rng.shuffle(edit order)
  tree = Tree(graph, members, order)
  expect tree.unknown_at.sorted() == List.filled_by(matrix.size(), unknown => unknown)

  filled = plain_fill(matrix, tree.unknown_at)
  as_asked = plain_fill(matrix, order.flat_map(vertex => members.at(vertex).map(each => Int(each))))
  expect count_below_diagonal(filled) == count_below_diagonal(as_asked)

  var next_pivot = 0, unabsorbed = List<Int>()
  for index, node in tree.nodes {
    expect node.first_pivot == next_pivot
    next_pivot += node.pivot_count
    later = List.filled_by(matrix.size() - next_pivot, offset => next_pivot + offset)
    expect node.border == later.filter(row => filled[row][node.first_pivot..next_pivot].has(true))

    expect unabsorbed.split_off(unabsorbed.size - node.children.size) == node.children
    unabsorbed.push(index)
    for child in node.children {
      expect tree.nodes[child].border.all(row => {
        node.first_pivot <= row < next_pivot or node.border.has(row)
      })
    }
  }

  expect next_pivot == matrix.size() and unabsorbed == tree.roots
  expect tree.roots.all(root => tree.nodes[root].border.is_empty())
}

test "a chain is merged into fronts of one strip" {
  (graph, members) = graphs.of_pattern(samples.springs(24, samples.grid_links(24, 1)).layout())
  tree = Tree(graph, members, List.filled_by(24, vertex => vertex))
  expect tree.nodes.map(node => node.pivot_count) == [8, 8, 8]
  expect tree.nodes.map(node => node.border) == [[8], [16], []]
  expect tree.entry_count() == 3 * 36 + 2 * 8
}
