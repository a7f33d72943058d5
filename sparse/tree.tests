import random
import ./dissection
import ./graph as graphs
import ./matrix { Matrix }
import ./plain_tree
import ./samples

// Which entries of the factor can be other than zero, found by eliminating on a dense table.
fn plain_fill(matrix: Matrix, unknown_at: [u32]) -> List<List<Bool>> {
  var filled = unknown_at.map(row => unknown_at.map(column => matrix.at(row, column) != 0.0))
  for k in 0..filled.size {
    for row in k + 1..filled.size {
      if not filled[row][k] { continue }
      for column in k + 1..row {
        if filled[column][k] { filled[row][column] = true }
      }
    }
  }

  filled
}

fn count_below_diagonal(filled: [List<Bool>]) -> Int {
  List.filled_by(filled.size, row => filled[row][..row].count(is_filled => is_filled)).sum()
}

test "the fronts hold all the fill of any order" (points: u8, link_count: u8, is_tripled: Bool) {
  size = Int(points % 24)
  links = samples.random_links(size, link_count % 64, link_count)
  matrix = samples.springs_between(size, links, is_tripled)
  (graph, members) = graphs.of_pattern(matrix.layout())
  var order = List.filled_by(graph.size(), vertex => vertex), rng = random.new(points)
  rng.shuffle(edit order)
  tree = Tree(graph, members, order)
  expect tree.unknown_at.sorted() == List.filled_by(matrix.size(), unknown => u32(unknown))

  filled = plain_fill(matrix, tree.unknown_at)
  as_asked = plain_fill(matrix, order.flat_map(vertex => members.at(vertex).list()))
  expect count_below_diagonal(filled) == count_below_diagonal(as_asked)

  var next_pivot = 0, unabsorbed = List<u32>()
  for index, node in tree.nodes {
    expect node.first_pivot == next_pivot
    next_pivot += node.pivot_count
    later = List.filled_by(matrix.size() - next_pivot, offset => u32(next_pivot + offset))
    expect tree.border(node)
      == later.filter(row => filled[row][node.first_pivot..next_pivot].has(true))

    expect unabsorbed.split_off(unabsorbed.size - tree.children.at(index).size)
      == tree.children.at(index)
    unabsorbed.push(u32(index))
    for child in tree.children.at(index) {
      expect tree.border(tree.nodes[child]).all(row => {
        node.first_pivot <= row < next_pivot or tree.border(node).has(row)
      })
    }
  }

  expect next_pivot == matrix.size() and unabsorbed == tree.roots
  expect tree.roots.all(root => tree.border(tree.nodes[root]).is_empty())
}

test "a chain is merged into fronts of one strip" {
  (graph, members) = samples.spring_graph(24, samples.grid_links(24, 1))
  tree = Tree(graph, members, List.filled_by(24, vertex => vertex))
  expect tree.nodes.map(node => node.pivot_count) == [8, 8, 8]
  expect tree.nodes.map(node => tree.border(node).list()) == [[8], [16], []]
  expect tree.entry_count() == 3 * 36 + 2 * 8
}

test "the tree is the one that the plain builder makes" (points: u8, link_count: u8, seed: u8) {
  size = Int(points)
  links = samples.random_links(size, 2 * Int(link_count), seed)
  (graph, members) = samples.spring_graph(size, links, is_tripled: seed % 2 == 0)
  var order = List.filled_by(graph.size(), vertex => vertex), rng = random.new(seed)
  if seed % 3 == 0 { order = dissection.order(graph) } else { rng.shuffle(edit order) }
  (tree, plain) = (Tree(graph, members, order), plain_tree.Tree(graph, members, order))
  expect widened(tree.unknown_at) == plain.unknown_at and widened(tree.place_of) == plain.place_of
  expect widened(tree.roots) == plain.roots and tree.nodes.size == plain.nodes.size
  for index, node in tree.nodes {
    expect plain.nodes[index] == plain_tree.Node {
      first_pivot: node.first_pivot,
      pivot_count: node.pivot_count,
      border: widened(tree.border(node)),
      children: widened(tree.children.at(index)),
    }
  }
}

fn widened(numbers: [u32]) -> List<Int> { numbers.map(number => Int(number)) }

// Nodes 0 and 1 are the children of node 2. Each has one pivot, and the children's borders have
// 2's.
const fork: List<Node> = List.filled_by(3, index => Node {
  first_pivot: index,
  pivot_count: 1,
  border_start: index,
  border_size: Int(index < 2),
  subtree_start: index % 2,
  subtree_work: 0.0,
})

test "the check on a tree refuses an order that repeats or drops an unknown" (
  unknown_at: [u8; 3],
  place_of: [u8; 3],
) {
  (unknowns, places) = (unknown_at.map(each => u32(each % 4)), place_of.map(each => u32(each % 3)))
  if are_inverses(unknowns, places) { expect unknowns.sorted() == [0, 1, 2] }
  expect are_inverses([2, 0, 1], [1, 2, 0]) and not are_inverses([2, 0, 1], [2, 0, 1])
}

test "it refuses nodes that are missing, repeated or out of order" {
  expect share_out(fork, 3) and not share_out(fork, 4) and not share_out([fork[0], fork[2]], 3)
  expect is_forest(fork, [0, 1], 0, 2) and is_forest(fork, [2], 0, 3)
  children: List<u32> = each([], [0], [1], [1, 0], [0, 0, 1], [0, 1, 2])
  expect not is_forest(fork, children, 0, 2)
}

test "it refuses a border that leads back, or that nothing would absorb" {
  expect borders_lead_up(fork, [2], [2, 2], 3)
  expect not borders_lead_up(fork, [2], [2, each(0, 1, 3)], 3)
  expect not borders_lead_up(fork, [1], [2, 2], 3)
}
