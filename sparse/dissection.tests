import ./graph as graphs
import ./samples
import ./tree { Tree }

test "every vertex is ordered once" (size: u8, link_count: u8) {
  links = samples.random_links(size, 2 * Int(link_count), size)
  (graph, _) = graphs.of_pattern(samples.springs(size, links).layout())
  expect order(graph).sorted() == List.filled_by(graph.size(), vertex => vertex)
}

// George's ordering of a grid, which knows where the points are and cuts along the middle line.
fn by_straight_cuts(width: Int, left: Int, right: Int, top: Int, bottom: Int) -> List<Int> {
  if left == right or top == bottom { return [] }
  if right - left >= bottom - top {
    x = (left + right) / 2
    by_straight_cuts(width, left, x, top, bottom)
      + by_straight_cuts(width, x + 1, right, top, bottom)
      + List.filled_by(bottom - top, y => (top + y) * width + x)
  } else {
    y = (top + bottom) / 2
    by_straight_cuts(width, left, right, top, y)
      + by_straight_cuts(width, left, right, y + 1, bottom)
      + List.filled_by(right - left, x => y * width + left + x)
  }
}

test "a grid has less fill than straight cuts would give it" {
  (graph, members) =
    graphs.of_pattern(samples.springs(63 * 63, samples.grid_links(63, 63)).layout())
  expect Tree(graph, members, order(graph)).entry_count()
    < Tree(graph, members, by_straight_cuts(63, 0, 63, 0, 63)).entry_count()
}

test "a star's hub goes last" {
  (graph, _) =
    graphs.of_pattern(samples.springs(300, List.filled_by(300, leaf => (leaf, 0))).layout())
  expect order(graph).last() == 0
}
