import random
import ./plain_dissection
import ./samples
import ./tree { Tree }

test "every vertex is ordered once" (size: u8, link_count: u8) {
  links = samples.random_links(size, 2 * Int(link_count), size)
  (graph, _) = samples.spring_graph(size, links)
  expect order(graph).sorted() == List.filled_by(graph.size(), vertex => vertex)
}

// George's ordering of a grid, which knows where the points are and cuts along the middle line.
fn by_straight_cuts(width: Int, left: Int, right: Int, top: Int, bottom: Int) -> List<Int> {
  if left == right or top == bottom { return [] }
  if right - left >= bottom - top {
    x = (left + right) / 2
    by_straight_cuts(width, left, x, top, bottom)
      + by_straight_cuts(width, x + 1, right, top, bottom)
      + List.filled_by(bottom - top, y => (top + y) * width + x)
  } else {
    y = (top + bottom) / 2
    by_straight_cuts(width, left, right, top, y)
      + by_straight_cuts(width, left, right, y + 1, bottom)
      + List.filled_by(right - left, x => y * width + left + x)
  }
}

test "a grid has less fill than straight cuts would give it" {
  (graph, members) = samples.spring_graph(63 * 63, samples.grid_links(63, 63))
  expect Tree(graph, members, order(graph)).entry_count()
    < Tree(graph, members, by_straight_cuts(63, 0, 63, 0, 63)).entry_count()
}

test "a star's hub goes last" {
  (graph, _) = samples.spring_graph(300, List.filled_by(300, leaf => (leaf, 0)))
  expect order(graph).last() == 0
}

// Links each of the first unknowns to all the others.
fn hub_links(hub_count: Int, size: Int) -> List<(Int, Int)> {
  List.filled_by(hub_count * size, link => (link / hub_count, link % hub_count))
}

fn fill_of(size: Int, links: [(Int, Int)]) -> Int {
  (graph, members) = samples.spring_graph(size, links)
  Tree(graph, members, order(graph)).entry_count()
}

test "a star with hundreds of hubs has next to no fill" {
  expect fill_of(4000, hub_links(310, 4000)) <= 311 * 4000
}

// That's what they would cost if they were eliminated last.
test "however many hubs are added to a system, each costs about one row of the factor" {
  set_time_limit(120s)
  count = each(1, 40, 290, 330)
  own = each(List<(Int, Int)>(), samples.grid_links(2500, 1), samples.grid_links(50, 50))
  size = count + 2500
  links = hub_links(count, size) + own.map(((a, b)) => (count + a, count + b))
  expect fill_of(size, links) <= (fill_of(2500, own) + count * size) * 5 / 4
}

test "many fairly long rows don't make a grid's factor dense" {
  set_time_limit(120s)
  count = each(1000, 700)
  links = samples.grid_links(200, 200) + samples.long_rows(40_000, count, 1500)
  expect fill_of(40_000 + count, links) < 45_000_000
}

// Any system can have them, and the order that's known to be good leaves them until last.
test "long rows of any length cost little more than they would if they were eliminated last" {
  set_time_limit(120s)
  var rng = random.new(each(0..12))
  size = 8000
  own = match rng.below(4) {
    0 => samples.grid_links(size, 1)
    1 => samples.grid_links(80, 100)
    2 => samples.grid_links(20, 20, 20)
    else => samples.grid_links(40, 100) + List.filled_by(4000, leaf => (leaf, 4000 + leaf))
  }

  count = 500 + rng.below(1000)
  lengths = [100 + rng.below(700), 100 + rng.below(700)]
  rows = samples.long_rows(size, count, lengths[0]).filter(((row, _)) => row % 2 == 0)
    + samples.long_rows(size, count, lengths[1], seed: 2).filter(((row, _)) => row % 2 == 1)
  if_last = fill_of(size, own) + count * (size + count / 2)
  expect fill_of(size + count, own + rows) <= if_last * 5 / 4
}

test "a bushy tree has little fill" {
  set_time_limit(120s)
  (size, branches) = each((500_000, 10), (1_000_000, 12))
  expect fill_of(size, samples.tree_links(size, branches)) < 20 * size
}

// A tree needs 2 entries for each unknown, and a front of 8 pivots stores some zeros too.
test "any tree has a few entries for each unknown, even with some more links" {
  set_time_limit(120s)
  var rng = random.new(each(0..16))
  (size, branches) = (50_000 + rng.below(100_000), 2 + rng.below(14))
  links = samples.tree_links(size, branches).map(((child, parent)) => {
    (child, if rng.below(100) == 0 { rng.below(child) } else { parent })
  })

  more = samples.random_links(size, 200 * rng.below(2), size)
  expect fill_of(size, links + more) <= 8 * size
}

fn has_plain_order(size: Int, links: [(Int, Int)], is_tripled: Bool = false) -> Bool {
  (graph, _) = samples.spring_graph(size, links, is_tripled)
  order(graph) == plain_dissection.order(graph)
}

test "the order is the plain method's" (width: u8, depth: u8, extra: u8, is_tripled: Bool) {
  (across, along) = (1 + Int(width % 24), 1 + Int(depth % 24))
  size = across * along + extra % 4 * 50
  links = samples.grid_links(across, along) + samples.random_links(size, extra, width)
  expect has_plain_order(size, links, is_tripled)
}

test "so is that of a block that's large enough for batches" {
  expect has_plain_order(17 * 17 * 17, samples.grid_links(17, 17, 17))
}

test "and that of a grid with hubs" {
  expect has_plain_order(1600, samples.grid_links(40, 40) + hub_links(310, 1600))
}

test "and that of a chain with long rows" {
  set_time_limit(120s)
  expect has_plain_order(4400, samples.grid_links(4000, 1) + samples.long_rows(4000, 400, 400))
}

test "and that of a bushy tree" {
  expect has_plain_order(5000, samples.tree_links(5000, each(8, 12, 700)))
}
