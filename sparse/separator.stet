// Finds a light set of vertices whose removal cuts a connected graph in two. It coarsens the graph,
// grows a separator in the smallest version, and improves it in each finer one.
import random { Rng }
import ./coarsening
import ./graph { Graph }
import ./moves { Moves }

// A graph of this many vertices isn't coarsened any further.
const coarsest_size = 80

// The best of this many separators is kept, each grown from a vertex of its own.
const seed_count = 5

// A pass gives up after this many moves that haven't improved on its best cut, or fewer if the
// separator is small.
const max_patience = 300

pub type Side = left | right | separator

// No edge joins the left to the right, and neither weighs more than `max_side`.
pub type Cut { pub readonly sides: List<Side>, weights: [Int; 3], max_side: Int }

// Returns none if the graph isn't connected. Its edges all have to weigh 1.
pub fn find(graph: Graph, edit rng: Rng) -> Cut? {
  require graph.size() > 0

  total = graph.weights.sum()
  var moves = Moves(total)
  find_in(graph, total, 1, edit moves, edit rng)
}

// No edge is heavier than `heaviest`.
fn find_in(graph: Graph, total: Int, heaviest: u32, edit moves: Moves, edit rng: Rng) -> Cut? {
  if graph.size() > coarsest_size {
    (coarse, merged_into) = coarsening.coarsen(graph, 2 * total / coarsest_size, heaviest, edit rng)

    // A graph whose vertices are heavy or isolated has few pairs to merge.
    if coarse.size() <= graph.size() * 9 / 10 {
      // allow(may-not-terminate): each graph is smaller than the last by a tenth or more.
      coarse_cut = try find_in(coarse, total, u32.max_value(), edit moves, edit rng)
      var cut = Cut { ..coarse_cut, sides: merged_into.map(vertex => coarse_cut.sides[vertex]) }
      cut.refine(graph, edit moves)
      return cut
    }
  }

  // Merging neither joins components nor parts them, and this graph is the smallest.
  if graph.components().1 > 1 { return none }
  best_of(seed_count, () => {
    var cut = grow(graph, total, rng.below(graph.size()))
    cut.refine(graph, edit moves)
    cut
  })
}

fn best_of(count: Int, attempt: fn() -> Cut) -> Cut {
  var best = attempt()
  for _ in 1..count {
    cut = attempt()
    if cut.cost() < best.cost() { best = cut }
  }

  best
}

pub fn Cut.weight(self, side: Side) -> Int { @weights[Int(side)] }

// A lighter separator is better, and then a more even cut.
fn Cut.cost(self) -> (Int, Int) {
  (@weight(:separator), (@weight(:left) - @weight(:right)).abs())
}

inline fn Cut.put(edit self, graph: Graph, vertex: Int, side: Side) {
  @weights[Int(@sides[vertex])] -= graph.weights[vertex]
  @weights[Int(side)] += graph.weights[vertex]
  @sides[vertex] = side
}

fn Cut.has_room(self, side: Side, weight: Int) -> Bool { @weight(side) + weight <= @max_side }

// Grows the left side outward from a seed, until it's as heavy as the right.
fn grow(graph: Graph, total: Int, seed: Int) -> Cut {
  var cut = Cut {
    sides: List.filled(graph.size(), Side.right),
    weights: [0, total, 0],
    max_side: total * 3 / 5,
  }

  var frontier = Deque<Int>()
  cut.put(graph, seed, :separator)
  frontier.push_back(seed)
  while cut.weight(:left) < cut.weight(:right) and frontier.pop_front() is some(vertex) {
    if not cut.has_room(:left, graph.weights[vertex]) { continue }
    cut.put(graph, vertex, :left)
    for edge in graph.edges_of(vertex) {
      if cut.sides[edge.to] != :right { continue }
      cut.put(graph, edge.to, :separator)
      frontier.push_back(edge.to)
    }
  }

  cut
}

// Pushes the separator toward each side in turn, until neither helps.
fn Cut.refine(edit self, graph: Graph, edit moves: Moves) {
  var to = if @weight(:left) < @weight(:right) { Side.left } else { Side.right }
  var idle_passes = 0
  while idle_passes < 2 {
    before = @cost()
    @shift(graph, to, edit moves)
    idle_passes = if @cost() < before { 0 } else { idle_passes + 1 }
    to = opposite(to)
  }
}

fn opposite(side: Side) -> Side {
  if side == :left { :right } else { :left }
}

// One pass of Fiduccia and Mattheyses's method. It moves vertices from the separator to one side,
// best first, and each pulls its neighbours on the other side into the separator. It goes on
// through moves that make the cut worse, and then undoes those that came after the best.
fn Cut.shift(edit self, graph: Graph, to: Side, edit moves: Moves) {
  from = opposite(to)
  moves.start(graph.size())
  for vertex, side in @sides {
    if side == :separator { moves.set(vertex, gain(graph, @sides, vertex, from)) }
  }

  patience = min(3 * moves.count(), max_patience)
  var undo = List<(u32, Side)>(), best = @cost(), idle_moves = 0, found = List<u32>()
  while idle_moves < patience and moves.pop(each => @sides[each] == :separator) is some(vertex) {
    if not @has_room(to, graph.weights[vertex]) { continue }
    @put(graph, vertex, to)
    undo.push((vertex, :separator))
    for edge in graph.edges_of(vertex) {
      if @sides[edge.to] != from { continue }
      @put(graph, edge.to, :separator)
      undo.push((edge.to, from))
      pull(graph, @sides, edge.to, from, edit moves, edit found)
    }

    idle_moves += 1
    if @cost() < best {
      (best, idle_moves) = (@cost(), 0)
      undo.clear()
    }
  }

  for (vertex, side) in reverse undo { @put(graph, vertex, side) }
}

// How much lighter the separator would be if a vertex left it, and pulled in its neighbours.
inline fn gain(graph: Graph, sides: [Side], vertex: Int, from: Side) -> Int {
  var pulled = 0
  for edge in graph.edges_of(vertex) {
    pulled += graph.weights[edge.to] * Int(sides[edge.to] == from)
  }

  graph.weights[vertex] - pulled
}

// Adds the move of a vertex that has joined the separator, and raises its neighbours' there. Sides
// are hard to predict, so those neighbours are listed in `found` without branching.
fn pull(
  graph: Graph,
  sides: [Side],
  vertex: Int,
  from: Side,
  edit moves: Moves,
  edit found: List<u32>,
) {
  require sides.size == graph.weights.size

  edges = graph.edges_of(vertex)
  if found.size < edges.size { found.grow_to(2 * edges.size, 0) }
  var pulled = 0, count = 0
  for edge in edges {
    side = sides[edge.to]
    pulled += graph.weights[edge.to] * Int(side == from)
    found[count] = edge.to
    count += Int(side == :separator)
  }

  weight = graph.weights[vertex]
  moves.set(vertex, weight - pulled)
  moves.raise(found[..count], weight)
}
