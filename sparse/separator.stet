// Finds a light set of vertices whose removal cuts a connected graph in two. It coarsens the graph,
// grows a separator in the smallest version, and improves it in each finer one.
import random { Rng }
import ./coarsening
import ./graph { Edge, Graph }

// A graph of this many vertices isn't coarsened any further.
const coarsest_size = 80

// The best of this many separators is kept, each grown from a vertex of its own.
const seed_count = 5

// A pass gives up after this many moves that haven't improved on its best cut, or fewer if the
// separator is small.
const max_patience = 300

pub type Side = left | right | separator

// No edge joins the left to the right, and neither weighs more than `max_side`.
pub type Cut { pub readonly sides: List<Side>, weights: [Int; 3], max_side: Int }

pub fn find(graph: Graph, edit rng: Rng) -> Cut {
  require graph.size() > 0

  total = graph.weights.sum()
  if graph.size() > coarsest_size {
    (coarse, merged_into) = coarsening.coarsen(graph, 2 * total / coarsest_size, edit rng)

    // Some graphs, such as a star, have few pairs to merge.
    if coarse.size() <= graph.size() * 9 / 10 {
      // allow(may-not-terminate): each graph is smaller than the last by a tenth or more.
      coarse_cut = find(coarse, edit rng)
      var cut = Cut { ..coarse_cut, sides: merged_into.map(vertex => coarse_cut.sides[vertex]) }
      cut.refine(graph)
      return cut
    }
  }

  best_of(seed_count, () => {
    var cut = grow(graph, total, rng.below(graph.size()))
    cut.refine(graph)
    cut
  })
}

fn best_of(count: Int, attempt: fn() -> Cut) -> Cut {
  var best = attempt()
  for _ in 1..count {
    cut = attempt()
    if cut.cost() < best.cost() { best = cut }
  }

  best
}

fn Cut.weight(self, side: Side) -> Int { @weights[Int(side)] }

// A lighter separator is better, and then a more even cut.
fn Cut.cost(self) -> (Int, Int) {
  (@weight(:separator), (@weight(:left) - @weight(:right)).abs())
}

fn Cut.put(edit self, graph: Graph, vertex: Int, side: Side) {
  @weights[Int(@sides[vertex])] -= graph.weights[vertex]
  @weights[Int(side)] += graph.weights[vertex]
  @sides[vertex] = side
}

fn Cut.has_room(self, side: Side, weight: Int) -> Bool { @weight(side) + weight <= @max_side }

// Grows the left side outward from a seed, until it's as heavy as the right.
fn grow(graph: Graph, total: Int, seed: Int) -> Cut {
  var cut = Cut {
    sides: List.filled(graph.size(), Side.right),
    weights: [0, total, 0],
    max_side: total * 3 / 5,
  }

  var frontier = Deque<Int>()
  cut.put(graph, seed, :separator)
  frontier.push_back(seed)
  while cut.weight(:left) < cut.weight(:right) and frontier.pop_front() is some(vertex) {
    if not cut.has_room(:left, graph.weights[vertex]) { continue }
    cut.put(graph, vertex, :left)
    for edge in graph.edges_of(vertex) {
      if cut.sides[edge.to] != :right { continue }
      cut.put(graph, edge.to, :separator)
      frontier.push_back(edge.to)
    }
  }

  cut
}

// Pushes the separator toward each side in turn, until neither helps.
fn Cut.refine(edit self, graph: Graph) {
  var to = if @weight(:left) < @weight(:right) { Side.left } else { Side.right }
  var gains = List.filled(graph.size(), 0), idle_passes = 0
  while idle_passes < 2 {
    before = @cost()
    @shift(graph, to, edit gains)
    idle_passes = if @cost() < before { 0 } else { idle_passes + 1 }
    to = opposite(to)
  }
}

fn opposite(side: Side) -> Side {
  if side == :left { :right } else { :left }
}

// Moving `vertex` out of the separator would make that lighter by `gain`.
data Move { gain: Int, turn: Int, vertex: Int }

// The latest of equal moves goes first, which keeps a pass working at one place.
fn is_better(a: Move, b: Move) -> Bool { a.gain > b.gain or (a.gain == b.gain and a.turn > b.turn) }

// One pass of Fiduccia and Mattheyses's method. It moves vertices from the separator to one side,
// best first, and each pulls its neighbours on the other side into the separator. It goes on
// through moves that make the cut worse, and then undoes those that came after the best.
fn Cut.shift(edit self, graph: Graph, to: Side, edit gains: [Int]) {
  from = opposite(to)
  var moves = Heap<Move>(), turn = 0
  for vertex, side in @sides {
    if side != :separator { continue }
    gains[vertex] = @gain(graph, vertex, from)
    moves.push(Move { gain: gains[vertex], turn, vertex }, is_better)
    turn += 1
  }

  patience = min(3 * moves.size, max_patience)
  var undo = List<(Int, Side)>(), best = @cost(), idle_moves = 0
  while idle_moves < patience and moves.pop(is_better) is some(Move { vertex, .. }) {
    // A gain only rises, so a vertex's older moves come up after it has gone.
    if @sides[vertex] != :separator or not @has_room(to, graph.weights[vertex]) { continue }
    @put(graph, vertex, to)
    undo.push((vertex, :separator))
    for edge in graph.edges_of(vertex) {
      pulled = Int(edge.to)
      if @sides[pulled] != from { continue }
      @put(graph, pulled, :separator)
      undo.push((pulled, from))
      gains[pulled] = @gain(graph, pulled, from)
      moves.push(Move { gain: gains[pulled], turn, vertex: pulled }, is_better)
      turn += 1
      for Edge { to: neighbour, .. } in graph.edges_of(pulled) {
        if @sides[neighbour] != :separator { continue }
        gains[neighbour] += graph.weights[pulled]
        moves.push(Move { gain: gains[neighbour], turn, vertex: neighbour }, is_better)
        turn += 1
      }
    }

    idle_moves += 1
    if @cost() < best {
      (best, idle_moves) = (@cost(), 0)
      undo.clear()
    }
  }

  for (vertex, side) in reverse undo { @put(graph, vertex, side) }
}

fn Cut.gain(self, graph: Graph, vertex: Int, from: Side) -> Int {
  graph.weights[vertex] - graph.edges_of(vertex)
    .sum(edge => if @sides[edge.to] == from { graph.weights[edge.to] } else { 0 })
}
