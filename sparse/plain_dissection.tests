// Nested dissection, written plainly. The fast code has to give the same order.
import random { Rng }
import ./graph as graphs { Edge }
import ./minimum_degree

type Graph { edges: List<List<Edge>> = [], weights: List<Int> = [] }

fn Graph.new() -> Graph { Graph {} }

fn Graph.size(self) -> Size { @weights.size }

fn Graph.edges_of(self, vertex: Int) -> [Edge] { @edges[vertex] }

fn Graph.add_vertex(edit self, weight: Int, edges: [Edge]) {
  @edges.push(edges.list())
  @weights.push(weight)
}

// Returns the number of each vertex's connected component, and how many there are.
fn Graph.components(self) -> (List<Int>, Int) {
  var component_of = List.filled(@size(), -1), count = 0, waiting = List<Int>()
  for start in 0..@size() {
    if component_of[start] >= 0 { continue }
    component_of[start] = count
    waiting.push(start)
    while waiting.pop() is some(vertex) {
      for edge in @edges_of(vertex) {
        if component_of[edge.to] >= 0 { continue }
        component_of[edge.to] = count
        waiting.push(edge.to)
      }
    }

    count += 1
  }

  (component_of, count)
}

// A part with no more vertices than this is ordered by minimum degree instead.
const leaf_size = 128

// Some of a graph's vertices, with the edges between them. `vertices` has their original numbers.
type Part { graph: Graph, vertices: List<Int> }

// Lists the vertices in the order in which to eliminate them.
pub fn order(whole: graphs.Graph) -> List<Int> {
  var graph = Graph()
  for vertex, weight in whole.weights { graph.add_vertex(weight, whole.edges_of(vertex)) }
  dissect(whole, Part { graph, vertices: List.filled_by(graph.size(), vertex => vertex) })
}

fn dissect(whole: graphs.Graph, part: Part) -> List<Int> {
  if part.vertices.size <= leaf_size { return minimum_degree.order(whole, part.vertices) }

  (component_of, count) = part.graph.components()

  if count > 1 { return dissect_each(whole, part.split(component_of, count)) }

  // Each part has its own generator, so its cut doesn't depend on when the others are made.
  var rng = random.new(part.vertices[0])
  cut = find(part.graph, edit rng)

  // Hubs go last in the separator's place, if there are many and they're much lighter.
  counts = part.graph.edges.map(edges => edges.size).sorted()
  (median, large) = (counts[counts.size / 2], counts[max(counts.size - max_patience, 0)])
  most_edges = max(max(3 * median, min(5 * median, 124)), large / 2)
  parted = part.split(part.graph.edges.map(edges => Int(edges.size > most_edges)), 2)
  if max_patience <= parted[1].graph.weights.sum() < cut.weight(:separator) * 2 / 3 {
    return dissect(whole, parted[0]) + parted[1].vertices
  }

  pieces = part.split(cut.sides.map(side => Int(side)), Side.all.size)
  dissect_each(whole, pieces[..Int(Side.separator)]) + pieces[Int(Side.separator)].vertices
}

fn dissect_each(whole: graphs.Graph, parts: [Part]) -> List<Int> {
  parts.map(part => dissect(whole, part)).flatten()
}

// Deals the vertices into `count` pieces, and drops the edges that run between pieces.
fn Part.split(self, piece_of: [Int], count: Int) -> List<Part> {
  var pieces = List.filled(count, Part { graph: Graph(), vertices: [] }), renumbered = List<u32>()
  for vertex, piece in piece_of {
    renumbered.push(u32(pieces[piece].vertices.size))
    pieces[piece].vertices.push(@vertices[vertex])
  }

  var edges = List<Edge>()
  for vertex, piece in piece_of {
    edges.clear()
    for edge in @graph.edges_of(vertex) {
      if piece_of[edge.to] == piece { edges.push(Edge { ..edge, to: renumbered[edge.to] }) }
    }

    pieces[piece].graph.add_vertex(@graph.weights[vertex], edges)
  }

  pieces
}

// A graph of this many vertices isn't coarsened any further.
const coarsest_size = 80

// The best of this many separators is kept, each grown from a vertex of its own.
const seed_count = 5

// A pass gives up after this many moves that haven't improved on its best cut, or fewer if the
// separator is small.
const max_patience = 300

type Side = left | right | separator

// No edge joins the left to the right, and neither weighs more than `max_side`.
type Cut { sides: List<Side>, weights: [Int; 3], max_side: Int }

fn find(graph: Graph, edit rng: Rng) -> Cut {
  require graph.size() > 0

  total = graph.weights.sum()
  if graph.size() > coarsest_size {
    (coarse, merged_into) = coarsen(graph, 2 * total / coarsest_size, edit rng)

    // A graph whose vertices are heavy has few pairs to merge.
    if coarse.size() <= graph.size() * 9 / 10 {
      coarse_cut = find(coarse, edit rng)
      var cut = Cut { ..coarse_cut, sides: merged_into.map(vertex => coarse_cut.sides[vertex]) }
      cut.refine(graph)
      return cut
    }
  }

  best_of(seed_count, () => {
    var cut = grow(graph, total, rng.below(graph.size()))
    cut.refine(graph)
    cut
  })
}

fn best_of(count: Int, attempt: fn() -> Cut) -> Cut {
  var best = attempt()
  for _ in 1..count {
    cut = attempt()
    if cut.cost() < best.cost() { best = cut }
  }

  best
}

fn Cut.weight(self, side: Side) -> Int { @weights[Int(side)] }

// A lighter separator is better, and then a more even cut.
fn Cut.cost(self) -> (Int, Int) {
  (@weight(:separator), (@weight(:left) - @weight(:right)).abs())
}

fn Cut.put(edit self, graph: Graph, vertex: Int, side: Side) {
  @weights[Int(@sides[vertex])] -= graph.weights[vertex]
  @weights[Int(side)] += graph.weights[vertex]
  @sides[vertex] = side
}

fn Cut.has_room(self, side: Side, weight: Int) -> Bool { @weight(side) + weight <= @max_side }

// Grows the left side outward from a seed, until it's as heavy as the right.
fn grow(graph: Graph, total: Int, seed: Int) -> Cut {
  var cut = Cut {
    sides: List.filled(graph.size(), Side.right),
    weights: [0, total, 0],
    max_side: total * 3 / 5,
  }

  var frontier = Deque<Int>()
  cut.put(graph, seed, :separator)
  frontier.push_back(seed)
  while cut.weight(:left) < cut.weight(:right) and frontier.pop_front() is some(vertex) {
    if not cut.has_room(:left, graph.weights[vertex]) { continue }
    cut.put(graph, vertex, :left)
    for edge in graph.edges_of(vertex) {
      if cut.sides[edge.to] != :right { continue }
      cut.put(graph, edge.to, :separator)
      frontier.push_back(edge.to)
    }
  }

  cut
}

// Pushes the separator toward each side in turn, until neither helps.
fn Cut.refine(edit self, graph: Graph) {
  var to = if @weight(:left) < @weight(:right) { Side.left } else { Side.right }
  var gains = List.filled(graph.size(), 0), idle_passes = 0
  while idle_passes < 2 {
    before = @cost()
    @shift(graph, to, edit gains)
    idle_passes = if @cost() < before { 0 } else { idle_passes + 1 }
    to = opposite(to)
  }
}

fn opposite(side: Side) -> Side {
  if side == :left { :right } else { :left }
}

// Moving `vertex` out of the separator would make that lighter by `gain`.
data Move { gain: Int, turn: Int, vertex: Int }

// The latest of equal moves goes first, which keeps a pass working at one place.
fn is_better(a: Move, b: Move) -> Bool { a.gain > b.gain or (a.gain == b.gain and a.turn > b.turn) }

// One pass of Fiduccia and Mattheyses's method. It moves vertices from the separator to one side,
// best first, and each pulls its neighbours on the other side into the separator. It goes on
// through moves that make the cut worse, and then undoes those that came after the best.
fn Cut.shift(edit self, graph: Graph, to: Side, edit gains: [Int]) {
  from = opposite(to)
  var moves = Heap<Move>(), turn = 0
  for vertex, side in @sides {
    if side != :separator { continue }
    gains[vertex] = @gain(graph, vertex, from)
    moves.push(Move { gain: gains[vertex], turn, vertex }, is_better)
    turn += 1
  }

  patience = min(3 * moves.size, max_patience)
  var undo = List<(Int, Side)>(), best = @cost(), idle_moves = 0
  while idle_moves < patience and moves.pop(is_better) is some(Move { vertex, .. }) {
    // A gain only rises, so a vertex's older moves come up after it has gone.
    if @sides[vertex] != :separator or not @has_room(to, graph.weights[vertex]) { continue }
    @put(graph, vertex, to)
    undo.push((vertex, :separator))
    for edge in graph.edges_of(vertex) {
      pulled = Int(edge.to)
      if @sides[pulled] != from { continue }
      @put(graph, pulled, :separator)
      undo.push((pulled, from))
      gains[pulled] = @gain(graph, pulled, from)
      moves.push(Move { gain: gains[pulled], turn, vertex: pulled }, is_better)
      turn += 1
      for Edge { to: neighbour, .. } in graph.edges_of(pulled) {
        if @sides[neighbour] != :separator { continue }
        gains[neighbour] += graph.weights[pulled]
        moves.push(Move { gain: gains[neighbour], turn, vertex: neighbour }, is_better)
        turn += 1
      }
    }

    idle_moves += 1
    if @cost() < best {
      (best, idle_moves) = (@cost(), 0)
      undo.clear()
    }
  }

  for (vertex, side) in reverse undo { @put(graph, vertex, side) }
}

fn Cut.gain(self, graph: Graph, vertex: Int, from: Side) -> Int {
  graph.weights[vertex] - graph.edges_of(vertex)
    .sum(edge => if @sides[edge.to] == from { graph.weights[edge.to] } else { 0 })
}

// Returns the smaller graph, and its vertex for each of the original's. No pair is merged that
// would weigh more than `max_weight`.
fn coarsen(graph: Graph, max_weight: Int, edit rng: Rng) -> (Graph, List<Int>) {
  var mates = match_heavy_edges(graph, max_weight, edit rng)

  // If most vertices of a large graph have no mate, the light ones around each vertex pair up.
  singles = List.filled_by(graph.size(), vertex => mates[vertex] == vertex).count(each => each)
  if singles > 300 and 4 * singles > 3 * graph.size() {
    for edges in graph.edges {
      siblings = edges.map(edge => Int(edge.to)).filter(vertex => {
        mates[vertex] == vertex and graph.weights[vertex] <= max_weight / 2
      })

      for pair in siblings.chunks(2) {
        if pair is [a, b] { (mates[a], mates[b]) = (b, a) }
      }
    }
  }

  var merged_into = List.filled(graph.size(), 0), count = 0
  for vertex, mate in mates {
    if mate < vertex { continue }
    merged_into[vertex] = count
    merged_into[mate] = count
    count += 1
  }

  var coarse = Graph(), edges = List<Edge>(), position = List.filled(count, -1)
  for vertex, mate in mates {
    if mate < vertex { continue }
    pair = [vertex, mate]
    var weight = 0
    for member in pair[..if mate == vertex { 1 } else { 2 }] {
      weight += graph.weights[member]
      for edge in graph.edges_of(member) {
        to = merged_into[edge.to]
        if to == merged_into[vertex] { continue }
        if position[to] < 0 {
          position[to] = edges.size
          edges.push(Edge { to: u32(to), weight: edge.weight })
        } else {
          edges[position[to]].weight += edge.weight
        }
      }
    }

    coarse.add_vertex(weight, edges)
    for edge in edges { position[edge.to] = -1 }
    edges.clear()
  }

  (coarse, merged_into)
}

// Returns each vertex's mate, which is the vertex itself if it has none. Heavy edges are preferred,
// since a good separator seldom crosses one.
fn match_heavy_edges(graph: Graph, max_weight: Int, edit rng: Rng) -> List<Int> {
  var mates = List.filled(graph.size(), -1), turns = List.filled_by(graph.size(), vertex => vertex)
  rng.shuffle(edit turns)
  for vertex in turns {
    if mates[vertex] >= 0 { continue }
    room = max_weight - graph.weights[vertex]
    var best = Edge { to: u32(vertex), weight: 0 }
    for edge in graph.edges_of(vertex) {
      if edge.weight > best.weight and mates[edge.to] < 0 and graph.weights[edge.to] <= room {
        best = edge
      }
    }

    mates[vertex] = best.to
    mates[best.to] = vertex
  }

  mates
}
