// Shrinks a graph by merging pairs of nearby vertices, so that a separator is easier to find.
import random { Rng }
import ./graph { Edge, Graph }
import ./lists { Lists }

// A graph that's nearly as coarse as it can be leaves up to this many vertices too heavy for a
// mate.
const few_singles = 300

// Returns the smaller graph, and its vertex for each of the original's. No pair is merged that
// would weigh more than `max_weight`. No edge may be heavier than `heaviest`.
pub fn coarsen(graph: Graph, max_weight: Size, heaviest: u32, edit rng: Rng) -> (Graph, List<u32>) {
  var mates = match_heavy_edges(graph, max_weight, heaviest, edit rng)
  if has_too_few_pairs(mates) { match_siblings(graph, max_weight, edit mates) }

  var merged_into = List.filled(graph.size(), u32(0))
  var firsts = List.filled(graph.size(), u32(0))
  var count = 0
  for vertex, mate in mates {
    merged_into[vertex] = if mate < vertex { merged_into[mate] } else { u32(count) }
    firsts[count] = u32(vertex)
    count += Int(mate >= vertex)
  }

  weights = firsts[..count].map(vertex => {
    Size(graph.weights[vertex] + graph.weights[mates[vertex]] * Int(mates[vertex] != vertex))
  })

  edges = lists.in_batches<Edge>(count, (from, to, edit batch) => {
    merge_edges(edit batch, graph, firsts[from..to], mates, merged_into, count)
  })

  (Graph(edges, weights), merged_into)
}

// The search for a separator stops coarsening at a step that shrinks the graph by under a tenth,
// which is when four fifths of its vertices have no mate. A bushy tree would stop at once. Three
// quarters is safely short of that, and leaves other graphs to pairs that share an edge.
fn has_too_few_pairs(mates: [u32]) -> Bool {
  var single_count = 0
  for vertex, mate in mates { single_count += Int(mate == vertex) }
  single_count > max(mates.size * 3 / 4, few_singles)
}

// Pushes the edges of some pairs, each of which is named by its first vertex. They're in the order
// in which they're first met, and those that lead to the same pair are summed.
fn merge_edges(
  edit batch: Lists<Edge>,
  graph: Graph,
  firsts: [u32],
  mates: [u32],
  merged_into: [u32],
  count: Size,
) {
  // Edges are numbered across all the pairs, so the numbers of earlier pairs needn't be cleared.
  var number_of = List.filled(count, 0), found = List<Edge>(), first_number = 1
  batch.reserve(firsts.size, graph.edges.items.size * firsts.size / count * 2 / 3)
  for vertex in firsts {
    own = graph.edges_of(vertex)
    others = if mates[vertex] == vertex { own[..0] } else { graph.edges_of(mates[vertex]) }
    if found.size < own.size + others.size + 1 {
      found.grow_to(2 * (own.size + others.size + 1), Edge { to: 0, weight: 0 })
    }

    // The first that's found is any edge between the two, which is dropped.
    number_of[merged_into[vertex]] = first_number
    var size = 1
    for edges in [own, others] {
      for edge in edges {
        to = merged_into[edge.to]
        known = number_of[to] - first_number
        at = if known < 0 { size } else { known }
        size += Int(known < 0)
        number_of[to] = first_number + at
        found[at] = Edge { to, weight: found[at].weight + edge.weight }
      }
    }

    batch.push(found[1..size])
    found[..size].fill(Edge { to: 0, weight: 0 })
    first_number += size
  }
}

// Returns each vertex's mate, which is the vertex itself if it has none. Heavy edges are preferred,
// since a good separator seldom crosses one.
fn match_heavy_edges(graph: Graph, max_weight: Size, heaviest: u32, edit rng: Rng) -> List<u32> {
  var mates = List.filled_by(graph.size(), vertex => u32(vertex))
  var turns = copy mates
  rng.shuffle(edit turns)

  // A vertex that has had its turn or has a mate counts as too heavy for any other.
  var weights = graph.weights.map(weight => Int(weight))
  for turn, vertex in turns {
    if turn + 8 < turns.size {
      graph.edges.items.prefetch(graph.edges.starts[turns[turn + 8]])
    }

    if weights[vertex] > max_weight { continue }
    room = max_weight - weights[vertex]
    var mate = vertex, best: u32 = 0
    for edge in graph.edges_of(vertex) {
      weight = edge.weight * u32(Int(weights[edge.to] <= room))
      mate = if weight > best { edge.to } else { mate }
      best = max(best, weight)
      if best == heaviest { break }
    }

    mates[vertex] = mate
    mates[mate] = vertex
    weights[vertex] = max_weight + 1
    weights[mate] = max_weight + 1
  }

  mates
}

// Pairs light vertices that have no mate, but have a neighbour in common. Only one of a vertex's
// leaves can be its mate, so a bushy graph would hardly shrink without this.
fn match_siblings(graph: Graph, max_weight: Size, edit mates: [u32]) {
  for parent in 0..graph.size() {
    var waiting: u32? = none
    for Edge { to: vertex, .. } in graph.edges_of(parent) {
      if mates[vertex] != vertex or 2 * graph.weights[vertex] > max_weight { continue }
      if waiting.take() is some(mate) {
        (mates[vertex], mates[mate]) = (mate, vertex)
      } else {
        waiting = vertex
      }
    }
  }
}
