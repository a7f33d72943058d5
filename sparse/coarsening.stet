// Shrinks a graph by merging pairs of neighbours, so that a separator is easier to find.
import random { Rng }
import ./graph { Edge, Graph }

// Returns the smaller graph, and its vertex for each of the original's. No pair is merged that
// would weigh more than `max_weight`.
pub fn coarsen(graph: Graph, max_weight: Int, edit rng: Rng) -> (Graph, List<Int>) {
  mates = match_heavy_edges(graph, max_weight, edit rng)
  var merged_into = List.filled(graph.size(), 0), count = 0
  for vertex, mate in mates {
    if mate < vertex { continue }
    merged_into[vertex] = count
    merged_into[mate] = count
    count += 1
  }

  var coarse = Graph(), edges = List<Edge>(), position = List.filled(count, -1)
  for vertex, mate in mates {
    if mate < vertex { continue }
    pair = [vertex, mate]
    var weight = 0
    for member in pair[..if mate == vertex { 1 } else { 2 }] {
      weight += graph.weights[member]
      for edge in graph.edges_of(member) {
        to = merged_into[edge.to]
        if to == merged_into[vertex] { continue }
        if position[to] < 0 {
          position[to] = edges.size
          edges.push(Edge { to: u32(to), weight: edge.weight })
        } else {
          edges[position[to]].weight += edge.weight
        }
      }
    }

    coarse.add_vertex(weight, edges)
    for edge in edges { position[edge.to] = -1 }
    edges.clear()
  }

  (coarse, merged_into)
}

// Returns each vertex's mate, which is the vertex itself if it has none. Heavy edges are preferred,
// since a good separator seldom crosses one.
fn match_heavy_edges(graph: Graph, max_weight: Int, edit rng: Rng) -> List<Int> {
  var mates = List.filled(graph.size(), -1), turns = List.filled_by(graph.size(), vertex => vertex)
  rng.shuffle(edit turns)
  for vertex in turns {
    if mates[vertex] >= 0 { continue }
    room = max_weight - graph.weights[vertex]
    var best = Edge { to: u32(vertex), weight: 0 }
    for edge in graph.edges_of(vertex) {
      if edge.weight > best.weight and mates[edge.to] < 0 and graph.weights[edge.to] <= room {
        best = edge
      }
    }

    mates[vertex] = best.to
    mates[best.to] = vertex
  }

  mates
}
