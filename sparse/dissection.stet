// Nested dissection. A separator is eliminated after the two sides that it parts, so no fill can
// join them, and each side is ordered in the same way.
import parallel
import random
import ./graph { Edge, Graph }
import ./hubs
import ./lists { Lists }
import ./minimum_degree
import ./separator { Side }

// A part with no more vertices than this is ordered by minimum degree instead.
const leaf_size = 128

// Lists the vertices in the order in which to eliminate them.
pub fn order(graph: Graph) -> List<Int> {
  vertices = List.filled_by(graph.size(), vertex => vertex)
  if vertices.size <= leaf_size {
    minimum_degree.order(graph, vertices)
  } else {
    dissect(graph, graph, vertices)
  }
}

// `part` has some of the whole graph's vertices, with the edges between them. `vertices` has their
// original numbers.
fn dissect(whole: Graph, part: Graph, vertices: [Int]) -> List<Int> {
  Division { piece_of, count, ordered_count } = divide(part, vertices[0])
  pieces = lists.dealt(count, u32(0), deal => {
    for vertex, piece in piece_of { deal(piece, u32(vertex)) }
  })

  var renumbered = List.filled(vertices.size, u32(0))
  for index in 0..ordered_count {
    for number, vertex in pieces.at(index) { renumbered[vertex] = u32(number) }
  }

  var ordered = pieces.items.map(vertex => vertices[vertex])
  parallel.parts(edit ordered, pieces.starts[..ordered_count + 1], (index, edit piece) => {
    piece.copy_from(
      if piece.size <= leaf_size {
        minimum_degree.order(whole, piece)
      } else {
        // allow(may-not-terminate): each piece is smaller than its part.
        dissect(whole, cut_out(part, pieces.at(index), piece_of, renumbered), piece)
      }
    )
  })

  ordered
}

// A part's pieces, in the order of elimination. The first `ordered_count` of them are ordered in
// their turn, and the vertices of any other are eliminated as they come.
data Division { piece_of: List<Int>, count: Int, ordered_count: Int }

// The piece `last` comes after all the others, and is the only one that isn't ordered.
fn Division.ending_with(take piece_of: List<Int>, last: Int) -> Division {
  Division { piece_of, count: last + 1, ordered_count: last }
}

// Divides a part into its components, or its hubs from the rest, or else into two sides and their
// separator.
fn divide(part: Graph, seed: Int) -> Division {
  // Each part has its own generator, so its cut doesn't depend on when the others are made.
  var rng = random.new(seed)
  cut = separator.find(part, edit rng) else {
    (piece_of, count) = take part.components()
    return Division { piece_of, count, ordered_count: count }
  }

  if hubs.to_put_last(part, cut.weight(:separator)) is some(is_hub) {
    return Division.ending_with(is_hub.map(each => Int(each)), last: Int(true))
  }

  Division.ending_with(cut.sides.map(side => Int(side)), last: Int(Side.separator))
}

// Returns the graph of one piece, without the edges that run to others.
fn cut_out(part: Graph, members: [u32], piece_of: [Int], renumbered: [u32]) -> Graph {
  piece = piece_of[members[0]]
  edges = lists.in_batches<Edge>(members.size, (from, to, edit batch) => {
    var found = List<Edge>()
    batch.reserve(to - from, members[from..to].sum(vertex => part.edges_of(vertex).size))
    for vertex in members[from..to] {
      all = part.edges_of(vertex)
      if found.size < all.size { found.grow_to(2 * all.size, Edge { to: 0, weight: 0 }) }
      var count = 0
      for edge in all {
        found[count] = Edge { to: renumbered[edge.to], weight: 1 }
        count += Int(piece_of[edge.to] == piece)
      }

      batch.push(found[..count])
    }
  })

  Graph(edges, members.map(vertex => part.weights[vertex]))
}
