// Nested dissection. A separator is eliminated after the two sides that it parts, so no fill can
// join them, and each side is ordered in the same way.
import parallel
import random
import ./graph { Edge, Graph }
import ./lists { Lists }
import ./minimum_degree
import ./separator { Side }

// A part with no more vertices than this is ordered by minimum degree instead.
const leaf_size = 128

// Lists the vertices in the order in which to eliminate them.
pub fn order(graph: Graph) -> List<Int> {
  vertices = List.filled_by(graph.size(), vertex => vertex)
  if vertices.size <= leaf_size {
    minimum_degree.order(graph, vertices)
  } else {
    dissect(graph, graph, vertices)
  }
}

// `part` has some of the whole graph's vertices, with the edges between them. `vertices` has their
// original numbers.
fn dissect(whole: Graph, part: Graph, vertices: [Int]) -> List<Int> {
  // Each part has its own generator, so its cut doesn't depend on when the others are made.
  var rng = random.new(vertices[0])
  cut = separator.find(part, edit rng) else {
    (component_of, count) = part.components()

    // allow(may-not-terminate): a side has at most three fifths of its part's weight.
    return order_pieces(whole, part, vertices, component_of, count, count)
  }

  order_pieces(
    whole,
    part,
    vertices,
    cut.sides.map(side => Int(side)),
    Side.all.size,
    Int(Side.separator),
  )
}

// Deals a part's vertices into `count` pieces, orders the first `ordered_count` of those, and lists
// the rest after them as they are.
fn order_pieces(
  whole: Graph,
  part: Graph,
  vertices: [Int],
  piece_of: [Int],
  count: Int,
  ordered_count: Int,
) -> List<Int> {
  pieces = lists.dealt(count, u32(0), deal => {
    for vertex, piece in piece_of { deal(piece, u32(vertex)) }
  })

  var position_of = List.filled(vertices.size, u32(0))
  for position, vertex in pieces.items { position_of[vertex] = u32(position) }
  var ordered = pieces.items.map(vertex => vertices[vertex])
  parallel.parts(edit ordered, pieces.starts[..ordered_count + 1], (index, edit piece) => {
    piece.copy_from(
      if piece.size <= leaf_size {
        minimum_degree.order(whole, piece)
      } else {
        dissect(whole, cut_out(part, pieces.at(index), position_of, pieces.starts[index]), piece)
      }
    )
  })

  ordered
}

// Returns the graph of some vertices, whose positions are those from `first` on.
fn cut_out(part: Graph, members: [u32], position_of: [u32], first: Int) -> Graph {
  edges = lists.in_batches<Edge>(members.size, (from, to, edit batch) => {
    var found = List<Edge>()
    batch.reserve(to - from, members[from..to].sum(vertex => part.edges_of(vertex).size))
    for vertex in members[from..to] {
      all = part.edges_of(vertex)
      if found.size < all.size { found.grow_to(2 * all.size, Edge { to: 0, weight: 0 }) }
      var count = 0
      for edge in all {
        // The vertices before the piece wrap around, and come after it.
        number = position_of[edge.to] -% u32(first)
        found[count] = Edge { to: number, weight: 1 }
        count += Int(number < members.size)
      }

      batch.push(found[..count])
    }
  })

  Graph(edges, members.map(vertex => part.weights[vertex]))
}
