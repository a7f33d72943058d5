// Nested dissection. A separator is eliminated after the two sides that it parts, so no fill can
// join them, and each side is ordered in the same way.
import parallel
import random
import ./graph { Edge, Graph }
import ./minimum_degree
import ./separator { Side }

// A part with no more vertices than this is ordered by minimum degree instead.
const leaf_size = 128

// Some of a graph's vertices, with the edges between them. `vertices` has their original numbers.
type Part { graph: Graph, vertices: List<Int> }

// Lists the vertices in the order in which to eliminate them.
pub fn order(graph: Graph) -> List<Int> {
  dissect(graph, Part { graph, vertices: List.filled_by(graph.size(), vertex => vertex) })
}

fn dissect(whole: Graph, part: Part) -> List<Int> {
  if part.vertices.size <= leaf_size { return minimum_degree.order(whole, part.vertices) }

  (component_of, count) = part.graph.components()

  // allow(may-not-terminate): a side has at most three fifths of its part's weight.
  if count > 1 { return dissect_each(whole, part.split(component_of, count)) }

  // Each part has its own generator, so its cut doesn't depend on when the others are made.
  var rng = random.new(part.vertices[0])
  sides = separator.find(part.graph, edit rng).sides
  pieces = part.split(sides.map(side => Int(side)), Side.all.size)
  dissect_each(whole, pieces[..Int(Side.separator)]) + pieces[Int(Side.separator)].vertices
}

fn dissect_each(whole: Graph, parts: [Part]) -> List<Int> {
  parallel.map(parts, part => dissect(whole, part)).flatten()
}

// Deals the vertices into `count` pieces, and drops the edges that run between pieces.
fn Part.split(self, piece_of: [Int], count: Int) -> List<Part> {
  var pieces = List.filled(count, Part { graph: Graph(), vertices: [] }), renumbered = List<u32>()
  for vertex, piece in piece_of {
    renumbered.push(u32(pieces[piece].vertices.size))
    pieces[piece].vertices.push(@vertices[vertex])
  }

  var edges = List<Edge>()
  for vertex, piece in piece_of {
    edges.clear()
    for edge in @graph.edges_of(vertex) {
      if piece_of[edge.to] == piece { edges.push(Edge { ..edge, to: renumbered[edge.to] }) }
    }

    pieces[piece].graph.add_vertex(@graph.weights[vertex], edges)
  }

  pieces
}
