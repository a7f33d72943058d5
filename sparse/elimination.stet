// Finds the shape of the factor without listing its entries, in about one step for each edge.
import ./graph { Graph }

// Returns each vertex's parent in the elimination tree, or -1 for a root. This is Liu's method.
pub fn parents(graph: Graph, order: [Int]) -> List<Int> {
  // A shortcut leads to one of a vertex's ancestors, and is -1 until the vertex's turn comes.
  var parent_of = List.filled(graph.size(), -1), shortcuts = List.filled(graph.size(), -1)
  for vertex in order {
    shortcuts[vertex] = vertex
    for edge in graph.edges_of(vertex) {
      var at = Int(edge.to)
      while (shortcuts[at] >= 0) & (shortcuts[at] != vertex) {
        next = replace(edit shortcuts[at], vertex)
        if next == at { parent_of[at] = vertex }
        at = next
      }
    }
  }

  parent_of
}

// Returns the weight of the later vertices that each one's column of the factor reaches. This is
// Gilbert, Ng and Peyton's method.
//
// A vertex is in the columns on the paths that lead up to it from its earlier neighbours. Its
// weight is added where each path starts and taken off where it joins the one before, so that a
// subtree's total is its root's answer.
pub fn border_sizes(graph: Graph, order: [Int], parent_of: [Int]) -> List<Int> {
  var sizes = List.filled(graph.size(), 0), latest_start = List.filled(graph.size(), -1)

  // A shortcut leads from a vertex that's done toward its lowest ancestor that isn't.
  var shortcuts = List.filled_by(graph.size(), vertex => vertex)
  var later = List<u32>()
  for vertex in postorder(order, parent_of) {
    edges = graph.edges_of(vertex)
    later.grow_to(edges.size, 0)
    var count = 0
    for edge in edges {
      later[count] = edge.to
      count += Int(shortcuts[edge.to] == edge.to)
    }

    for row in later[..count] {
      before = replace(edit latest_start[row], vertex)
      joint = if before < 0 { Int(row) } else { follow(edit shortcuts, before) }
      if joint == vertex { continue }
      sizes[vertex] += graph.weights[row]
      sizes[joint] -= graph.weights[row]
    }

    shortcuts[vertex] = parent_of[vertex]
    if parent_of[vertex] >= 0 { sizes[parent_of[vertex]] += sizes[vertex] }
  }

  sizes
}

// Returns where the shortcuts from a vertex end, and halves the way there.
inline fn follow(edit shortcuts: [Int], start: Int) -> Int {
  var at = shortcuts[start]
  while shortcuts[at] != at {
    shortcuts[at] = shortcuts[shortcuts[at]]
    at = shortcuts[at]
  }

  shortcuts[start] = at
  at
}

// Lists the vertices with each subtree together, and its root last.
fn postorder(order: [Int], parent_of: [Int]) -> List<u32> {
  var sizes = List.filled(order.size, 1)
  for vertex in order {
    if parent_of[vertex] >= 0 { sizes[parent_of[vertex]] += sizes[vertex] }
  }

  // Each subtree's room is handed out from its end.
  var vertices = List.filled(order.size, u32(0))
  var ends = List.filled(order.size, 0)
  var last_end = order.size
  for vertex in reverse order {
    edit end = if parent_of[vertex] < 0 { last_end } else { ends[parent_of[vertex]] }
    at = end - 1
    end -= sizes[vertex]
    (vertices[at], ends[vertex]) = (u32(vertex), at)
  }

  vertices
}
