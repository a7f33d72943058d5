// The graph of a matrix, which is all that the ordering looks at. It holds no floats.
import ./matrix { Matrix }

// The weight counts the edges of a finer graph that this one stands for.
pub data Edge { to: u32, weight: u32 }

// An undirected graph, which lists each edge at both of its ends. A vertex's weight is the number
// of unknowns that it stands for.
pub type Graph {
  starts: List<Int> = [0],
  edges: List<Edge> = [],
  pub readonly weights: List<Int> = [],
}

pub fn Graph.new() -> Graph { Graph {} }

pub fn Graph.size(self) -> Size { @weights.size }

pub fn Graph.edges_of(self, vertex: Int) -> [Edge] { @edges[@starts[vertex]..@starts[vertex + 1]] }

pub fn Graph.add_vertex(edit self, weight: Int, edges: [Edge]) {
  @edges.extend(edges)
  @starts.push(@edges.size)
  @weights.push(weight)
}

// Returns a matrix's graph, and the unknowns of each vertex. Unknowns whose columns have the same
// rows share a vertex, as the three displacements of a point do, since no ordering gains by parting
// them.
pub fn of_matrix(matrix: Matrix) -> (Graph, List<List<Int>>) {
  var vertex_with_rows = Map<[u32], Int>(), members = List<List<Int>>(), vertex_of = List<u32>()
  for unknown in 0..matrix.size() {
    vertex = vertex_with_rows.get_or_insert(matrix.column(unknown).rows[..], members.size)
    if vertex == members.size { members.push([]) }
    members[vertex].push(unknown)
    vertex_of.push(u32(vertex))
  }

  var graph = Graph(), edges = List<Edge>()
  for vertex, unknowns in members {
    edges.clear()
    for row in matrix.column(unknowns[0]).rows {
      to = vertex_of[row]
      if to != vertex and members[to][0] == row { edges.push(Edge { to, weight: 1 }) }
    }

    graph.add_vertex(unknowns.size, edges)
  }

  (graph, members)
}

// Returns the number of each vertex's connected component, and how many there are.
pub fn Graph.components(self) -> (List<Int>, Int) {
  var component_of = List.filled(@size(), -1), count = 0, waiting = List<Int>()
  for start in 0..@size() {
    if component_of[start] >= 0 { continue }
    component_of[start] = count
    waiting.push(start)
    while waiting.pop() is some(vertex) {
      for edge in @edges_of(vertex) {
        if component_of[edge.to] >= 0 { continue }
        component_of[edge.to] = count
        waiting.push(edge.to)
      }
    }

    count += 1
  }

  (component_of, count)
}
