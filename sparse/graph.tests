import ./samples

test "unknowns with the same rows share a vertex" {
  (graph, members) = samples.spring_graph(3, [(0, 1), (1, 2)], is_tripled: true)
  expect List.filled_by(3, vertex => members.at(vertex).list()) == [[0, 1, 2], [3, 4, 5], [6, 7, 8]]
  expect graph.weights == [3, 3, 3]
  expect List.filled_by(3, vertex => graph.edges_of(vertex).map(edge => edge.to))
    == [[1], [0, 2], [1]]
}
