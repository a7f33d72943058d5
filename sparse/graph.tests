import ./samples

test "unknowns with the same rows share a vertex" {
  (graph, members) = of_pattern(samples.springs(9, samples.in_threes(3, [(0, 1), (1, 2)])).layout())
  expect List.filled_by(3, vertex => members.at(vertex).list()) == [[0, 1, 2], [3, 4, 5], [6, 7, 8]]
  expect graph.weights == [3, 3, 3]
  expect List.filled_by(3, vertex => graph.edges_of(vertex).map(edge => edge.to))
    == [[1], [0, 2], [1]]
}
