import ./samples

test "each vertex has the least degree when its turn comes" (points: u8, link_count: u8) {
  size = Int(points % 100)
  links = samples.random_links(size, link_count, points)
  (graph, _) = samples.spring_graph(size, links)
  var linked = List.filled_by(graph.size(), vertex => {
    Set.of(graph.edges_of(vertex).map(edge => Int(edge.to)))
  })

  var waiting = List.filled_by(graph.size(), vertex => vertex).filter(vertex => vertex % 3 != 0)
  for vertex in order(graph, copy waiting) {
    degrees = linked.map(neighbours => neighbours.keys().sum(other => graph.weights[other]))
    expect waiting.has(vertex) and waiting.all(other => degrees[vertex] <= degrees[other])
    waiting.retain(other => other != vertex)
    neighbours = copy linked[vertex]
    for other in neighbours {
      linked[other].add_all(neighbours)
      linked[other].retain(each => each != vertex and each != other)
    }
  }

  expect waiting.is_empty()
}
