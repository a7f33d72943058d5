import ./factor { factor_by }
import ./graph as graphs
import ./matrix { MatrixBuilder }
import ./tree { Tree }

// The unknowns are a chain of points, and only `lost` is tied to the one before it.
test "a pivot that's lost in rounding is reported as it was, wherever it is in its front" {
  (lost, width) = (each(1..24), each(1, 3))
  var builder = MatrixBuilder.new(24)
  for at in 0..24 {
    for earlier in max(at / width - 1, 0) * width..at { builder.add(at, earlier, 0.0) }
    builder.add(at, at, if at == lost { 1.0 + F64.epsilon() } else { 1.0 })
  }

  builder.add(lost, lost - 1, 1.0)
  matrix = builder.finish()
  (graph, members) = graphs.of_pattern(matrix.layout())
  tree = Tree(graph, members, List.filled_by(graph.size(), vertex => vertex))
  expect tree.nodes.size >= 3
  expect factor_by(tree, matrix, 0.0) fails BadPivot { unknown, pivot, .. }
    and unknown == lost
    and pivot == F64.epsilon()
}
