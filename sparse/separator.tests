import random
import ./samples

fn cut_of(size: Int, links: [(Int, Int)], seed: Int = 0) -> (Graph, Cut) {
  (graph, _) = samples.spring_graph(size, links)
  var rng = random.new(seed)
  cut = find(graph, edit rng) else panic("it's connected")
  (graph, cut)
}

test "a cut parts its sides, and neither is too heavy" (points: u8, extra: u8, seed: u8) {
  size = Int(points) + 1
  links = samples.grid_links(size, 1) + samples.random_links(size, extra, seed)
  (graph, cut) = cut_of(size, links, seed)
  var weights = [0; 3]
  for vertex, side in cut.sides {
    weights[Int(side)] += graph.weights[vertex]
    if side == :left {
      expect graph.edges_of(vertex).all(edge => cut.sides[edge.to] != :right)
    }
  }

  expect weights == cut.weights and weights.sum() == size
  expect 5 * max(weights[0], weights[1]) <= 3 * size
}

test "a long grid is cut straight across" {
  (_, cut) = cut_of(1200, samples.grid_links(20, 60), each(0..4))
  expect cut.weight(:separator) == 20
}

test "a star is cut at its hub" {
  (_, cut) = cut_of(500, List.filled_by(500, leaf => (leaf, 7)))
  expect cut.sides[7] == :separator and cut.weight(:separator) == 1
}
