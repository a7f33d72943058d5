// Orders the small parts that dissection leaves, by always eliminating the vertex that has the
// fewest unknowns as neighbours. Neighbours in the separators around the part count too.
import ./graph { Graph }

// A vertex that hasn't been eliminated. `linked` has a bit for each neighbour and for itself, and
// `reach` is what those weigh.
data Candidate { index: Int, linked: List<u64>, reach: Int }

// Returns some of a graph's vertices in the order in which to eliminate them, before any of their
// other neighbours.
pub fn order(graph: Graph, vertices: [Int]) -> List<Int> {
  // The part's vertices are numbered first, and then those around it.
  var index_of = Map<Int, Int>()
  for index, vertex in vertices { index_of[vertex] = index }
  neighbours = vertices.map(vertex => {
    graph.edges_of(vertex).map(edge => index_of.get_or_insert(edge.to, index_of.size))
  })

  weights = index_of.map((vertex, _) => graph.weights[vertex])
  var candidates = List.filled_by(vertices.size, index => {
    var linked = List.filled(weights.size.ceil_div(64), u64(0)), reach = 0
    for other in neighbours[index] + [index] {
      linked[other / 64] |= bit(other)
      reach += weights[other]
    }

    Candidate { index, linked, reach }
  })

  var ordered = List<Int>()
  while candidates.find_min_by(each => each.reach - weights[each.index]) is some(at) {
    gone = candidates.remove(at)
    ordered.push(vertices[gone.index])
    for edit candidate in candidates {
      if (gone.linked[candidate.index / 64] & bit(candidate.index)) != 0 {
        candidate.inherit(gone, weights)
      }
    }
  }

  ordered
}

fn bit(index: Int) -> u64 { u64(1) << (index % 64) }

// Eliminating a vertex links all of its neighbours to each other.
fn Candidate.inherit(edit self, gone: Candidate, weights: [Int]) {
  for word, links in gone.linked {
    var fresh = links & ~@linked[word]
    @linked[word] |= links
    while fresh != 0 {
      @reach += weights[64 * word + fresh.trailing_zeros()]
      fresh &= fresh - 1
    }
  }

  @linked[gone.index / 64] &= ~bit(gone.index)
  @reach -= weights[gone.index]
}
