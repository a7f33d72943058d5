// The graph of a matrix, which is all that the ordering looks at. It holds no floats.
import parallel
import ./lists { Lists }
import ./pattern { Pattern }

// The weight counts the edges of a finer graph that this one stands for.
pub data Edge { to: u32, weight: u32 }

// An undirected graph, which lists each edge at both of its ends. A vertex's weight is the number
// of unknowns that it stands for.
pub type Graph { pub readonly edges: Lists<Edge>, pub readonly weights: List<Size> }
  where edges.starts.size == weights.size + 1

pub fn Graph.new(take edges: Lists<Edge>, take weights: List<Size>) -> Graph {
  require edges.size() == weights.size

  Graph { edges, weights }
}

pub fn Graph.size(self) -> Size { @weights.size }

pub inline fn Graph.edges_of(self, vertex: Int) -> [Edge] { @edges.at(vertex) }

// Returns a matrix's graph, and the unknowns of each vertex. Unknowns whose columns have the same
// rows share a vertex, as the three displacements of a point do, since no ordering gains by parting
// them.
pub fn of_pattern(pattern: Pattern) -> (Graph, Lists<u32>) {
  twins = first_twins(pattern)
  var vertex_of = List.filled(twins.size, u32(0)), leaders = List<u32>()
  for group, twin in twins {
    vertex_of[group] = if twin == group { u32(leaders.size) } else { vertex_of[twin] }
    if twin == group { leaders.push(twin) }
  }

  members = lists.dealt(leaders.size, u32(0), deal => {
    for group, vertex in vertex_of {
      for unknown in pattern.firsts[group]..pattern.firsts[group + 1] { deal(vertex, u32(unknown)) }
    }
  })

  edges = lists.in_batches<Edge>(leaders.size, (from, to, edit batch) => {
    var found = List<Edge>()
    for leader in leaders[from..to] {
      neighbours = pattern.neighbours.at(leader)
      found.grow_to(neighbours.size, Edge { to: 0, weight: 0 })
      var count = 0
      for other in neighbours {
        found[count] = Edge { to: vertex_of[other], weight: 1 }
        count += Int((twins[other] == other) & (other != leader))
      }

      batch.push(found[..count])
    }
  })

  (
    Graph { edges, weights: List.filled_by(leaders.size, vertex => members.at(vertex).size) },
    members,
  )
}

// Returns the first group that has the same neighbours as each, which is one of those neighbours.
fn first_twins(pattern: Pattern) -> List<u32> {
  sums = parallel.filled_by(pattern.group_count(), group => {
    var sum: u32 = 0
    for other in pattern.neighbours.at(group) {
      mixed = other *% 0x9e37_79b1
      sum +%= mixed *% (mixed >> 15)
    }

    sum
  })

  parallel.filled_by(pattern.group_count(), group => {
    neighbours = pattern.neighbours.at(group)
    for other in neighbours {
      if other == group { break }
      if sums[other] == sums[group] and pattern.neighbours.at(other) == neighbours { return other }
    }

    u32(group)
  })
}

// Returns the number of each vertex's connected component, and how many there are.
pub fn Graph.components(self) -> (List<Int>, Int) {
  var component_of = List.filled(@size(), -1), count = 0, waiting = List<Int>()
  for start in 0..@size() {
    if component_of[start] >= 0 { continue }
    component_of[start] = count
    waiting.push(start)
    while waiting.pop() is some(vertex) {
      for edge in @edges_of(vertex) {
        if component_of[edge.to] >= 0 { continue }
        component_of[edge.to] = count
        waiting.push(edge.to)
      }
    }

    count += 1
  }

  (component_of, count)
}
