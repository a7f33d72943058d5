// Builds the tree of fronts plainly. The fast code has to give the same one.
import ./graph { Graph }
import ./lists { Lists }

// A front that has no more pivots than this is always worth making, since it fills just one strip.
const small_front = 8

// A larger front may store one zero for this many entries.
const entries_per_zero = 32

// The shape of one front. Rows and columns are numbered by their place in the order of elimination.
pub data Node {
  first_pivot: Size,
  pivot_count: Size,
  border: List<Int>,    // in rising order
  children: List<Int>,  // in rising order, which is the order in which their updates are added
}

// The nodes are in postorder, so each subtree is a run of them that ends with its root.
pub data Tree { nodes: List<Node>, roots: List<Int>, unknown_at: List<Int>, place_of: List<Int> }

// `members` has each vertex's unknowns, and `order` lists the vertices as they're to be eliminated.
// The tree may eliminate them in another order that has the same fill.
pub fn Tree.new(graph: Graph, members: Lists<u32>, order: [Int]) -> Tree {
  require members.size() == graph.size(), order.size == graph.size()

  var clusters = elimination_tree(graph, order)
  amalgamate(edit clusters, order)

  var tree = Tree { nodes: [], roots: [], unknown_at: [], place_of: [] }
  tops = postorder(clusters, order)
  var node_of = List.filled(graph.size(), 0), first_place = List.filled(graph.size(), 0)
  for index, top in tops {
    node_of[top] = index
    tree.nodes.push(Node {
      first_pivot: tree.unknown_at.size,
      pivot_count: clusters[top].pivot_count,
      border: [],
      children: clusters[top].children.map(child => node_of[child]).sorted(),
    })

    if clusters[top].parent is none { tree.roots.push(index) }
    for vertex in clusters[top].vertices {
      first_place[vertex] = tree.unknown_at.size
      for unknown in members.at(vertex) { tree.unknown_at.push(unknown) }
    }
  }

  tree.place_of = List.filled(tree.unknown_at.size, 0)
  for place, unknown in tree.unknown_at { tree.place_of[unknown] = place }

  // A node's border is what its own columns and its children's borders have below its pivots.
  var seen_by = List.filled(tree.unknown_at.size, -1)
  for index, top in tops {
    end = tree.nodes[index].first_pivot + tree.nodes[index].pivot_count
    var border = List<Int>()
    for child in tree.nodes[index].children {
      for place in tree.nodes[child].border {
        if place >= end and replace(edit seen_by[place], index) != index { border.push(place) }
      }
    }

    for vertex in clusters[top].vertices {
      for edge in graph.edges_of(vertex) {
        first = first_place[edge.to]
        if first < end or seen_by[first] == index { continue }
        for place in first..first + graph.weights[edge.to] {
          seen_by[place] = index
          border.push(place)
        }
      }
    }

    border.sort_by_int(place => place)
    tree.nodes[index].border = border
  }

  tree
}

// Vertices that will share a front. A cluster is kept at the index of its top vertex, which is the
// last to be eliminated, and is emptied when it's merged into its parent.
data Cluster {
  vertices: List<Int>,
  pivot_count: Int,
  border_size: Int,
  zero_count: Int = 0,
  parent: Int?,
  children: List<Int> = [],
}

// Returns a cluster for each vertex. A vertex's row of the factor has an entry in each column on
// the paths that lead up to it from its earlier neighbours.
fn elimination_tree(graph: Graph, order: [Int]) -> List<Cluster> {
  var parents = List.filled(graph.size(), -1), border_sizes = List.filled(graph.size(), 0)
  var reached_by = List.filled(graph.size(), -1)
  for vertex in order {
    reached_by[vertex] = vertex
    for edge in graph.edges_of(vertex) {
      var column = Int(edge.to)
      if reached_by[column] < 0 { continue }  // It's eliminated later.
      while reached_by[column] != vertex {
        reached_by[column] = vertex
        border_sizes[column] += graph.weights[vertex]
        if parents[column] < 0 { parents[column] = vertex }
        column = parents[column]
      }
    }
  }

  List.filled_by(graph.size(), vertex => Cluster {
    vertices: [vertex],
    pivot_count: graph.weights[vertex],
    border_size: border_sizes[vertex],
    parent: if parents[vertex] < 0 { none } else { parents[vertex] },
  })
}

// Merges each cluster into its parent where that stores few zeros, and fills in their children.
fn amalgamate(edit clusters: [Cluster], order: [Int]) {
  for top in order {
    var candidates = clusters[top].children.take()
    candidates.sort_by(child => -clusters[child].border_size)
    for child in candidates {
      if zeros_if_merged(clusters[top], clusters[child]) is some(zero_count) {
        clusters.edit_two(top, child, (cluster, absorbed) => {
          absorbed.vertices.append(cluster.vertices.take())
          cluster.vertices = absorbed.vertices.take()
          cluster.children.append(absorbed.children.take())
          cluster.pivot_count += absorbed.pivot_count
          cluster.zero_count = zero_count
        })
      } else {
        clusters[top].children.push(child)
      }
    }

    if clusters[top].parent is some(parent) { clusters[parent].children.push(top) }
  }
}

// Returns how many zeros the two would store as one front, or none if that's too many.
fn zeros_if_merged(parent: Cluster, child: Cluster) -> Int? {
  added_rows = parent.pivot_count + parent.border_size - child.border_size
  zero_count = parent.zero_count + child.zero_count + child.pivot_count * added_rows
  pivot_count = parent.pivot_count + child.pivot_count
  is_dense = zero_count <= panel_entries(pivot_count, parent.border_size) / entries_per_zero
  if added_rows == 0 or pivot_count <= small_front or is_dense { zero_count } else { none }
}

// Lists the clusters' top vertices, with each subtree together and its root last.
fn postorder(clusters: [Cluster], order: [Int]) -> List<Int> {
  var waiting = order.filter(vertex => clusters[vertex].parent is none), tops = List<Int>()
  while waiting.pop() is some(top) {
    tops.push(top)
    waiting.extend(clusters[top].children)
  }

  tops.reverse()
  tops
}

fn panel_entries(pivot_count: Int, border_size: Int) -> Int {
  pivot_count * (pivot_count + 1) / 2 + pivot_count * border_size
}
