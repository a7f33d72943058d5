// Builds the elimination tree for an ordering, and merges its vertices into fronts.
import ./elimination
import ./graph { Graph }
import ./lists { Lists }

// A front that has no more pivots than this is always worth making, since it fills just one strip.
const small_front = 8

// A larger front may store one zero for this many entries.
const entries_per_zero = 32

// Assembling a front takes about as long as eliminating this many pivots from it.
const assembly_cost = 30.0

// The shape of one front. Rows and columns are numbered by their place in the order of elimination.
pub data Node {
  first_pivot: Size,
  pivot_count: Size,
  border_start: Size,  // in the tree's `borders`
  border_size: Size,
  subtree_start: Size,
  subtree_work: F64,  // roughly, in arithmetic operations
}

pub inline fn Node.end(self) -> Int { @first_pivot + @pivot_count }

// The nodes are in postorder, so each subtree is a run of them that ends with its root.
pub data Tree {
  nodes: List<Node>,
  roots: List<u32>,
  children: Lists<u32>,  // in rising order, which is the order in which their updates are added
  borders: List<u32>,    // each in rising order
  unknown_at: List<u32>,
  place_of: List<u32>,
}

// `members` has each vertex's unknowns, and `order` lists the vertices as they're to be eliminated.
// The tree may eliminate them in another order that has the same fill.
pub fn Tree.new(graph: Graph, members: Lists<u32>, order: [Int]) -> Tree {
  require members.size() == graph.size(), order.size == graph.size()

  parents = elimination.parents(graph, order)
  forest = amalgamate(graph, order, parents, elimination.border_sizes(graph, order, parents))
  var tree = Tree {
    nodes: [],
    roots: [],
    children: Lists.new(),
    borders: [],
    unknown_at: [],
    place_of: [],
  }

  var node_of = List.filled(graph.size(), u32(0)), vertices = List<u32>(), children = List<u32>()
  var border_start = 0
  tree.unknown_at.reserve_exact(members.items.size)
  for index, top in forest.postorder(order.filter(vertex => parents[vertex] < 0)) {
    Cluster { pivot_count, border_size, .. } = forest.clusters[top]
    children.clear()
    forest.each_child(top, child => children.push(node_of[child]))
    size = F64(pivot_count + border_size)
    tree.nodes.push(Node {
      first_pivot: tree.unknown_at.size,
      pivot_count,
      border_start,
      border_size,
      subtree_start: if children.first() is some(first) {
        tree.nodes[first].subtree_start
      } else {
        index
      },
      subtree_work: children.sum(child => tree.nodes[child].subtree_work)
        + (F64(pivot_count) + assembly_cost) * size * size,
    })

    border_start += border_size
    tree.children.push(children)
    if parents[top] < 0 { tree.roots.push(u32(index)) }
    forest.each_vertex(top, vertex => {
      node_of[vertex] = u32(index)
      vertices.push(u32(vertex))
      tree.unknown_at.extend(members.at(vertex))
    })
  }

  tree.nodes.shrink_to_fit()
  tree.place_of = List.filled(tree.unknown_at.size, u32(0))
  for place, unknown in tree.unknown_at { tree.place_of[unknown] = u32(place) }
  tree.borders = List.filled(border_start, u32(0))
  tree.fill_borders(graph, vertices, node_of)
  tree
}

// A vertex is in the border of each node on the paths that lead up to its own from its earlier
// neighbours'. `vertices` is in the order of elimination, so the borders come out in order.
fn Tree.fill_borders(edit self, graph: Graph, vertices: [u32], node_of: [u32]) {
  var parents = List.filled(@nodes.size, u32(0)), reached_by = List.filled(@nodes.size, -1)
  for node in 0..@nodes.size {
    for child in @children.at(node) { parents[child] = u32(node) }
  }

  var ends = @nodes.map(node => Int(node.border_start)), place = 0
  for vertex in vertices {
    (own, weight) = (node_of[vertex], graph.weights[vertex])
    for edge in graph.edges_of(vertex) {
      var node = node_of[edge.to]
      while (node < own) & (reached_by[node] != vertex) {
        reached_by[node] = vertex
        for offset, edit row in @borders[ends[node]..ends[node] + weight] {
          row = u32(place + offset)
        }

        ends[node] += weight
        node = parents[node]
      }
    }

    place += weight
  }
}

// Vertices that will share a front. A cluster is kept at the index of its top vertex, which is the
// last to be eliminated. Its vertices and its children are linked lists, which end in -1.
data Cluster {
  pivot_count: Int,
  border_size: Int,
  zero_count: Int = 0,
  first_vertex: Int,
  first_child: Int = -1,
  last_child: Int = -1,
}

type Forest { clusters: List<Cluster>, next_vertex: List<Int>, next_sibling: List<Int> }

inline fn Forest.each_vertex(self, top: Int, visit: fn(Int)) {
  each_linked(@clusters[top].first_vertex, @next_vertex, visit)
}

inline fn Forest.each_child(self, top: Int, visit: fn(Int)) {
  each_linked(@clusters[top].first_child, @next_sibling, visit)
}

inline fn each_linked(first: Int, next: [Int], visit: fn(Int)) {
  var at = first
  while at >= 0 {
    visit(at)
    at = next[at]
  }
}

// Starts with a cluster for each vertex, and merges each into its parent where that stores few
// zeros.
fn amalgamate(graph: Graph, order: [Int], parents: [Int], border_sizes: [Int]) -> Forest {
  var forest = Forest {
    clusters: List.filled_by(graph.size(), vertex => Cluster {
      pivot_count: graph.weights[vertex],
      border_size: border_sizes[vertex],
      first_vertex: vertex,
    }),
    next_vertex: List.filled(graph.size(), -1),
    next_sibling: List.filled(graph.size(), -1),
  }

  children = lists.dealt(graph.size(), u32(0), deal => {
    for vertex in order {
      if parents[vertex] >= 0 { deal(parents[vertex], u32(vertex)) }
    }
  })

  var candidates = List<u32>()
  for top in order {
    candidates.clear()
    candidates.extend(children.at(top))
    if candidates.size > 1 { candidates.sort_by(child => -border_sizes[child]) }
    for child in candidates {
      if zeros_if_merged(forest.clusters[top], forest.clusters[child]) is some(zero_count) {
        forest.merge(top, child, zero_count)
      } else {
        forest.adopt(top, child, child)
      }
    }
  }

  forest
}

// Puts a child's vertices before its parent's, and its children after its parent's.
fn Forest.merge(edit self, top: Int, child: Int, zero_count: Int) {
  absorbed = @clusters[child]
  edit cluster = @clusters[top]
  @next_vertex[child] = replace(edit cluster.first_vertex, absorbed.first_vertex)
  cluster.pivot_count += absorbed.pivot_count
  cluster.zero_count = zero_count
  if absorbed.first_child >= 0 { @adopt(top, absorbed.first_child, absorbed.last_child) }
}

// Appends a linked run of children.
fn Forest.adopt(edit self, top: Int, first: Int, last: Int) {
  edit cluster = @clusters[top]
  if cluster.last_child < 0 {
    cluster.first_child = first
  } else {
    @next_sibling[cluster.last_child] = first
  }

  cluster.last_child = last
}

// Returns how many zeros the two would store as one front, or none if that's too many.
fn zeros_if_merged(parent: Cluster, child: Cluster) -> Int? {
  added_rows = parent.pivot_count + parent.border_size - child.border_size
  zero_count = parent.zero_count + child.zero_count + child.pivot_count * added_rows
  pivot_count = parent.pivot_count + child.pivot_count
  is_dense = zero_count <= panel_entries(pivot_count, parent.border_size) / entries_per_zero
  if added_rows == 0 or pivot_count <= small_front or is_dense { zero_count } else { none }
}

// Lists the clusters' top vertices, with each subtree together and its root last.
fn Forest.postorder(self, take roots: List<Int>) -> List<Int> {
  var waiting = roots, tops = List<Int>()
  while waiting.pop() is some(top) {
    tops.push(top)
    @each_child(top, child => waiting.push(child))
  }

  tops.reverse()
  tops
}

fn panel_entries(pivot_count: Int, border_size: Int) -> Int {
  pivot_count * (pivot_count + 1) / 2 + pivot_count * border_size
}

// The number of entries in the factor, including the zeros that merged fronts store.
pub fn Tree.entry_count(self) -> Int {
  @nodes.sum(node => panel_entries(node.pivot_count, node.border_size))
}

pub inline fn Tree.border(self, node: Node) -> [u32] {
  @borders[node.border_start..node.border_start + node.border_size]
}

// Returns the row of a node's front that has the given place in the order. It tries `guess` first.
pub inline fn Tree.row_of(self, node: Node, place: Int, guess: Int) -> Int {
  if place < node.end() { return place - node.first_pivot }
  border = @border(node)
  if border.get(guess - node.pivot_count) is some(there) and there == place { return guess }
  node.pivot_count + border.partition_point(other => other < place)
}
