// Builds the elimination tree for an ordering, and merges its vertices into fronts.
import ./elimination
import ./graph { Graph }
import ./lists { Lists }

// A front that has no more pivots than this is always worth making, since it fills just one strip.
const small_front = 8

// A larger front may store one zero for this many entries.
const entries_per_zero = 32

// Assembling a front takes about as long as eliminating this many pivots from it.
const assembly_cost = 30.0

// The shape of one front. Rows and columns are numbered by their place in the order of elimination.
pub data Node {
  first_pivot: Size,
  pivot_count: Size,
  border_start: Size,  // in the tree's `borders`
  border_size: Size,
  subtree_start: Size,
  subtree_work: F64,  // roughly, in arithmetic operations
}

pub inline fn Node.end(self) -> Int { @first_pivot + @pivot_count }

// The nodes are in postorder, so each subtree is a run of them that ends with its root.
//
// How a tree is found isn't proved. Its shape is checked once as it's made, which takes a step for
// each unknown and each row of a border, and the proofs about factoring rest on that.
pub type Tree {
  pub readonly nodes: List<Node>,
  pub readonly roots: List<u32>,
  pub readonly children: Lists<u32>,  // in the order in which their updates are added
  pub readonly borders: List<u32>,
  pub readonly unknown_at: List<u32>,
  pub readonly place_of: List<u32>,
} where place_of.size == unknown_at.size
  claim are_inverses(@unknown_at, @place_of)
  claim share_out(@nodes, @unknown_at.size)
  claim is_postorder(@nodes, @children) and is_forest(@nodes, @roots, 0, @nodes.size)
  claim borders_lead_up(@nodes, @roots, @borders, @unknown_at.size)

// `members` has each vertex's unknowns, and `order` lists the vertices as they're to be eliminated.
// The tree may eliminate them in another order that has the same fill.
pub fn Tree.new(graph: Graph, members: Lists<u32>, order: [Int]) -> Tree {
  require members.size() == graph.size(), order.size == graph.size()

  parents = elimination.parents(graph, order)
  forest = amalgamate(graph, order, parents, elimination.border_sizes(graph, order, parents))
  var nodes = List<Node>(), roots = List<u32>(), children = Lists<u32>.new()
  var node_of = List.filled(graph.size(), u32(0)), vertices = List<u32>(), below = List<u32>()
  var unknown_at = List<u32>(), border_start = 0
  unknown_at.reserve_exact(members.items.size)
  for index, top in forest.postorder(order.filter(vertex => parents[vertex] < 0)) {
    Cluster { pivot_count, border_size, .. } = forest.clusters[top]
    below.clear()
    forest.each_child(top, child => below.push(node_of[child]))
    size = F64(pivot_count + border_size)
    nodes.push(Node {
      first_pivot: unknown_at.size,
      pivot_count,
      border_start,
      border_size,
      subtree_start: if below.first() is some(first) { nodes[first].subtree_start } else { index },
      subtree_work: below.sum(child => nodes[child].subtree_work)
        + (F64(pivot_count) + assembly_cost) * size * size,
    })

    border_start += border_size
    children.push(below)
    if parents[top] < 0 { roots.push(u32(index)) }
    forest.each_vertex(top, vertex => {
      node_of[vertex] = u32(index)
      vertices.push(u32(vertex))
      unknown_at.extend(members.at(vertex))
    })
  }

  nodes.shrink_to_fit()
  var place_of = List.filled(unknown_at.size, u32(0))
  for place, unknown in unknown_at { place_of[unknown] = u32(place) }
  var borders = List.filled(border_start, u32(0))
  fill_borders(edit borders, nodes, children, graph, vertices, node_of)

  is_sound = are_inverses(unknown_at, place_of)
    and share_out(nodes, unknown_at.size)
    and is_postorder(nodes, children)
    and is_forest(nodes, roots, 0, nodes.size)
    and borders_lead_up(nodes, roots, borders, unknown_at.size)
  if not is_sound { panic("the tree of fronts is malformed") }
  Tree { nodes, roots, children, borders, unknown_at, place_of }
}

// Whether each unknown has one place, and each place has one unknown.
fn are_inverses(unknown_at: [u32], place_of: [u32]) -> Bool {
  size = unknown_at.size
  place_of.size == size
    and (every place in 0..size {
      unknown_at[place] < size and place_of[unknown_at[place]] == place
    })
    and every unknown in 0..size {
      place_of[unknown] < size and unknown_at[place_of[unknown]] == unknown
    }
}

// Whether each place is a pivot of one node, in order, and every node has a pivot.
fn share_out(nodes: [Node], place_count: Int) -> Bool {
  if nodes.is_empty() { return place_count == 0 }
  nodes[0].first_pivot == 0
    and nodes[nodes.size - 1].end() == place_count
    and (every index in 1..nodes.size { nodes[index].first_pivot == nodes[index - 1].end() })
    and every index in 0..nodes.size {
      nodes[index].first_pivot < nodes[index].end() <= place_count
    }
}

// Whether each node comes straight after its children's subtrees.
fn is_postorder(nodes: [Node], children: Lists<u32>) -> Bool {
  children.size() == nodes.size and every index in 0..nodes.size {
    is_forest(nodes, children.at(index), nodes[index].subtree_start, index)
  }
}

// Whether the subtrees of `roots`, one after another, are just the nodes from `from` up to `to`.
fn is_forest(nodes: [Node], roots: [u32], from: Int, to: Int) -> Bool {
  if roots.is_empty() { return from == to }
  to <= nodes.size
    and (every at in 0..roots.size {
      roots[at] < to and from <= nodes[roots[at]].subtree_start <= roots[at]
    })
    and nodes[roots[0]].subtree_start == from
    and Int(roots[roots.size - 1]) + 1 == to
    and every at in 1..roots.size { nodes[roots[at]].subtree_start == Int(roots[at - 1]) + 1 }
}

// Whether each border has only later places, in rising order. A root has none, since nothing would
// absorb its update.
fn borders_lead_up(nodes: [Node], roots: [u32], borders: [u32], place_count: Int) -> Bool {
  (every at in 0..roots.size { roots[at] < nodes.size and nodes[roots[at]].border_size == 0 })
    and every index in 0..nodes.size {
      nodes[index].border_start + nodes[index].border_size <= borders.size
        and rises(
          borders[nodes[index].border_start..nodes[index].border_start + nodes[index].border_size],
          nodes[index].end(),
          place_count,
        )
    }
}

fn rises(places: [u32], from: Int, to: Int) -> Bool {
  places.is_empty()
    or (from <= places[0]
      and places[places.size - 1] < to
      and every at in 1..places.size { places[at - 1] < places[at] })
}

// A vertex is in the border of each node on the paths that lead up to its own from its earlier
// neighbours'. `vertices` is in the order of elimination, so the borders come out in order.
fn fill_borders(
  edit borders: [u32],
  nodes: [Node],
  children: Lists<u32>,
  graph: Graph,
  vertices: [u32],
  node_of: [u32],
) {
  var parents = List.filled(nodes.size, u32(0)), reached_by = List.filled(nodes.size, -1)
  for node in 0..nodes.size {
    for child in children.at(node) { parents[child] = u32(node) }
  }

  var ends = nodes.map(node => Int(node.border_start)), place = 0
  for vertex in vertices {
    (own, weight) = (node_of[vertex], graph.weights[vertex])
    for edge in graph.edges_of(vertex) {
      var node = node_of[edge.to]
      while (node < own) & (reached_by[node] != vertex) {
        reached_by[node] = vertex
        for offset, edit row in borders[ends[node]..ends[node] + weight] {
          row = u32(place + offset)
        }

        ends[node] += weight
        node = parents[node]
      }
    }

    place += weight
  }
}

// Vertices that will share a front. A cluster is kept at the index of its top vertex, which is the
// last to be eliminated. Its vertices and its children are linked lists, which end in -1.
data Cluster {
  pivot_count: Int,
  border_size: Int,
  zero_count: Int = 0,
  first_vertex: Int,
  first_child: Int = -1,
  last_child: Int = -1,
}

type Forest { clusters: List<Cluster>, next_vertex: List<Int>, next_sibling: List<Int> }

inline fn Forest.each_vertex(self, top: Int, visit: fn(Int)) {
  each_linked(@clusters[top].first_vertex, @next_vertex, visit)
}

inline fn Forest.each_child(self, top: Int, visit: fn(Int)) {
  each_linked(@clusters[top].first_child, @next_sibling, visit)
}

inline fn each_linked(first: Int, next: [Int], visit: fn(Int)) {
  var at = first
  while at >= 0 {
    visit(at)
    at = next[at]
  }
}

// Starts with a cluster for each vertex, and merges each into its parent where that stores few
// zeros.
fn amalgamate(graph: Graph, order: [Int], parents: [Int], border_sizes: [Int]) -> Forest {
  var forest = Forest {
    clusters: List.filled_by(graph.size(), vertex => Cluster {
      pivot_count: graph.weights[vertex],
      border_size: border_sizes[vertex],
      first_vertex: vertex,
    }),
    next_vertex: List.filled(graph.size(), -1),
    next_sibling: List.filled(graph.size(), -1),
  }

  children = lists.dealt(graph.size(), u32(0), deal => {
    for vertex in order {
      if parents[vertex] >= 0 { deal(parents[vertex], u32(vertex)) }
    }
  })

  var candidates = List<u32>()
  for top in order {
    candidates.clear()
    candidates.extend(children.at(top))
    if candidates.size > 1 { candidates.sort_by(child => -border_sizes[child]) }
    for child in candidates {
      if zeros_if_merged(forest.clusters[top], forest.clusters[child]) is some(zero_count) {
        forest.merge(top, child, zero_count)
      } else {
        forest.adopt(top, child, child)
      }
    }
  }

  forest
}

// Puts a child's vertices before its parent's, and its children after its parent's.
fn Forest.merge(edit self, top: Int, child: Int, zero_count: Int) {
  absorbed = @clusters[child]
  edit cluster = @clusters[top]
  @next_vertex[child] = replace(edit cluster.first_vertex, absorbed.first_vertex)
  cluster.pivot_count += absorbed.pivot_count
  cluster.zero_count = zero_count
  if absorbed.first_child >= 0 { @adopt(top, absorbed.first_child, absorbed.last_child) }
}

// Appends a linked run of children.
fn Forest.adopt(edit self, top: Int, first: Int, last: Int) {
  edit cluster = @clusters[top]
  if cluster.last_child < 0 {
    cluster.first_child = first
  } else {
    @next_sibling[cluster.last_child] = first
  }

  cluster.last_child = last
}

// Returns how many zeros the two would store as one front, or none if that's too many.
fn zeros_if_merged(parent: Cluster, child: Cluster) -> Int? {
  added_rows = parent.pivot_count + parent.border_size - child.border_size
  zero_count = parent.zero_count + child.zero_count + child.pivot_count * added_rows
  pivot_count = parent.pivot_count + child.pivot_count
  is_dense = zero_count <= panel_entries(pivot_count, parent.border_size) / entries_per_zero
  if added_rows == 0 or pivot_count <= small_front or is_dense { zero_count } else { none }
}

// Lists the clusters' top vertices, with each subtree together and its root last.
fn Forest.postorder(self, take roots: List<Int>) -> List<Int> {
  var waiting = roots, tops = List<Int>()
  while waiting.pop() is some(top) {
    tops.push(top)
    @each_child(top, child => waiting.push(child))
  }

  tops.reverse()
  tops
}

fn panel_entries(pivot_count: Int, border_size: Int) -> Int {
  pivot_count * (pivot_count + 1) / 2 + pivot_count * border_size
}

// The number of entries in the factor, including the zeros that merged fronts store.
pub fn Tree.entry_count(self) -> Int {
  @nodes.sum(node => panel_entries(node.pivot_count, node.border_size))
}

pub inline fn Tree.border(self, node: Node) -> [u32] {
  @borders[node.border_start..node.border_start + node.border_size]
}

// Returns the row of a node's front that has the given place in the order. It tries `guess` first.
pub inline fn Tree.row_of(self, node: Node, place: Int, guess: Int) -> Int {
  require place >= node.first_pivot
  claim result >= 0
  claim if result < node.pivot_count {
    place == node.first_pivot + result
  } else {
    @borders.get(node.border_start + result - node.pivot_count) is some(there) and there == place
  }

  claim result < node.pivot_count + node.border_size

  if place < node.end() { return place - node.first_pivot }
  border = @border(node)
  if border.get(guess - node.pivot_count) is some(there) and there == place { return guess }
  at = border.partition_point(other => other < place)
  if at == border.size or border[at] != place {
    panic("a front has a row for all that's added to it")
  }

  node.pivot_count + at
}

// Whether each of these nodes' subtrees comes straight after the one before.
pub spec fn Tree.are_siblings(self, roots: [u32]) -> Bool {
  (every root in roots { root < @nodes.size and @nodes[root].subtree_start <= root })
    and every at in 1..roots.size { @nodes[roots[at]].subtree_start == roots[at - 1] + 1 }
}

// What the tree's claims come to.
pub proof fn eliminates_each_unknown_once(tree: Tree, unknown: Int) {
  require 0 <= unknown < tree.unknown_at.size
  claim any place in 0..tree.unknown_at.size { tree.unknown_at[place] == unknown }
  claim every a in 0..tree.unknown_at.size {
    every b in 0..a { tree.unknown_at[a] != tree.unknown_at[b] }
  }
}

pub proof fn has_each_child_before_its_parent(tree: Tree, parent: Int) {
  require 0 <= parent < tree.nodes.size
  claim every child in tree.children.at(parent) { child < parent }
}
