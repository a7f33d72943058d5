// Matrices and graphs for the tests.
import random
import ./graph as graphs { Graph }
import ./lists { Lists }
import ./matrix { Matrix, MatrixBuilder }

// Unknowns that are joined by springs of random stiffness. Each is tied to the ground by one whose
// stiffness is `ground`, so the matrix is singular if that's 0.
pub fn springs(size: Int, links: [(Int, Int)], ground: F64 = 0.01) -> Matrix {
  var builder = MatrixBuilder.new(size), rng = random.new(size)
  for unknown in 0..size { builder.add(unknown, unknown, ground) }
  for (a, b) in links {
    if a == b { continue }
    stiffness = 0.5 + rng.float()
    builder.add(a, a, stiffness)
    builder.add(b, b, stiffness)
    builder.add(max(a, b), min(a, b), -stiffness)
  }

  builder.finish()
}

// The same between points, which have three unknowns each if they're tripled, and otherwise one.
pub fn springs_between(point_count: Int, links: [(Int, Int)], is_tripled: Bool) -> Matrix {
  if is_tripled {
    springs(3 * point_count, in_threes(point_count, links))
  } else {
    springs(point_count, links)
  }
}

// Returns the graph of `springs_between`, and the unknowns of each of its vertices.
pub fn spring_graph(
  point_count: Int,
  links: [(Int, Int)],
  is_tripled: Bool = false,
) -> (Graph, Lists<u32>) {
  graphs.of_pattern(springs_between(point_count, links, is_tripled).layout())
}

pub fn random_links(size: Int, count: Int, seed: Int) -> List<(Int, Int)> {
  var rng = random.new(seed)
  if size == 0 {
    []
  } else {
    List.filled_by(count, _ => (rng.below(size), rng.below(size)))
  }
}

// Links each point of a box to the next along each axis.
pub fn grid_links(width: Int, depth: Int, height: Int = 1) -> List<(Int, Int)> {
  var links = List<(Int, Int)>()
  layer = width * depth
  for point in 0..layer * height {
    if point % width > 0 { links.push((point, point - 1)) }
    if point % layer >= width { links.push((point, point - width)) }
    if point >= layer { links.push((point, point - layer)) }
  }

  links
}

// Links each unknown but the first to its parent.
pub fn tree_links(size: Int, branches: Int) -> List<(Int, Int)> {
  List.filled_by(size - 1, link => (link + 1, link / branches))
}

// Adds `count` unknowns after the first `size`, each with `length` links to those, drawn at random.
pub fn long_rows(size: Int, count: Int, length: Int, seed: Int = 1) -> List<(Int, Int)> {
  var rng = random.new(seed)
  List.filled_by(count * length, link => (size + link / length, rng.below(size)))
}

// Gives each point three unknowns, which are linked to each other and to all of its neighbours'.
fn in_threes(size: Int, links: [(Int, Int)]) -> List<(Int, Int)> {
  (List.filled_by(size, point => (point, point)) + links).flat_map(
    ((a, b)) => List.filled_by(9, k => (3 * a + k / 3, 3 * b + k % 3))
  )
}
