// Turns a mesh into a stiffness matrix, and keeps all else that's needed to load it.
import parallel
import ../floats/scale { largest, least_product }
import ../sparse/factor { tree_for }
import ../sparse/lists { Lists }
import ../sparse/matrix { Matrix }
import ../sparse/tree { Tree }
import ./assembly { Numbering, Play, Support, Use }
import ./brick { Brick }
import ./loads { Load, Loading }
import ./mesh { Mesh, gather }
import ./mesh_checks { are_middles_unshared, has_point, is_whole }
import ./problem { Problem }
import ./stress { Stone }
import ./weight { Weight }

pub type Model {
  pub readonly mesh: Mesh,
  pub readonly bricks: List<Brick>,
  pub readonly stone: Stone,
  pub readonly uses: Lists<Use>,
  pub readonly weight: Weight,
  pub readonly plays: List<Play>,
  pub readonly stiffness: Matrix,
  pub readonly supports: List<Support>,
}
  claim @plays.size == @mesh.points.size and @weight.masses.size == @mesh.points.size

pub spec fn is_free(mesh: Mesh, point: Int, axis: Int) -> Bool {
  every freedom in mesh.held { freedom.point != point or Int(freedom.axis) != axis }
}

// Returns the model, and the tree to factor its stiffness by. It refuses the stone first, then the
// bricks' points, shapes and overlaps, then the other points and the supports, and then figures
// that are out of range.
pub fn prepare(take mesh: Mesh, stone: Stone) -> (Model, Tree) fails Problem {
  claim if succeeds { is_whole(mesh) and identical(result.0.mesh, mesh) }
  claim if succeeds { are_middles_unshared(mesh) }
  claim if succeeds {
    every point, play in result.0.plays {
      every offset in 0..play.count { is_free(mesh, point, play.axes[offset]) }
    }
  }

  claim (fails :impossible_stone) == not stone.is_possible()
  claim if fails :no_such_point(point) { not has_point(mesh, point) }
  claim never fails :unstable(_)

  if not stone.is_possible() { fail :impossible_stone }
  mesh_checks.check_bricks(mesh)
  bricks = parallel.filled_by(mesh.bricks.size, index => {
    Brick.of(gather(mesh.points, mesh.bricks[index])) else fail Problem.distorted_brick(index)
  })

  mesh_checks.check_overlaps(mesh)

  // A point that's in no brick hasn't been looked at yet.
  if mesh.points.any(point => not point.is_finite()) { fail :not_finite }
  numbering = Numbering(mesh, mesh_checks.held_freedoms(mesh))
  pattern = numbering.pattern(mesh)

  // Ordering only needs the pattern, and leaves cores idle at its start and its end.
  (tree, (values, supports, weight)) = take parallel.both_complete(
    () => tree_for(pattern),
    () => (
      numbering.stiffness(mesh, bricks, stone, pattern),
      numbering.supports(mesh, bricks, stone),
      Weight(mesh, bricks, stone),
    ),
  )

  stiffness = matrix.of(pattern, take values else fail :not_finite)
  has_weight = stone.density > 0.0 and not bricks.is_empty()
  if has_weight and largest(weight.masses) < least_product(stone.density) { fail :underflow }
  (
    Model {
      mesh,
      bricks,
      stone,
      uses: numbering.uses,
      weight,
      plays: numbering.plays,
      stiffness,
      supports,
    },
    tree,
  )
}

pub fn Model.loading(self, loads: [Load]) -> Loading fails Problem {
  Loading(loads, @mesh, @weight)
}
