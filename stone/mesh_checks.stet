// Refuses a mesh that names a point which it doesn't have, or whose bricks overlap.
import ./brick { middle_point, point_count }
import ./mesh { Mesh }
import ./problem { Problem }

pub spec fn has_point(mesh: Mesh, point: Int) -> Bool { 0 <= point < mesh.points.size }

// Its points are finite, and it only names points that it has.
pub spec fn is_whole(mesh: Mesh) -> Bool {
  (every point in mesh.points { point.is_finite() })
    and (every points in mesh.bricks {
      every point in points { has_point(mesh, point) }
    })
    and (every freedom in mesh.held { has_point(mesh, freedom.point) })
}

// A brick's middle point is inside it, so any other brick that has that point fills the same space.
pub spec fn are_middles_unshared(mesh: Mesh) -> Bool {
  every a in 0..mesh.bricks.size {
    every b in 0..mesh.bricks.size {
      every at in 0..point_count { a == b or mesh.bricks[a][at] != mesh.bricks[b][13] }
    }
  }
}

pub fn check_point(mesh: Mesh, point: Int) fails Problem {
  if not 0 <= point < mesh.points.size { fail :no_such_point(point) }
}

pub fn check_bricks(mesh: Mesh) fails Problem {
  claim succeeds == every points in mesh.bricks {
    every point in points { has_point(mesh, point) }
  }

  claim if fails problem {
    problem is :no_such_point(point) and not has_point(mesh, point)
  }

  for points in mesh.bricks {
    for point in points { check_point(mesh, point) }
  }
}

pub fn check_overlaps(mesh: Mesh) fails Problem {
  claim if succeeds { are_middles_unshared(mesh) }
  claim if fails problem {
    problem is :overlapping_bricks(a, b)
      and a != b
      and 0 <= a < mesh.bricks.size
      and 0 <= b < mesh.bricks.size
      and mesh.bricks[a].has(mesh.bricks[b][13])
  }

  var brick_around = List<Int?>.filled(mesh.points.size, none)
  for index, points in mesh.bricks {
    invariant every b in 0..index {
      has_point(mesh, mesh.bricks[b][13]) and brick_around[mesh.bricks[b][13]] is not none
    }

    invariant every point in 0..brick_around.size {
      if brick_around[point] is some(b) { 0 <= b < index and mesh.bricks[b][13] == point }
    }

    brick_around[points[middle_point]] = index
  }

  for index, points in mesh.bricks {
    invariant every a in 0..index {
      every at in 0..point_count {
        has_point(mesh, mesh.bricks[a][at]) and (brick_around[mesh.bricks[a][at]] else a) == a
      }
    }

    for point in points {
      if brick_around[point] is some(other) and other != index {
        fail :overlapping_bricks(index, other)
      }
    }
  }
}

// Says whether point p is held on axis a, at 3 p + a.
pub fn held_freedoms(mesh: Mesh) -> List<Bool> fails Problem {
  claim if succeeds { result.size == 3 * mesh.points.size }
  claim if succeeds {
    every freedom in mesh.held {
      has_point(mesh, freedom.point) and result[3 * freedom.point + Int(freedom.axis)]
    }
  }

  claim if fails problem {
    problem is :no_such_point(point) and not has_point(mesh, point)
  }

  var is_held = List.filled(3 * mesh.points.size, false)
  for freedom in mesh.held {
    check_point(mesh, freedom.point)
    is_held[3 * freedom.point + Int(freedom.axis)] = true
  }

  is_held
}
