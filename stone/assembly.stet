// Adds up the bricks' stiffnesses, straight into the matrix's blocks. Each entry is summed in the
// order of the bricks, and in a brick by the point that moves and then by the one that's pushed.
import parallel
import ../sparse/lists { Lists }
import ../sparse/pattern { Pattern }
import ./brick { Brick, Gradients, Stiffnesses, lane_count, point_count }
import ./mesh { Mesh }
import ./stress { Stone, Vector }

// A thread fills in about this many of the matrix's values at a time.
const values_per_run = 1 << 19

// Brick `number / point_count` has a point as its own point `number % point_count`.
pub data Use { number: Size }

pub inline fn Use.brick(self) -> Int { @number / point_count }

pub inline fn Use.at(self) -> Int { @number % point_count }

// The axes along which a point isn't held, and its first unknown, which the others follow.
pub data Play { first: Size, count: u8, axes: [AxisNumber; 3] } where count <= 3

pub type AxisNumber = u8 where it < 3

// Returns a vector that has the first of `free` along the point's free axes, and `held` on the
// others.
pub inline fn Play.spread(self, free: [F64], held: Vector) -> Vector {
  require free.size >= @count

  if @count == 3 { return Vector { x: free[0], y: free[1], z: free[2] } }
  var parts = [held.x, held.y, held.z]
  for offset, axis in @axes[..@count] { parts[axis] = free[offset] }
  Vector { x: parts[0], y: parts[1], z: parts[2] }
}

// Whether it lists only axes that aren't held.
pub spec fn Play.is_right(self, is_held: [Bool], point: Int) -> Bool {
  every offset in 0..@count { is_held.get(3 * point + @axes[offset]) == false }
}

// How a mesh's points are tied to its bricks, and to the unknowns and their groups.
pub data Numbering {
  uses: Lists<Use>,  // of each point, in the order of the bricks
  plays: List<Play>,
  group_of: List<Int>,  // -1 if the point is wholly held
  point_of: List<Int>,
  firsts: List<Size>,
}

// `is_held` has point p's movement on axis a at 3 p + a.
pub fn Numbering.new(mesh: Mesh, is_held: [Bool]) -> Numbering {
  claim result.plays.size == mesh.points.size
  claim every point, play in result.plays { play.is_right(is_held, point) }

  uses = lists.dealt(mesh.points.size, Use { number: 0 }, deal => {
    for index, points in mesh.bricks {
      for at, point in points { deal(point, Use { number: index * point_count + at }) }
    }
  })

  var numbering = Numbering { uses, plays: [], group_of: [], point_of: [], firsts: [] }, count = 0
  for point in 0..mesh.points.size {
    var play = Play { first: count, count: 0, axes: [0; 3] }
    for axis in 0..3 {
      if is_held[3 * point + axis] { continue }
      play.axes[play.count] = u8(axis)
      play.count += 1
    }

    numbering.plays.push(play)
    numbering.group_of.push(if play.count > 0 { numbering.firsts.size } else { -1 })

    // Nothing ties together the unknowns of a point that's in no brick.
    is_loose = numbering.uses.at(point).is_empty()
    for offset in 0..if is_loose { play.count } else { min(play.count, 1) } {
      numbering.firsts.push(count + offset)
      numbering.point_of.push(point)
    }

    count += play.count
  }

  numbering.firsts.push(count)
  numbering
}

pub fn Numbering.pattern(self, mesh: Mesh) -> Pattern {
  in_bricks = lists.in_batches<u32>(mesh.bricks.size, (from, to, edit batch) => {
    for points in mesh.bricks[from..to] {
      var groups = points.filter_map(point => u32.of(@group_of[point]))
      groups.sort()
      groups.dedup()
      batch.push(groups)
    }
  })

  neighbours = lists.in_batches<u32>(@point_of.size, (from, to, edit batch) => {
    for group in from..to {
      uses = @uses.at(@point_of[group])
      if uses.is_empty() {
        batch.push([u32(group)])
      } else {
        batch.push(groups_in(uses, in_bricks))
      }
    }
  })

  Pattern(@firsts, neighbours)
}

// The groups of some bricks, in rising order.
fn groups_in(uses: [Use], in_bricks: Lists<u32>) -> List<u32> {
  match uses {
    [only] => copy in_bricks.at(only.brick())
    [a, b] => union(in_bricks.at(a.brick()), in_bricks.at(b.brick()))

    // allow(may-not-terminate): each half is shorter than the whole.
    else => union(
      groups_in(uses[..uses.size / 2], in_bricks),
      groups_in(uses[uses.size / 2..], in_bricks),
    )
  }
}

// Both lists have to be in rising order, as the result is.
fn union(a: [u32], b: [u32]) -> List<u32> {
  var both = List.filled(a.size + b.size, u32(0)), i = 0, j = 0, count = 0
  while i < a.size and j < b.size {
    (x, y) = (a[i], b[j])
    both[count] = min(x, y)
    (i, j, count) = (i + Int(x <= y), j + Int(y <= x), count + 1)
  }

  both.truncate(count)
  both.extend(a[i..])
  both.extend(b[j..])
  both
}

// Returns the matrix's values, or none if one isn't finite.
pub fn Numbering.stiffness(
  self,
  mesh: Mesh,
  bricks: [Brick],
  stone: Stone,
  pattern: Pattern,
) -> List<F64>? {
  var values = List.filled(pattern.value_count(), 0.0)
  runs = pattern.even_runs(1 + pattern.value_count() / values_per_run)
  starts = runs.map(group => pattern.value_starts[group])
  are_finite = parallel.map_parts(edit values, starts, (index, edit part) => {
    run = Run { numbering: self, pattern, stone, from: runs[index], to: runs[index + 1] }
    for brick in run.bricks() { run.add_brick(edit part, bricks[brick], mesh.bricks[brick]) }
    run.mirror_diagonals(edit part)
    part.count(value => not value.is_finite()) == 0
  })

  if are_finite.has(false) { none } else { values }
}

// The columns of the groups from `from` up to `to`.
type Run { numbering: read Numbering, pattern: read Pattern, stone: Stone, from: Size, to: Size }

// The bricks that add to the run, in order.
fn Run.bricks(self) -> List<Int> {
  var bricks = List<Int>()
  for point in @numbering.point_of[@from..@to] {
    for use in @numbering.uses.at(point) { bricks.push(use.brick()) }
  }

  bricks.sort_by_int(brick => brick)
  bricks.dedup()
  bricks
}

fn Run.add_brick(self, edit values: [F64], brick: Brick, points: [Int; point_count]) {
  gradients = Gradients(brick)
  var groups = points
  for edit group in groups { group = @numbering.group_of[group] }
  for moved, column in groups {
    if not @from <= column < @to { continue }
    for batch, rows in groups.chunks(lane_count) {
      if rows.all(row => row < column) { continue }
      forces = gradients.stiffnesses(@stone, batch, moved)
      for lane, row in rows {
        if row < column { continue }
        start = @pattern.find_block(row, column) else panic("a brick's points are neighbours")
        add_block(
          edit values[start - @pattern.value_starts[@from]..],
          forces,
          lane,
          @numbering.plays[points[batch * lane_count + lane]],
          @numbering.plays[points[moved]],
        )
      }
    }
  }
}

inline fn add_block(edit block: [F64], forces: Stiffnesses, lane: Int, pushed: Play, moved: Play) {
  if pushed.count == 3 and moved.count == 3 {
    edit whole = block[..9]
    for at in 0..9 { whole[at] += forces[at / 3][at % 3][lane] }
    return
  }

  for row, i in pushed.axes[..pushed.count] {
    for column, j in moved.axes[..moved.count] {
      block[row * moved.count + column] += forces[i][j][lane]
    }
  }
}

// A brick's stiffness is only symmetric to within rounding, and it's the lower triangle that
// counts.
fn Run.mirror_diagonals(self, edit values: [F64]) {
  for group in @from..@to {
    width = @pattern.width(group)
    edit block = values[@pattern.value_starts[group] - @pattern.value_starts[@from]..]
    for row in 0..width {
      for column in 0..row { block[column * width + row] = block[row * width + column] }
    }
  }
}

// A point that's held on some axis. Each anchor is its stiffness against one unknown, in one brick.
pub data Support { point: Size, unknowns: List<u32>, anchors: List<Vector> }

pub fn Numbering.supports(self, mesh: Mesh, bricks: [Brick], stone: Stone) -> List<Support> {
  var points = List<Int>()
  for point, play in @plays {
    if play.count < 3 { points.push(point) }
  }

  parallel.map(points, point => {
    var support = Support { point, unknowns: [], anchors: [] }
    for uses in @uses.at(point).chunks_by(use => use.brick()) {
      gradients = Gradients(bricks[uses[0].brick()])
      for moved, other in mesh.bricks[uses[0].brick()] {
        play = @plays[other]
        if play.count == 0 { continue }
        forces = uses.map(use => gradients.stiffnesses(stone, use.at() / lane_count, moved))
        for offset, j in play.axes[..play.count] {
          for index, use in uses {
            (on, lane) = (forces[index], use.at() % lane_count)
            support.unknowns.push(u32(play.first + offset))
            support.anchors.push(Vector { x: on[0][j][lane], y: on[1][j][lane], z: on[2][j][lane] })
          }
        }
      }
    }

    support.unknowns.shrink_to_fit()
    support.anchors.shrink_to_fit()
    support
  })
}
