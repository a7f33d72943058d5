// Which fault is named when there are several, as a caller sees it.
import ../../masonry { Freedom, Load, Mesh, Stone, Structure, Vector, limestone }
import ../../stone/barrels { downward, nave, nave_and_top }
import ../../stone/blocks { block, moved, xyz }

// Returns the message that a call is refused with, or none if it answers.
fn refusal_of<E: Shown>(call: fn() fails E) -> Text? {
  call() catch e { return "{e}" }
  none
}

// Two forces along the nave that cancel, and then two specks.
fn wind_on(point: Int, speck: F64) -> List<Load> {
  [xyz(0.0, 1000.0, 0.0), xyz(0.0, -1000.0, 0.0), xyz(0.0, 0.0, -speck), xyz(0.0, 0.0, -speck)].map(
    newtons => Load.force(point, newtons)
  )
}

const speck_is_lost = "load 2 would be lost in the rounding of far larger ones that cancel"

test "a speck beside forces that cancel is refused, unless it's 0 or the stone has its weight" {
  set_time_limit(120s)
  (structure, top) = nave_and_top()
  expect refusal_of(() => { _ = structure.respond(wind_on(top, 1e-13)) }) == speck_is_lost
  expect structure.respond(wind_on(top, 0.0)).displacements.all(each => each == Vector.zero())
  expect structure.respond([Load.own_weight] + wind_on(top, 1e-13)).fingerprint()
    == structure.respond([:own_weight]).fingerprint()
}

test "the friction is blamed first, then a missing point, a lost load and one along the nave" {
  set_time_limit(120s)
  (structure, top) = nave_and_top()
  all = wind_on(top, 1e-13)[..3] + [downward(-1, 1.0)]
  for (count, friction, reason) in [
    (4, -1.0, "a friction of -1 is negative or isn't finite"),
    (4, 0.6, "the mesh has no point -1"),
    (3, 0.6, speck_is_lost),
    (2, 0.6, "load 0 has a part along the nave"),
  ] {
    expect refusal_of(() => { _ = structure.thrust_report(nave, all[..count], friction) }) == reason
    expect refusal_of(() => { _ = structure.push_limits(nave, all[..count], friction) }) == reason
  }
}

// One brick that's 1 by 1 at its foot and 3 high, and narrows from both sides in y.
fn wedge(top: F64) -> Mesh {
  moved(block(1, 1, 1), (Vector { x, y, z }) => {
    xyz(x, 0.5 + (y - 0.5) * (1.0 - z * (1.0 - top)), 3.0 * z)
  })
}

fn refusal_of_mesh(mesh: Mesh, stone: Stone = limestone) -> Text? {
  refusal_of(() => { _ = Structure(mesh, stone) })
}

test "a wedge is refused once its top is a hundredth of its foot" {
  reactions = Structure(wedge(0.011), limestone).respond([:own_weight]).reactions
  expect reactions.sum(reaction => reaction.z).round() == 32_718.0
  expect refusal_of_mesh(wedge(0.01)) == "brick 0 is flat or inside out"
}

test "the stone is blamed first, then a brick's missing point, its shape and a support's point" {
  var mesh = wedge(0.01)
  mesh.held.push(Freedom { point: 27, axis: :x })
  mesh.bricks[0][26] = 99
  expect refusal_of_mesh(mesh, Stone { ..limestone, density: -1.0 })
    == "no stone has that stiffness, Poisson's ratio and density"
  expect refusal_of_mesh(mesh) == "the mesh has no point 99"
  mesh.bricks[0][26] = 26
  expect refusal_of_mesh(mesh) == "brick 0 is flat or inside out"
  mesh.points = wedge(1.0).points
  expect refusal_of_mesh(mesh) == "the mesh has no point 27"
}
