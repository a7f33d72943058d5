import ./blocks { block, level, pier }

test "each of a brick's six faces is flat, in rows, and turned inward" {
  mesh = block(1, 1, 1)
  faces = Joint { piece: [0], points: List.filled_by(26, at => (at + 14) % 27) }.faces(mesh)
  expect faces.map(face => face.points[4]).sorted() == [4, 10, 12, 14, 16, 22]
  for face in faces {
    places = face.points.map(point => mesh.points[point])
    (across, along) = (places[1] - places[0], places[3] - places[0])
    for at, place in places {
      expect place == places[0] + across * F64(at % 3) + along * F64(at / 3)
    }

    expect places[4] + across.cross(along) * 2.0 == mesh.points[13]
  }
}

test "a joint has only the faces whose points are all named" {
  mesh = block(2, 1, 2)
  expect level(mesh, [0, 1, 2, 3], 0.0).faces(mesh).map(face => face.brick) == [0, 1]
}

expect Joint { piece: [3, 1, 3], points: [9, 9, -1] }.in_order()
  == Joint { piece: [1, 3], points: [-1, 9] }

test "a joint that isn't a set of the piece's outer faces is refused, with the reason" {
  mesh = pier()
  base = level(mesh, [0], 0.0)
  expect Joint { ..base, piece: [0, 4] }.faces(mesh) fails :no_such_brick(4)
  expect Joint { ..base, piece: [-1] }.faces(mesh) fails :no_such_brick(-1)
  expect Joint { ..base, points: base.points + [81] }.faces(mesh) fails :no_such_point(81)
  expect Joint { ..base, points: [-1] }.faces(mesh) fails :no_such_point(-1)
  expect Joint { ..base, points: base.points[..8] }.faces(mesh) fails :no_faces
  expect Joint { ..base, piece: [] }.faces(mesh) fails :no_faces
  expect Joint { ..base, points: base.points + [80] }.faces(mesh) fails :stray_point(80)
  expect level(mesh, [0, 1, 2, 3], 2.0).faces(mesh) fails :inner_face(1, 2)
}
