import ./blocks { block, is_near, level, moved, pier, points_where, turned, xyz }
import ./joint { Joint }
import ./mesh { Mesh }

fn section_of(joint: Joint, mesh: Mesh) -> Section { Section(joint.faces(mesh), mesh.points) }

test "a rectangle has the textbook's figures, at any scale" {
  (mesh, scale) = (block(3, 1, 1), each(1.0, 1e-100, 1e100))
  section = section_of(level(mesh, [0, 1, 2], 1.0), moved(mesh, place => place * scale))
  expect (section.area / scale / scale).is_near(3.0, 1e-14)
  expect is_near(section.centroid / scale, xyz(1.5, 0.5, 1.0), 1e-14)
  expect section.normal == xyz(0.0, 0.0, -1.0)

  // The mean pressure is 2, and each way adds six times the offset over the width.
  (least, greatest) = section.pressures(6.0 * scale * scale, xyz(0.25, -0.05, 0.0) * scale)
  expect least.is_near(2.0 * 0.2, 1e-13) and greatest.is_near(2.0 * 1.8, 1e-13)
}

// Three unit squares, without the one from (1, 1) to (2, 2). About its centroid at (5/6, 5/6), the
// second moments are 11/12, and their product is -1/3.
test "an L has its own pressures, and an outline that spans its notch, however it's turned" {
  mesh = block(2, 2, 1)
  points = points_where(mesh, place => place.z == 0.0 and min(place.x, place.y) <= 1.0)
  section = section_of(Joint { piece: [0, 1, 2], points }, moved(mesh, turned))
  expect section.area.is_near(3.0, 1e-14)
  expect is_near(section.centroid, turned(xyz(5.0, 5.0, 0.0) / 6.0), 1e-14)
  expect is_near(section.normal, turned(xyz(0.0, 0.0, 1.0)), 1e-14)

  // The pressure 1 + (x - 5/6) has the force 3 and the moments 11/12 and -1/3.
  (least, greatest) = section.pressures(3.0, turned(xyz(11.0, -4.0, 0.0) / 36.0))
  expect least.is_near(1.0 / 6.0, 1e-13) and greatest.is_near(13.0 / 6.0, 1e-13)
  (low, high) = section.extent(turned(xyz(0.0, 1.0, 0.0)))
  expect low.is_near(-5.0 / 6.0, 1e-14) and high.is_near(7.0 / 6.0, 1e-14)

  for step in 0..900 {
    (x, y) = (F64(step % 30) / 10.0 - 0.47, F64(step / 30) / 10.0 - 0.47)
    expect section.surrounds(turned(xyz(x, y, 0.0)) - section.centroid)
      == (0.0 < x < 2.0 and 0.0 < y < 2.0 and x + y < 3.0)
  }
}

test "a joint that isn't flat is seen along its mean normal" {
  mesh = block(2, 1, 1)
  points = points_where(mesh, place => place.z == 0.0 or place.x == 0.0)
  section = section_of(Joint { piece: [0, 1], points }, mesh)
  expect section.area.is_near(5.0.sqrt(), 1e-14)
  expect is_near(section.normal, xyz(1.0, 0.0, 2.0) / 5.0.sqrt(), 1e-14)

  // Four fifths of what's seen is the base.
  expect is_near(section.centroid, xyz(0.8, 0.5, 0.1), 1e-14)
}

test "an edge that bulges is two straight lines" {
  var mesh = block(1, 1, 1)
  mesh.points[1].y = -0.2
  section = section_of(level(mesh, [0], 0.0), mesh)
  expect section.area.is_near(1.1, 1e-14)
  expect section.surrounds(xyz(0.25, -0.09, 0.0) - section.centroid)
  expect not section.surrounds(xyz(0.25, -0.11, 0.0) - section.centroid)
}

test "faces that cancel or turn a right angle are refused, wherever the mesh is" (far: u32) {
  upright = pier()
  ends = points_where(upright, place => place.z == 0.0 or place.z == 4.0)
  cap = points_where(upright, place => place.z == 4.0 or (place.z >= 3.0 and place.x != 0.5))
  for mesh in [upright, moved(upright, place => turned(place) + xyz(F64(far), 0.3, 0.0))] {
    expect section_of(Joint { piece: [0, 1, 2, 3], points: ends }, mesh) fails :no_mean_normal
    expect section_of(Joint { piece: [3], points: cap }, mesh) fails :turned_face(3)
    expect section_of(level(upright, [3], 4.0), mesh) succeeds
  }
}

test "a face that's just short of a right angle is accepted, and one just past it isn't" {
  mesh = block(1, 1, 1)
  cap = Joint { piece: [0], points: points_where(mesh, place => place.z == 1.0 or place.x != 0.5) }
  for taper in [1e-9, -1e-9] {
    tapered = moved(mesh, place => Vector { ..place, x: (place.x - 0.5) * (1.0 - taper * place.z) })
    if taper > 0.0 {
      expect section_of(cap, tapered).area.is_near(1.0, 1e-14)
    } else {
      expect section_of(cap, tapered) fails :turned_face(0)
    }
  }
}
