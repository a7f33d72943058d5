// Generates a pointed barrel vault with transverse ribs, like the nave at Autun. x runs across the
// nave from its middle, y along it and z up from the springing, where both walls hold the stone.
import ./brick { point_count }
import ./joint { Joint }
import ./mesh { Axis, Freedom, Mesh }
import ./stress { Vector }

// Lengths are in metres. Each bay has a rib at both ends, which it shares with its neighbours.
pub data Barrel {
  span: F64 = 10.0,       // between the undersides of the web
  rise: F64 = 6.5,        // to the underside of the web's crown, and half the span if it's round
  thickness: F64 = 0.35,  // of the web
  bay_length: F64 = 5.0,  // from one rib's centre to the next one's
  bay_count: Int = 6,
  rib_width: F64 = 0.6,
  rib_depth: F64 = 0.3,  // below the web, or 0 for a plain vault
}

// How many bricks the web is cut into. A rib is one brick wide and one deep.
pub data Fineness {
  up: Int = 20,    // from each springing to the crown
  along: Int = 6,  // between two ribs
  through: Int = 2,
}

pub data BadBarrel { reason: Text }

BadBarrel is Shown {
  fn text(self) -> Text { @reason }
}

pub fn Barrel.mesh(self, fineness: Fineness = Fineness {}) -> Mesh fails BadBarrel uses nothing {
  claim if succeeds {
    every point in result.points { point.is_finite() }
  }

  claim if succeeds {
    every length in [@span, @rise, @thickness, @bay_length, @rib_width] {
      length > 0.0 and length.is_finite()
    }
  }

  claim if succeeds { @rise >= @span / 2.0 and @rib_width < @bay_length }
  claim if succeeds { 0.0 <= @rib_depth < @span / 2.0 }
  claim if succeeds {
    @bay_count > 0 and fineness.up > 0 and fineness.along > 0 and fineness.through > 0
  }

  Courses { mesh, .. } = take @courses(fineness)
  mesh
}

// Returns the joints of `mesh(fineness)` that are at the springings and between its courses, from
// left to right. Each one's piece is the next course towards the crown, and the crown's is the
// course on its right.
pub fn Barrel.bed_joints(self, fineness: Fineness = Fineness {}) -> List<Joint> fails BadBarrel
    uses nothing {
  @courses(fineness).bed_joints()
}

// A barrel's mesh, and where each point is on the way round it. Courses and joints are counted from
// the left, so course c is between joints c and c + 1.
internal data Courses {
  mesh: Mesh,
  count: Int,
  steps: List<Int>,  // of each point from the left springing, in half bricks
}

internal fn Courses.course_of(self, brick: Int) -> Int { @steps[@mesh.bricks[brick][0]] / 2 }

internal fn Courses.has_piece_on_right(self, joint: Int) -> Bool { joint <= @count / 2 }

// The course that a force on this point loads. A force on a joint is part of what the piece
// receives, so it counts as being on the other side. At a springing that's the wall, which is none.
internal fn Courses.course_loaded_at(self, point: Int) -> Int? {
  (joint, is_on_it) = (@steps[point] / 2, @steps[point] % 2 == 0)
  course = if is_on_it and @has_piece_on_right(joint) { joint - 1 } else { joint }
  if 0 <= course < @count { course } else { none }
}

internal fn Courses.bed_joints(self) -> List<Joint> {
  var courses = List.filled(@count, List<Int>())
  for brick in 0..@mesh.bricks.size { courses[@course_of(brick)].push(brick) }
  var joints = List.filled_by(@count + 1, joint => {
    Joint { piece: courses[if @has_piece_on_right(joint) { joint } else { joint - 1 }], points: [] }
  })

  for point, step in @steps {
    if step % 2 == 0 { joints[step / 2].points.push(point) }
  }

  joints
}

internal fn Barrel.courses(self, fineness: Fineness) -> Courses fails BadBarrel {
  if @flaw(fineness) is some(reason) { fail BadBarrel { reason } }

  var mesh = Mesh { points: [], bricks: [], held: [] }, point_at = Map<Station, Int>()
  for slice in 0..=@bay_count * (fineness.along + 1) {
    has_rib = @rib_depth > 0.0 and slice % (fineness.along + 1) == 0
    for course in -fineness.up..fineness.up {
      for layer in (if has_rib { -1 } else { 0 })..fineness.through {
        var points = [0; point_count]
        for at, edit point in points {
          station = Station {
            around: 2 * course + at % 3,
            along: 2 * slice + at / 3 % 3,
            outward: 2 * layer + at / 9,
          }

          point = point_at.get_or_insert(station, point_at.size)
        }

        mesh.bricks.push(points)
      }
    }
  }

  for station, point in point_at {
    place = @place(station, fineness)
    if not place.is_finite() {
      fail BadBarrel { reason: "the lengths are too extreme to compute with" }
    }

    mesh.points.push(place)
    if station.around.abs() == 2 * fineness.up {
      for axis in Axis.all { mesh.held.push(Freedom { point, axis }) }
    }
  }

  steps = point_at.map((station, _) => station.around + 2 * fineness.up)
  Courses { mesh, count: 2 * fineness.up, steps }
}

fn Barrel.flaw(self, fineness: Fineness) -> Str? {
  lengths = [@span, @rise, @thickness, @bay_length, @rib_width]
  counts = [@bay_count, fineness.up, fineness.along, fineness.through]
  if not lengths.all(length => 0.0 < length < F64.infinity()) {
    "a length isn't positive and finite"
  } else if counts.any(count => count < 1) {
    "a count is less than 1"
  } else if @rise < @span / 2.0 {
    "the rise is less than half the span"
  } else if @rib_width >= @bay_length {
    "the ribs leave no room for the web"
  } else if not 0.0 <= @rib_depth < @span / 2.0 {
    "a rib's depth isn't from 0 to less than half the span"
  } else if @most_unknowns(fineness) > F64(1 << 32) {
    "the mesh is too fine for a matrix of 2^32 unknowns"
  } else {
    none
  }
}

// This counts in floats, since the product may not fit in an Int.
fn Barrel.most_unknowns(self, fineness: Fineness) -> F64 {
  slices = F64(@bay_count) * (F64(fineness.along) + 1.0) + 1.0
  3.0 * (4.0 * F64(fineness.up) + 1.0) * (2.0 * slices + 1.0) * (2.0 * F64(fineness.through) + 3.0)
}

// A point's place, counted in half bricks from the crown, the first rib's end and the web's
// underside.
data Station { around: Int, along: Int, outward: Int }

fn Barrel.place(self, station: Station, fineness: Fineness) -> Vector {
  // The right half is an arc whose centre is on the springing line, `offset` left of the middle.
  half = @span / 2.0
  offset = (@rise * @rise - half * half) / @span
  radius = half
    + offset
    + if station.outward < 0 {
      @rib_depth * F64(station.outward) / 2.0
    } else {
      @thickness * F64(station.outward) / F64(2 * fineness.through)
    }

  // Even steps along the chord are pushed out to the arc, which needs no sines, and makes the
  // bricks shortest at the springing and the crown.
  down = F64(station.around.abs()) / F64(2 * fineness.up)
  across = offset + down * (radius - offset)
  height = (1.0 - down) * (radius * radius - offset * offset).sqrt()
  stretch = radius / (across * across + height * height).sqrt()
  Vector {
    x: F64(station.around.sign()) * (stretch * across - offset),
    y: @distance_along(station.along, fineness),
    z: stretch * height,
  }
}

fn Barrel.distance_along(self, along: Int, fineness: Fineness) -> F64 {
  steps_per_bay = 2 * (fineness.along + 1)
  step = along % steps_per_bay
  in_bay = if step <= 2 {
    @rib_width * F64(step) / 2.0
  } else {
    @rib_width + (@bay_length - @rib_width) * F64(step - 2) / F64(2 * fineness.along)
  }

  @bay_length * F64(along / steps_per_bay) + in_bay
}
