// A joint's shape as it's seen along its mean normal, with straight edges between its points.
import vectors { Vec2 }
import ../floats/scale { largest }
import ./joint { Face, JointFlaw }
import ./stress { Vector }

// A place in the section's plane, from its centroid and in units of its size. So the fourth power
// of a length stays in range, whatever the mesh's scale.
type Spot = Vec2<F64>

pub type Section {
  pub readonly area: F64,
  pub readonly centroid: Vector,
  pub readonly normal: Vector,
  pub readonly size: F64,  // about the greatest distance across it
  axes: [Vector; 2],
  spread: Spread,
  outline: List<Spot>,  // convex, and anticlockwise
}

// The means, over the area, of the products of a spot's coordinates.
data Spread { xx: F64, xy: F64, yy: F64 }
Spread is vector

// Each quarter of a face is its middle point and these three, which run anticlockwise.
const quarters = [(3, 0, 1), (1, 2, 5), (5, 8, 7), (7, 6, 3)]

data Quarter { brick: Int, corners: [Vector; 4] }

fn Quarter.diagonals(self) -> (Vector, Vector) {
  (@corners[2] - @corners[0], @corners[3] - @corners[1])
}

// Its area times its normal.
fn Quarter.facing(self) -> Vector {
  (first, second) = @diagonals()
  first.cross(second) / 2.0
}

// How far off `facing` may be, if each diagonal is off by `blur`.
fn Quarter.error(self, blur: F64) -> F64 {
  (first, second) = @diagonals()
  blur * (magnitude(first) + magnitude(second))
}

fn Quarter.triangles(self) -> [[Vector; 3]; 2] {
  [middle, a, b, c] = @corners
  [[middle, a, b], [middle, b, c]]
}

// A vector's length, even if its square would overflow or underflow.
pub fn magnitude(vector: Vector) -> F64 {
  scale = largest([vector.x, vector.y, vector.z])
  if scale == 0.0 { 0.0 } else { scale * (vector / scale).dot(vector / scale).sqrt() }
}

pub fn Section.new(faces: [Face], places: [Vector]) -> Section fails JointFlaw {
  require not faces.is_empty()

  origin = places[faces[0].points[4]]
  offsets = faces.flat_map(face => face.points.map(point => places[point] - origin))
  size = largest(offsets.map(magnitude))
  points = offsets.map(offset => offset / size)
  var parts = List<Quarter>()
  for index, face in faces {
    own = points.chunk(index, 9)
    for (a, b, c) in quarters {
      parts.push(Quarter { brick: face.brick, corners: [own[4], own[a], own[b], own[c]] })
    }
  }

  normal = mean_normal(parts, 4.0 * F64.epsilon() * (1.0 + magnitude(origin) / size))
  triangles = parts.flat_map(part => part.triangles())
  areas = triangles.map(([a, b, c]) => (b - a).cross(c - a).dot(normal) / 2.0)
  var area = 0.0, moment = Vector.zero()
  for index, [a, b, c] in triangles {
    area += areas[index]
    moment += (a + b + c) * areas[index]
  }

  middle = moment / (3.0 * area)
  axes = axes_for(points, normal)
  var spread = Spread { xx: 0.0, xy: 0.0, yy: 0.0 }
  for index, corners in triangles {
    spread += spread_of(corners.map(corner => flattened(corner - middle, axes))) * areas[index]
  }

  Section {
    area: area * size * size,
    centroid: origin + middle * size,
    normal,
    size,
    axes,
    spread: spread / area,
    outline: convex_outline(points.map(point => flattened(point - middle, axes))),
  }
}

// Allows for the points' rounding, which is `blur`, so that a right angle is still one in a mesh
// that has been turned or moved.
fn mean_normal(parts: [Quarter], blur: F64) -> Vector fails JointFlaw {
  var total = Vector.zero(), error = 0.0
  for part in parts {
    total += part.facing()
    error += part.error(blur)
  }

  area = magnitude(total)
  if not area > error { fail :no_mean_normal }
  normal = total / area
  for part in parts {
    doubt = part.error(blur) + magnitude(part.facing()) * error / area
    if not part.facing().dot(normal) > doubt { fail :turned_face(part.brick) }
  }

  normal
}

// One axis runs towards the farthest point, so that a long joint's width isn't lost in rounding.
fn axes_for(points: [Vector], normal: Vector) -> [Vector; 2] {
  turned = points.map(point => normal.cross(point))
  longest = turned.max_by(magnitude) else panic("a face has points")
  across = longest / magnitude(longest)
  [across.cross(normal), across]
}

fn flattened(offset: Vector, axes: [Vector; 2]) -> Spot {
  Spot { x: offset.dot(axes[0]), y: offset.dot(axes[1]) }
}

fn spread_of(triangle: [Spot]) -> Spread {
  var sum = Spread { xx: 0.0, xy: 0.0, yy: 0.0 }
  for Spot { x, y } in triangle + [triangle[0] + triangle[1] + triangle[2]] {
    sum += Spread { xx: x * x, xy: x * y, yy: y * y }
  }

  sum / 12.0
}

// Andrew's monotone chain: the lower half from left to right, and then the upper half back.
fn convex_outline(spots: [Spot]) -> List<Spot> {
  rising = spots.sorted_by(spot => (spot.x, spot.y))
  left_turns(rising) + left_turns(rising.reversed())
}

// Leaves out the last spot, with which the other half starts.
fn left_turns(spots: [Spot]) -> List<Spot> {
  var chain = List<Spot>()
  for spot in spots {
    while chain.last_items(2) is [a, b] and (b - a).cross(spot - b) <= 0.0 { chain.pop() }
    chain.push(spot)
  }

  chain.pop()
  chain
}

// Whether the place that's `offset` from the centroid is within the convex outline, or on it.
pub fn Section.surrounds(self, offset: Vector) -> Bool {
  spot = flattened(offset / @size, @axes)
  for index, from in @outline {
    to = @outline[(index + 1) % @outline.size]
    if not (to - from).cross(spot - from) >= 0.0 { return false }
  }

  true
}

// The least and the greatest of the linear pressures that add up to a force, which presses at
// `offset` from the centroid.
pub fn Section.pressures(self, pressing: F64, offset: Vector) -> (F64, F64) {
  Spot { x, y } = flattened(offset / @size, @axes)
  Spread { xx, xy, yy } = @spread
  slope = Spot { x: yy * x - xy * y, y: xx * y - xy * x } / (xx * yy - xy * xy)
  (low, high) = @range_along(slope)
  mean = pressing / @area
  (mean * (1.0 + low), mean * (1.0 + high))
}

// The least and the greatest distance from the centroid, along a unit vector in the plane.
pub fn Section.extent(self, direction: Vector) -> (F64, F64) {
  @range_along(flattened(direction, @axes) * @size)
}

fn Section.range_along(self, slope: Spot) -> (F64, F64) {
  var low = F64.infinity(), high = -F64.infinity()
  for corner in @outline {
    (low, high) = (min(low, slope.dot(corner)), max(high, slope.dot(corner)))
  }

  (low, high)
}
