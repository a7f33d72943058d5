// The reports that a mason judges a structure by.
part of structure

// `index` is the joint's place in the list that was given.
pub data BadJoint { index: Int, flaw: JointFlaw }

BadJoint is Shown {
  fn text(self) -> Text { "joint {@index}: {@flaw}" }
}

pub data BadFriction { friction: F64 }

BadFriction is Shown {
  fn text(self) -> Text { "a friction of {@friction} is negative or isn't finite" }
}

fn check_friction(friction: F64) fails BadFriction {
  if not 0.0 <= friction < F64.infinity() { fail BadFriction { friction } }
}

// Reports what each joint carries, under some loads that act together. It solves once for all of
// the joints, so ask for them in one call.
pub fn Structure.joint_reports(
  self,
  joints: [Joint],
  loads: [Load],
  friction: F64,
) -> List<JointReport> fails Problem | BadFriction | BadJoint uses nothing {
  claim (fails BadFriction) == (friction < 0.0 or not friction.is_finite())
  claim if succeeds {
    every load in loads { makes_sense(load, @mesh()) }
  }

  claim if succeeds { result.size == joints.size }
  claim if succeeds {
    every named in joints { named.is_in(@mesh()) }
  }

  claim if succeeds {
    every report in result { report.is_consistent(friction) and report.is_finite() }
  }

  check_friction(friction)
  loading = @model.loading(loads)
  response = response_to(loading, @model, @factor)
  var reports = List<JointReport>()
  for index, named in joints {
    ordered = named.in_order()
    shape = section_of(@model, ordered, index)
    forces = received(@model, ordered, loading, response.displacements)
    (force, moment) = resultant(forces, @mesh().points, shape)
    report = bearing.judge(shape, force, moment, friction)
    if not report.is_finite() { fail Problem.not_finite }
    reports.push(report)
  }

  reports
}

fn section_of(model: Model, named: Joint, index: Int) -> Section fails BadJoint {
  Section(named.faces(model.mesh), model.mesh.points) catch flaw { fail BadJoint { index, flaw } }
}

// Returns the force that the piece receives at each of the joint's points. That's what its bricks
// need there to keep their shapes, less their own weight and push. A brick counts even if it only
// touches the joint with an edge or a corner.
fn received(
  model: Model,
  named: Joint,
  loading: Loading,
  displacements: [Vector],
) -> Map<Int, Vector> {
  var forces = Map.of(named.points, point => (point, Vector.zero()))
  for index in named.piece {
    points = model.mesh.bricks[index]
    if not points.any(point => forces.has(point)) { continue }
    solid = model.bricks[index]
    needed = Gradients(solid).forces(model.stone, gather(displacements, points))
    for at, own in loading.on_brick(solid) {
      if edit forces.get(points[at]) is some(force) { force += needed[at] - own }
    }
  }

  forces
}

// Returns the sum of the forces at a joint's points, and their moment about its centroid.
fn resultant(forces: Map<Int, Vector>, places: [Vector], shape: Section) -> (Vector, Vector)
    fails Problem {
  var total = Vector.zero(), moment = Vector.zero(), most = 0.0
  for point, force in forces {
    total += force
    moment += (places[point] - shape.centroid).cross(force)
    most = largest([most, force.x, force.y, force.z])
  }

  scales = [most, most * shape.size, most / shape.area]
  if shape.area < least_scale or (most > 0.0 and scales.any(scale => scale < least_scale)) {
    fail :underflow
  }

  (total, moment)
}

// Finds a line of thrust of least reach, and so whether the barrel stands. The structure has to
// have been made from `nave.mesh(fineness)`.
pub fn Structure.thrust_report(
  self,
  nave: Barrel,
  loads: [Load],
  friction: F64,
  fineness: Fineness = Fineness {},
) -> ThrustReport fails Problem | BadFriction | BadBarrel | LoadAlongNave uses nothing {
  claim (fails BadFriction) == (friction < 0.0 or not friction.is_finite())
  claim if succeeds {
    every load in loads { makes_sense(load, @mesh()) }
  }

  claim if succeeds {
    every load in loads {
      if load is :push(vector) | :force(_, vector) { vector.y == 0.0 }
    }
  }

  claim if succeeds and result.line is some(line) { line.is_sound(friction) and line.is_finite() }

  // A vault is never said to stand without a line that holds at every one of its joints.
  claim if succeeds and result.stands() {
    result.line is some(line)
      and line.crossings.size == 2 * fineness.up + 1
      and every crossing in line.crossings {
        crossing.pressing > 0.0
          and crossing.reach <= 1.0
          and crossing.shear <= friction * crossing.pressing
      }
  }

  check_friction(friction)
  loading = @model.loading(loads)

  // The line doesn't depend on the response, but the same loads have to be refused.
  _ = response_to(loading, @model, @factor)
  loading.check_across_nave()

  courses = nave.courses(fineness)
  if courses.mesh != @mesh() {
    fail BadBarrel { reason: "the structure's mesh isn't this barrel's, at this fineness" }
  }

  line_for(@model, courses, loading, friction)
}

// Push limits take their verdicts from here too, so the two can't disagree.
fn line_for(model: Model, courses: Courses, loading: Loading, friction: F64) -> ThrustReport
    fails Problem | BadBarrel {
  beds = beds_of(model, courses, loading)
  line = least_reach.best_line(beds, friction) catch _ { fail Problem.not_finite }
  ThrustReport { line }
}

fn beds_of(model: Model, courses: Courses, loading: Loading) -> List<Bed>
    fails Problem | BadBarrel {
  claim if succeeds { result.size == courses.count + 1 }

  added = loads_from_crown(model, courses, loading)
  most = largest(added.flat_map(load => [load.x, load.z]))
  var beds = List<Bed>()
  for index, named in courses.bed_joints() {
    shape = section_of(model, named, index) catch e { fail BadBarrel { reason: "{e}" } }
    across = depthwise(shape.normal)
    (low, high) = shape.extent(across)
    half_depth = (high - low) / 2.0
    if most > 0.0 and min(most, most * half_depth) < least_scale { fail Problem.underflow }
    beds.push(Bed {
      normal: shape.normal,
      middle: shape.centroid + across * (low + half_depth),
      half_depth,
      side: if courses.has_piece_on_right(index) { 1.0 } else { -1.0 },
      load: added[index],
    })
  }

  beds
}

// Returns each bed joint's thrust from left to right, less the crown's.
fn loads_from_crown(model: Model, courses: Courses, loading: Loading) -> List<Thrust> {
  var on_courses = List.filled(courses.count, Thrust.zero())
  for index, points in model.mesh.bricks {
    edit sum = on_courses[courses.course_of(index)]
    for at, force in loading.on_brick(model.bricks[index]) {
      sum += Thrust.of(force, model.mesh.points[points[at]])
    }
  }

  for load in loading.loads {
    if load is :force(point, newtons) and courses.course_loaded_at(point) is some(course) {
      on_courses[course] += Thrust.of(newtons, model.mesh.points[point])
    }
  }

  crown = courses.count / 2
  var sums = List.filled(courses.count + 1, Thrust.zero())
  for course in crown..courses.count { sums[course + 1] = sums[course] + on_courses[course] }
  for course in reverse 0..crown { sums[course] = sums[course + 1] - on_courses[course] }
  sums
}
