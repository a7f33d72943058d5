// Finds whether a barrel stands, by reducing its loads and bed joints to one cross-section.
import ../floats/scale { largest, least_scale }
import ./barrel { BadBarrel, Courses }
import ./joint_forces { section_of }
import ./least_reach
import ./loads { Loading }
import ./model { Model }
import ./problem { Problem }
import ./thrust { Bed, Thrust, ThrustReport, depthwise }

// Thrust reports and push limits both take their verdicts from here, so the two can't disagree.
pub fn line_for(model: Model, courses: Courses, loading: Loading, friction: F64) -> ThrustReport
    fails Problem | BadBarrel {
  beds = beds_of(model, courses, loading)
  line = least_reach.best_line(beds, friction) catch _ { fail Problem.not_finite }
  ThrustReport { line }
}

fn beds_of(model: Model, courses: Courses, loading: Loading) -> List<Bed>
    fails Problem | BadBarrel {
  claim if succeeds { result.size == courses.count + 1 }

  added = loads_from_crown(model, courses, loading)
  most = largest(added.flat_map(load => [load.x, load.z]))
  var beds = List<Bed>()
  for index, named in courses.bed_joints() {
    shape = section_of(model, named, index) catch e { fail BadBarrel { reason: "{e}" } }
    across = depthwise(shape.normal)
    (low, high) = shape.extent(across)
    half_depth = (high - low) / 2.0
    if most > 0.0 and min(most, most * half_depth) < least_scale { fail Problem.underflow }
    beds.push(Bed {
      normal: shape.normal,
      middle: shape.centroid + across * (low + half_depth),
      half_depth,
      side: if courses.has_piece_on_right(index) { 1.0 } else { -1.0 },
      load: added[index],
    })
  }

  beds
}

// Returns each bed joint's thrust from left to right, less the crown's.
fn loads_from_crown(model: Model, courses: Courses, loading: Loading) -> List<Thrust> {
  var on_courses = List.filled(courses.count, Thrust.zero())
  for index, points in model.mesh.bricks {
    edit sum = on_courses[courses.course_of(index)]
    for at, force in loading.on_brick(model.bricks[index]) {
      sum += Thrust.of(force, model.mesh.points[points[at]])
    }
  }

  for load in loading.loads {
    if load is :force(point, newtons) and courses.course_loaded_at(point) is some(course) {
      on_courses[course] += Thrust.of(newtons, model.mesh.points[point])
    }
  }

  crown = courses.count / 2
  var sums = List.filled(courses.count + 1, Thrust.zero())
  for course in crown..courses.count { sums[course + 1] = sums[course] + on_courses[course] }
  for course in reverse 0..crown { sums[course] = sums[course + 1] - on_courses[course] }
  sums
}
