// Loads, the forces that they come to, and which of them are refused. The refusals are in this
// order, and each is for the first load at fault:
//
// 1. `Loading.new` refuses a load that's on a missing point, or else isn't finite.
// 2. It then refuses one that would be lost in the rounding of others that cancel.
// 3. `Loading.on_points`, which a response begins with, refuses a push that's too slight to give
//    any force. The response may then be refused itself, if its figures overflow or underflow.
// 4. `Loading.check_across_nave`, which only a line of thrust needs, refuses a load along the nave.
import ../floats/scale { largest, least_scale }
import ./brick { Brick }
import ./mesh { Mesh }
import ./mesh_checks { check_point, has_point }
import ./problem { Problem }
import ./stress { Vector }
import ./weight { Weight }

pub type Load =
  | own_weight
  | push(Vector)  // on all the stone, as a fraction of its weight, like an earthquake's
  | force(point: Int, newtons: Vector)

// `index` is the load's place in the list that was given.
pub data LoadAlongNave { index: Int }

LoadAlongNave is Shown {
  fn text(self) -> Text { "load {@index} has a part along the nave" }
}

// Loads that act together on some stone. Every figure is worked out from one of these, so none
// comes from loads that `new` refuses.
pub type Loading {
  pub readonly loads: [Load],
  pub readonly weight: read Weight,
  fraction: Vector,  // of its weight, that own weight and the pushes put on all the stone
}

pub spec fn makes_sense(load: Load, mesh: Mesh) -> Bool {
  match load {
    :own_weight => true
    :push(fraction) => fraction.is_finite()
    :force(point, newtons) => has_point(mesh, point) and newtons.is_finite()
  }
}

pub fn Loading.new(loads: [Load], mesh: Mesh, weight: Weight) -> Loading fails Problem {
  claim if succeeds {
    every load in loads { makes_sense(load, mesh) }
  }

  claim if succeeds {
    identical(result.loads, loads) and identical(result.weight, weight)
  }

  claim if fails :no_such_point(point) { not has_point(mesh, point) }
  claim if fails problem { problem is :no_such_point(_) | :not_finite | :lost_load(_) }

  check_each(loads, mesh)
  var fraction = Vector.zero()
  for load in loads { fraction += fraction_of_weight(load) }
  loading = Loading { loads, weight, fraction }
  if loading.lost_load() is some(index) { fail :lost_load(index) }
  loading
}

fn check_each(loads: [Load], mesh: Mesh) fails Problem {
  claim succeeds == every load in loads { makes_sense(load, mesh) }
  claim if fails :no_such_point(point) { not has_point(mesh, point) }
  claim if fails problem { problem is :no_such_point(_) | :not_finite }

  for load in loads {
    match load {
      :own_weight => {}
      :push(fraction) => if not fraction.is_finite() { fail :not_finite }
      :force(point, newtons) => {
        check_point(mesh, point)
        if not newtons.is_finite() { fail :not_finite }
      }
    }
  }
}

// What a load puts on all the stone.
fn fraction_of_weight(load: Load) -> Vector {
  match load {
    :own_weight => Vector { x: 0.0, y: 0.0, z: -1.0 }
    :push(fraction) => fraction
    :force(_, _) => Vector.zero()
  }
}

// Loads that cancel leave their rounding behind. If they're no more than this many times the
// smallest load, that's about a ten millionth of it.
const most_cancelled = 1e9

// Returns the smallest load's index, if so much cancels along an axis that it could be lost. Where
// the loads act doesn't matter, since a line of thrust adds them up over the whole barrel.
fn Loading.lost_load(self) -> Int? {
  totals = @loads.map(load => {
    if load is :force(_, newtons) { newtons } else { @weight.total(fraction_of_weight(load)) }
  })

  cancelled = largest(List.filled_by(3, axis => {
    parts = totals.map(total => total.component(axis))
    min(parts.sum(part => max(part, 0.0)), parts.sum(part => max(-part, 0.0)))
  }))

  // Every figure has the rounding of what acts on all the stone, so no more than that loses
  // nothing.
  if cancelled <= size_of(@weight.total(@fraction)) { return none }
  sizes = totals.map(size_of)
  smallest = try sizes.filter(size => size > 0.0).min()
  if cancelled / most_cancelled > smallest { sizes.find(smallest) } else { none }
}

fn size_of(vector: Vector) -> F64 { largest([vector.x, vector.y, vector.z]) }

// Returns the force on each point. The loads are added one at a time, which rounds otherwise than
// their whole `fraction` would.
pub fn Loading.on_points(self) -> List<Vector> fails Problem {
  claim if succeeds { result.size == @weight.masses.size }
  claim if fails { fails :underflow }

  var forces = List.filled(@weight.masses.size, Vector.zero())
  for load in @loads {
    match load {
      :own_weight => for point, edit force in forces { force.z -= @weight.at_point(point) }
      :push(fraction) => for point, edit force in forces {
        force += fraction * @weight.at_point(point)
      }
      :force(point, newtons) => forces[point] += newtons
    }
  }

  if forces.all(force => force == Vector.zero()) and @loads.any(load => @is_too_slight(load)) {
    fail :underflow
  }

  forces
}

// Whether it's a push whose forces may all be rounded to 0, which would look like no load.
fn Loading.is_too_slight(self, load: Load) -> Bool {
  :push(fraction) = load else return false
  (size, mass) = (size_of(fraction), largest(@weight.masses))
  size > 0.0 and mass > 0.0 and size * mass < least_scale
}

// Returns what own weight and the pushes put on one brick, at each of its points.
pub fn Loading.on_brick(self, solid: Brick) -> List<Vector> {
  @weight.in_brick(solid).map(share => @fraction * share)
}

pub fn Loading.check_across_nave(self) fails LoadAlongNave {
  claim succeeds == every load in @loads {
    if load is :push(vector) | :force(_, vector) { vector.y == 0.0 }
  }

  if @loads.find_where(is_along_nave) is some(index) { fail LoadAlongNave { index } }
}

fn is_along_nave(load: Load) -> Bool {
  match load {
    :own_weight => false
    :push(vector) | :force(_, vector) => vector.y != 0.0
  }
}
