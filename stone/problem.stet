// Why a structure can't be built, or can't respond to some loads.
import ./mesh { Freedom }

pub type Problem =
  | impossible_stone
  | no_such_point(Int)
  | distorted_brick(Int)
  | unstable(Freedom)             // Its pivot was negative or had vanished.
  | not_finite                    // A point, a load, a stiffness or a result is infinite or NaN.
  | underflow                     // The masses, the loads or the results have lost digits.
  | overlapping_bricks(Int, Int)  // The first has the second's middle point.
  | lost_load(Int)                // It's too small beside others that cancel.

Problem is Shown {
  fn text(self) -> Text {
    match self {
      :impossible_stone => "no stone has that stiffness, Poisson's ratio and density"
      :no_such_point(point) => "the mesh has no point {point}"
      :distorted_brick(brick) => "brick {brick} is flat or inside out"
      :overlapping_bricks(a, b) => "bricks {a} and {b} fill the same space"
      :unstable(at) => "nothing stops point {at.point} from moving along {at.axis.name}"
      :not_finite => "a point, a load, a stiffness or a result isn't finite"
      :underflow => "the masses, the loads or the results are too small to compute with"
      :lost_load(index) =>
        "load {index} would be lost in the rounding of far larger ones that cancel"
    }
  }
}
