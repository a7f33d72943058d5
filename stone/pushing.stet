// Finds the greatest sideways push under which a barrel stands, by bisection.
//
// Pressing, slipping and staying within a joint's depth are all linear in the crown's thrust and
// the push together. So a barrel that stands under two pushes stands under all those between them.
import ./barrel { BadBarrel, Courses }
import ./least_reach
import ./loads { Load }
import ./model { Model }
import ./problem { Problem }
import ./standing { line_for }
import ./stress { Vector }

// Each is a fraction of the stone's weight from 0 to 1. It's rounded down to a thousandth, so that
// the barrel stands under the figure itself. Right is towards positive x.
pub data PushLimits { right: F64, left: F64 }

const push_steps = 1000

// Returns a number of thousandths. `way` is 1 for the right, and -1 for the left. The barrel has to
// stand without a push.
pub fn greatest_push(model: Model, courses: Courses, loads: [Load], friction: F64, way: F64) -> Int
    fails Problem | BadBarrel {
  claim if succeeds { 0 <= result <= 1000 }

  // A line is found under that push, and none under a thousandth more.
  claim if succeeds and result > 0 {
    stands_pushed(model, courses, loads, friction, way * (F64(result) / 1000.0))
  }

  claim if succeeds and result < 1000 {
    not stands_pushed(model, courses, loads, friction, way * (F64(result + 1) / 1000.0))
  }

  var stood = 0, too_much = push_steps + 1
  while too_much - stood > 1 {
    decreases too_much - stood

    trial = (stood + too_much) / 2
    if stands_pushed(model, courses, loads, friction, way * push_at(trial)) {
      stood = trial
    } else {
      too_much = trial
    }
  }

  stood
}

pub fn push_at(step: Int) -> F64 { F64(step) / F64(push_steps) }

fn stands_pushed(model: Model, courses: Courses, loads: [Load], friction: F64, push: F64) -> Bool
    fails Problem | BadBarrel {
  // A vault is never said to take a push without a line that holds at every one of its joints.
  claim if succeeds and result {
    last least_reach.best_line returned found
      and found is some(line)
      and line.crossings.size == courses.count + 1
      and every crossing in line.crossings {
        crossing.pressing > 0.0
          and crossing.reach <= 1.0
          and crossing.shear <= friction * crossing.pressing
      }
  }

  // Scaling one push would be quicker, but would round otherwise than a thrust report does, and the
  // two would disagree where a joint is just about to slip.
  pushed = loads + [Load.push(Vector { x: push, y: 0.0, z: 0.0 })]
  line_for(model, courses, model.loading(pushed), friction).stands()
}
