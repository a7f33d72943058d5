// Finds the greatest sideways push under which a barrel stands, by bisection.
//
// Pressing, slipping and staying within a joint's depth are all linear in the crown's thrust and
// the push together. So a barrel that stands under two pushes stands under all those between them.
import ./least_reach { Overflow, best_line }
import ./thrust { Bed, Thrust }

// Each is a fraction of the stone's weight from 0 to 1. It's rounded down to a thousandth, so that
// the barrel stands under the figure itself. Right is towards positive x.
pub data PushLimits { right: F64, left: F64 }

const steps = 1000

// The barrel has to stand on these beds. `sways` is what a push of 1 to the right adds to each
// one's load.
pub fn limits(beds: [Bed], sways: [Thrust], friction: F64) -> PushLimits fails Overflow {
  PushLimits {
    right: greatest_push(beds, sways, friction),
    left: greatest_push(beds, sways.map(sway => sway * -1.0), friction),
  }
}

fn greatest_push(beds: [Bed], sways: [Thrust], friction: F64) -> F64 fails Overflow {
  var stood = 0, too_much = steps + 1
  while too_much - stood > 1 {
    trial = (stood + too_much) / 2
    if stands(pushed(beds, sways, fraction(trial)), friction) {
      stood = trial
    } else {
      too_much = trial
    }
  }

  fraction(stood)
}

fn fraction(step: Int) -> F64 { F64(step) / F64(steps) }

fn pushed(beds: [Bed], sways: [Thrust], push: F64) -> List<Bed> {
  List.filled_by(beds.size, at => Bed { ..beds[at], load: beds[at].load + sways[at] * push })
}

// Under loads far heavier than the stone, a millionth of reach is worth more than a thousandth of
// push. So this asks for a line within the stone, and not for one that's nearly the best.
fn stands(beds: [Bed], friction: F64) -> Bool fails Overflow {
  best_line(beds, friction, enough: 1.0) is some(line) and line.reach <= 1.0
}
