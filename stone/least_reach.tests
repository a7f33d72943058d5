import ./blocks { is_near, two_stones, xyz }

test "three joints can all be centred, however large the friction is" {
  line = try best_line(two_stones(), each(0.3, 1e9, F64.max_value()))
  expect line.reach <= 1e-6 and is_near(line.crossings[0].force, xyz(2.0, 0.0, 8.0), 1e-5)
}

// The thrust is at most 8 f. About the crown's centre, 8 (1 - r / 2) = 8 f (4 + r / 2).
test "too little friction for the centred line forces a greater reach" {
  friction = each(0.2, 0.1, 1e-3, 1e-6)
  line = try best_line(two_stones(), friction)
  expect line.reach.is_near((2.0 - 8.0 * friction) / (1.0 + friction), 1e-6 * max(line.reach, 1.0))
}

test "a line that's just within the stone is found, though it's far less than a millionth better" {
  friction = each(0.2, 0.1, 1e-3)
  least = (2.0 - 8.0 * friction) / (1.0 + friction)
  [inside, outside] = [least + 1e-12, least - 1e-12].map(depth => {
    two_stones().map(bed => Bed { ..bed, half_depth: bed.half_depth * depth })
  }) else panic("there are two")

  expect (try best_line(inside, friction)).reach <= 1.0
  expect 1.0 < (try best_line(outside, friction)).reach < 1.0 + 1e-6
}

test "there's no line without friction, or without a load that bears down" {
  expect best_line(two_stones(), 0.0) is none
  factor = each(0.0, -1.0)
  expect best_line(two_stones().map(bed => Bed { ..bed, load: bed.load * factor }), 0.6) is none
}

test "an overflow isn't taken for the lack of a line" {
  beds = two_stones().map(bed => Bed { ..bed, load: bed.load * 1e307 })
  expect best_line(beds, 0.6) fails Overflow {}
}

// Only one stone has a load, so the other's thrust has to be at 45 degrees to both of its joints.
test "a line is found where a friction of 1 leaves nothing to spare" (push: i8, is_left: Bool) {
  force = xyz(F64(push) / 77.0, 0.0, -8.3)
  load = Thrust.of(force, xyz(if is_left { -3.0 } else { 3.0 }, 0.0, 3.0))
  var beds = two_stones()
  (beds[0].load, beds[2].load) = if is_left {
    (load * -1.0, Thrust.zero())
  } else {
    (Thrust.zero(), load)
  }

  expect (try best_line(beds, 1.0)).reach <= 1e-6
  expect best_line(beds, 1.0 - 1e-9) is none
}

test "a line is found without friction, if the loads leave no shear" (push: u8) {
  inward = 0.1 + F64(push) / 7.0
  var beds = two_stones()
  beds[0].load = Thrust.of(xyz(inward, 0.0, -8.3), xyz(-4.0, 0.0, 4.0)) * -1.0
  beds[2].load = Thrust.of(xyz(-inward, 0.0, -8.3), xyz(4.0, 0.0, 4.0))
  expect (try best_line(beds, 0.0)).reach <= 1e-6
}
