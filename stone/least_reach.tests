import ./blocks { is_near, two_stones, xyz }

test "three joints can all be centred, however large the friction is" {
  line = try best_line(two_stones(), each(0.3, 1e9, F64.max_value()))
  expect line.reach <= 1e-6 and is_near(line.crossings[0].force, xyz(2.0, 0.0, 8.0), 1e-5)
}

// The thrust is at most 8 f. About the crown's centre, 8 (1 - r / 2) = 8 f (4 + r / 2).
test "too little friction for the centred line forces a greater reach" {
  friction = each(0.2, 0.1, 1e-3, 1e-6)
  line = try best_line(two_stones(), friction)
  expect line.reach.is_near((2.0 - 8.0 * friction) / (1.0 + friction), 1e-6 * max(line.reach, 1.0))
}

test "there's no line without friction, or without a load that bears down" {
  expect best_line(two_stones(), 0.0) is none
  factor = each(0.0, -1.0)
  expect best_line(two_stones().map(bed => Bed { ..bed, load: bed.load * factor }), 0.6) is none
}

test "an overflow isn't taken for the lack of a line" {
  beds = two_stones().map(bed => Bed { ..bed, load: bed.load * 1e307 })
  expect best_line(beds, 0.6) fails Overflow {}
}
