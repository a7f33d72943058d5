type Few = Int where 1 <= it <= 3

test "the limit on a barrel's size counts its points, as if ribs ran all along it" (
  bay_count: Few,
  up: Few,
  along: Few,
  through: Few,
) {
  (barrel, fineness) = (Barrel { bay_count, rib_depth: 0.0 }, Fineness { up, along, through })

  // A rib is one more brick deep.
  thicker = barrel.mesh(Fineness { ..fineness, through: through + 1 })
  expect barrel.most_unknowns(fineness) == F64(3 * thicker.points.size)
}

test "a barrel is refused for its own fault, and not for one that follows from it" {
  fineness = Fineness {}
  expect Barrel { thickness: F64.infinity() }.flaw(fineness) == "a length isn't positive and finite"
  expect Barrel { rib_depth: 5.0 }.flaw(fineness)
    == "a rib's depth isn't from 0 to less than half the span"
  expect Barrel { bay_count: 1 << 20 }.flaw(fineness)
    == "the mesh is too fine for a matrix of 2^32 unknowns"
}
