type Few = Int where 1 <= it <= 3

test "the limit on a barrel's size counts its points, as if ribs ran all along it" (
  bay_count: Few,
  up: Few,
  along: Few,
  through: Few,
) {
  (barrel, fineness) = (Barrel { bay_count, rib_depth: 0.0 }, Fineness { up, along, through })

  // A rib is one more brick deep.
  thicker = barrel.mesh(Fineness { ..fineness, through: through + 1 })
  expect barrel.most_unknowns(fineness) == F64(3 * thicker.points.size)
}

test "a barrel is refused for its own fault, and not for one that follows from it" {
  fineness = Fineness {}
  expect Barrel { thickness: F64.infinity() }.flaw(fineness) == "a length isn't positive and finite"
  expect Barrel { rib_depth: 5.0 }.flaw(fineness)
    == "a rib's depth isn't from 0 to less than half the span"
  expect Barrel { bay_count: 1 << 20 }.flaw(fineness)
    == "the mesh is too fine for a matrix of 2^32 unknowns"
}

test "a barrel with any one odd figure is refused, or has all its bricks" (
  length: F64,
  count: Int,
) {
  (plain, coarsest) = (Barrel { bay_count: 1 }, Fineness { up: 1, along: 1, through: 1 })
  for (barrel, fineness) in [
    (Barrel { ..plain, span: length }, coarsest),
    (Barrel { ..plain, rise: length }, coarsest),
    (Barrel { ..plain, thickness: length }, coarsest),
    (Barrel { ..plain, bay_length: length }, coarsest),
    (Barrel { ..plain, rib_width: length }, coarsest),
    (Barrel { ..plain, rib_depth: length }, coarsest),
    (Barrel { ..plain, bay_count: count }, coarsest),
    (plain, Fineness { ..coarsest, up: count }),
    (plain, Fineness { ..coarsest, along: count }),
    (plain, Fineness { ..coarsest, through: count }),
  ] {
    // A large one is only judged, since building it could take all the memory there is.
    if barrel.flaw(fineness) is none and barrel.most_unknowns(fineness) > 1e4 { continue }
    mesh = barrel.mesh(fineness) catch _ { continue }
    in_web = (barrel.bay_count * (fineness.along + 1) + 1) * fineness.through
    in_ribs = if barrel.rib_depth > 0.0 { barrel.bay_count + 1 } else { 0 }
    expect mesh.bricks.size == 2 * fineness.up * (in_web + in_ribs)
  }
}
