import random

type Dense = List<List<F64>>

// The lower triangle of a positive definite matrix.
fn random_dense(size: Int, seed: Int) -> Dense {
  var rng = random.new(seed)
  List.filled_by(size, row => {
    List.filled_by(
      row + 1,
      column => rng.float() - 0.5 + if row == column { F64(size) } else { 0.0 },
    )
  })
}

// The textbook's Cholesky factorisation, stopped after some pivots.
fn plain_eliminate(edit dense: Dense, pivot_count: Int) {
  for k in 0..pivot_count {
    dense[k][k] = dense[k][k].sqrt()
    for row in k + 1..dense.size {
      dense[row][k] /= dense[k][k]
      for column in k + 1..=row { dense[row][column] -= dense[row][k] * dense[column][k] }
    }
  }
}

fn entry(part: [Strip], row: Int, column: Int) -> F64 { part[row / height][column][row % height] }

fn Front.of(dense: Dense, pivot_count: Int) -> Front {
  var front = Front.new(pivot_count, dense.size - pivot_count)
  for row, values in dense {
    for column, value in values {
      if column < pivot_count {
        front.add(row, column, value)
      } else {
        border_row = row - pivot_count
        front.update.strips[border_row / height][column - pivot_count][border_row % height] = value
      }
    }
  }

  front
}

fn as_dense(panel: Panel, update: Update) -> Dense {
  pivots = panel.pivot_count
  List.filled_by(pivots + update.size, row => List.filled_by(row + 1, column => {
    if row < pivots { return entry(panel.head, row, column) }
    if column < pivots { return entry(panel.tail, row - pivots, column) }
    entry(update.strips, row - pivots, column - pivots)
  }))
}

fn matches_textbook(pivot_count: Int, border_size: Int) -> Bool {
  var dense = random_dense(pivot_count + border_size, pivot_count)
  (panel, update) = Front.of(dense, pivot_count).eliminate(List.filled(pivot_count, 0.0))
  plain_eliminate(edit dense, pivot_count)
  as_dense(panel, update) == dense
}

test "a blocked front has exactly the textbook's figures" {
  expect matches_textbook(each(1, 3, 4, 7, 8, 9, 14, 64, 77), each(0, 1, 8, 13, 70))
}

test "so does one that's large enough for slabs and for threads" {
  expect matches_textbook(slab_width + 11, least_shared_strips * height + 3)
}

fn absorbs_exactly(size: Int, pivot_count: Int, rows: [Int]) -> Bool {
  child = random_dense(rows.size, pivot_count)
  var expected = random_dense(size, 1)
  var front = Front.of(expected, pivot_count)
  Front { update, .. } = take Front.of(child, 0)
  front.absorb(update, rows)
  for row, values in child {
    for column, value in values { expected[rows[row]][rows[column]] += value }
  }

  as_dense(front.panel, front.update) == expected
}

test "an update's entries are added at its rows, and nowhere else" (chosen: [Bool; 30], seed: u8) {
  rows = List.filled_by(30, row => row).filter(row => chosen[row])
  expect absorbs_exactly(30, 1 + seed % 30, rows)
}

test "an update is added across many bands" {
  expect absorbs_exactly(600, 290, List.filled_by(580, at => at + 13).filter(row => row % 7 < 4))
}

test "the first pivot that isn't above its floor is reported" {
  column = each(0, 5, 8, 69)
  pivot = each(-1.0, 0.0, 1e-310, 0.25)
  var front = Front.new(72, 3), floors = List.filled(72, 0.0)
  for at in 0..71 {
    front.add(at, at, if at == column { pivot } else { 1.0 })
  }

  if pivot == 0.25 { floors[column] = 0.25 }
  expect front.eliminate(floors) fails FailedPivot { column, pivot }
}

test "a panel's two steps multiply out to what they were given" {
  pivot_count = each(1, 8, 21)
  size = pivot_count + each(0, 5, 19)
  (panel, update) =
    Front.of(random_dense(size, 2), pivot_count).eliminate(List.filled(pivot_count, 0.0))

  factor = as_dense(panel, update)
  given = List.filled_by(size, row => F64(row % 7) - 2.5)
  var forward = copy given, backward = copy given
  panel.solve_forward(edit forward[..pivot_count], edit forward[pivot_count..])
  panel.solve_backward(edit backward[..pivot_count], backward[pivot_count..])
  for row in 0..size {
    var sum = if row < pivot_count { 0.0 } else { forward[row] }
    for column in 0..min(row + 1, pivot_count) { sum += factor[row][column] * forward[column] }
    expect sum.is_near(given[row], 1e-13)
  }

  for column in 0..pivot_count {
    var sum = 0.0
    for row in column..size { sum += factor[row][column] * backward[row] }
    expect sum.is_near(given[column], 1e-13)
  }
}
