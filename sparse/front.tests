import random
import ./panel { Panel }
import ./panel

type Dense = List<List<F64>>

// The lower triangle of a positive definite matrix.
fn random_dense(size: Int, seed: Int) -> Dense {
  var rng = random.new(seed)
  List.filled_by(size, row => {
    List.filled_by(
      row + 1,
      column => rng.float() - 0.5 + if row == column { F64(size) } else { 0.0 },
    )
  })
}

// The textbook's Cholesky factorisation, stopped after some pivots.
fn plain_eliminate(edit dense: Dense, pivot_count: Int) {
  for k in 0..pivot_count {
    dense[k][k] = dense[k][k].sqrt()
    for row in k + 1..dense.size {
      dense[row][k] /= dense[k][k]
      for column in k + 1..=row { dense[row][column] -= dense[row][k] * dense[column][k] }
    }
  }
}

type Front { shape: Shape, panel: List<Lanes>, update: Update }

// Where an update has the column that holds an entry: its band, and the index in that.
fn in_update(row: Int, column: Int) -> (Int, Int) {
  band = row / height / band_size
  (band, triangle_layout.start(row / height) - triangle_layout.start(band * band_size) + column)
}

fn Front.of(dense: Dense, pivot_count: Int) -> Front {
  shape = Shape { pivot_count, border_size: dense.size - pivot_count }
  var panel = List.filled(shape.panel_size(), [0.0; height]), update = Update(shape.border_size)
  for band, edit lanes in update.bands { _ = open_band(edit lanes, band, shape) }
  for row, values in dense {
    for column, value in values {
      if column < pivot_count {
        (at, lane) = shape.locate(row, column)
        panel[at][lane] = value
      } else {
        (band, at) = in_update(row - pivot_count, column - pivot_count)
        update.bands[band][at][(row - pivot_count) % height] = value
      }
    }
  }

  Front { shape, panel, update }
}

fn Front.as_dense(self) -> Dense {
  pivots = @shape.pivot_count
  List.filled_by(pivots + @shape.border_size, row => List.filled_by(row + 1, column => {
    if column < pivots {
      (at, lane) = @shape.locate(row, column)
      return @panel[at][lane]
    }

    (band, at) = in_update(row - pivots, column - pivots)
    @update.bands[band][at][(row - pivots) % height]
  }))
}

fn eliminated(dense: Dense, floors: [F64]) -> Front {
  var front = Front.of(dense, floors.size)
  eliminate(edit front.panel, edit front.update, front.shape, [], floors)
  front
}

fn matches_textbook(pivot_count: Int, border_size: Int) -> Bool {
  var dense = random_dense(pivot_count + border_size, pivot_count)
  front = eliminated(dense, List.filled(pivot_count, 0.0))
  plain_eliminate(edit dense, pivot_count)
  front.as_dense() == dense
}

test "a blocked front has exactly the textbook's figures" {
  expect matches_textbook(each(1, 3, 4, 7, 8, 9, 14, 64, 77), each(0, 1, 8, 13, 70))
}

test "so does one that's large enough for slabs and for threads" {
  expect matches_textbook(slab_width + band_size * height + 11, 259)
}

fn absorbs_exactly(size: Int, pivot_count: Int, rows: [Int]) -> Bool {
  child = random_dense(rows.size, pivot_count)
  var expected = random_dense(size, 1)
  var front = Front.of(expected, pivot_count)
  Front { update, .. } = take Front.of(child, 0)
  children: List<Child> = [Child(update, rows.map(row => u32(row)), front.shape)]
  absorb(edit front.panel, edit front.update, front.shape, children)
  for row, values in child {
    for column, value in values { expected[rows[row]][rows[column]] += value }
  }

  front.as_dense() == expected
}

test "an update's entries are added at its rows, and nowhere else" (chosen: [Bool; 30], seed: u8) {
  rows = List.filled_by(30, row => row).filter(row => chosen[row])
  expect absorbs_exactly(30, 1 + seed % 30, rows)
}

test "an update is added across many bands" {
  expect absorbs_exactly(600, 290, List.filled_by(580, at => at + 13).filter(row => row % 7 < 4))
}

test "the first pivot that isn't above its floor is reported" {
  column = each(0, 5, 8, 69)
  pivot = each(-1.0, 0.0, 1e-310, 0.25)
  var dense = List.filled_by(75, row => List.filled(row + 1, 0.0)), floors = List.filled(72, 0.0)
  for at in 0..71 {
    dense[at][at] = if at == column { pivot } else { 1.0 }
  }

  if pivot == 0.25 { floors[column] = 0.25 }
  expect eliminated(dense, floors) fails FailedPivot { column, pivot }
}

fn in_strips(values: [F64]) -> List<Lanes> {
  var lanes = List.filled(values.size.ceil_div(height), [0.0; height])
  for row, value in values { lanes[row / height][row % height] = value }
  lanes
}

test "a panel's two steps multiply out to what they were given" {
  pivot_count = each(1, 8, 21)
  size = pivot_count + each(0, 5, 19)
  front = eliminated(random_dense(size, 2), List.filled(pivot_count, 0.0))
  lanes = front.panel + List.filled(height, [0.0; height])
  panel = Panel { factor: lanes, start: 0, shape: front.shape }
  factor = front.as_dense()
  given = List.filled_by(size, row => F64(row % 7) - 2.5)

  var pivots = given[..pivot_count].map(value => [value])
  var effects = List.filled(front.shape.tail_strips(), [[0.0; height]])
  panel.solve_forward(edit pivots, edit effects)
  forward = pivots.map(value => value[0]) + List.filled_by(
    size - pivot_count,
    at => given[pivot_count + at] - effects[at / height][0][at % height],
  )

  var solved = in_strips(given[..pivot_count])
  panel.solve_backward(edit solved, in_strips(given[pivot_count..]))
  backward =
    List.filled_by(pivot_count, at => solved[at / height][at % height]) + given[pivot_count..]
  for row in 0..size {
    var sum = if row < pivot_count { 0.0 } else { forward[row] }
    for column in 0..min(row + 1, pivot_count) { sum += factor[row][column] * forward[column] }
    expect sum.is_near(given[row], 1e-13)
  }

  for column in 0..pivot_count {
    var sum = 0.0
    for row in column..size { sum += factor[row][column] * backward[row] }
    expect sum.is_near(given[column], 1e-13)
  }
}
