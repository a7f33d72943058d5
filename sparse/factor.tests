import ./panel { least_shared_panel_size }
import ./samples
import ./substitution { shape_of }

// Factors a front at a time, on tables, and returns each front's columns of the factor by rows.
fn plain_factor(matrix: Matrix, tree: Tree) -> List<List<List<F64>>> {
  var fronts = List<List<List<F64>>>()
  for index, node in tree.nodes {
    places = List.filled_by(node.pivot_count, at => u32(node.first_pivot + at)) + tree.border(node)
    var dense = List.filled_by(places.size, row => List.filled_by(row + 1, column => {
      if column >= node.pivot_count { return 0.0 }
      matrix.at(tree.unknown_at[places[row]], tree.unknown_at[places[column]])
    }))

    for child in tree.children.at(index) {
      skipped = tree.nodes[child].pivot_count
      rows =
        tree.border(tree.nodes[child]).map(place => places.find(place) else panic("it's there"))
      for a, row in rows {
        for b, column in rows[..a + 1] {
          dense[row][column] += fronts[child][skipped + a][skipped + b]
        }
      }
    }

    for k in 0..node.pivot_count {
      dense[k][k] = dense[k][k].sqrt()
      for row in k + 1..dense.size {
        dense[row][k] /= dense[k][k]
        for column in k + 1..=row { dense[row][column] -= dense[row][k] * dense[column][k] }
      }
    }

    fronts.push(dense)
  }

  fronts
}

// Solves a node at a time. Products are summed by strips of eight rows, as the figures depend on
// that.
fn plain_solve(matrix: Matrix, tree: Tree, loads: [F64]) -> List<F64> {
  fronts = plain_factor(matrix, tree)
  var values = tree.unknown_at.map(unknown => loads[unknown])
  for index, node in tree.nodes {
    places = List.filled_by(node.pivot_count, at => u32(node.first_pivot + at)) + tree.border(node)
    for row, entries in fronts[index] {
      left = if row < node.pivot_count { row / 8 * 8 } else { node.pivot_count }
      var sum = 0.0
      for k in 0..left { sum += entries[k] * values[places[k]] }
      values[places[row]] -= sum
      if row >= node.pivot_count { continue }
      for k in left..row { values[places[row]] -= entries[k] * values[places[k]] }
      values[places[row]] /= entries[row]
    }
  }

  for index, node in reverse tree.nodes {
    (count, dense) = (node.pivot_count, fronts[index])
    places = List.filled_by(count, at => u32(node.first_pivot + at)) + tree.border(node)
    var tops = List.filled_by(node.border_size.ceil_div(8), strip => count + 8 * strip)
    for strip in reverse 0..count.ceil_div(8) { tops.push(8 * strip) }
    for top in tops {
      end = min(top + 8, if top < count { count } else { places.size })
      for at in reverse top..min(end, count) {
        for row in at + 1..end { values[places[at]] -= dense[row][at] * values[places[row]] }
        values[places[at]] /= dense[at][at]
      }

      for k in 0..min(top, count) {
        var sum = 0.0
        for row in top..end { sum += dense[row][k] * values[places[row]] }
        values[places[k]] -= sum
      }
    }
  }

  tree.place_of.map(place => values[place])
}

fn has_plain_bits(matrix: Matrix, grain: Int) -> Bool {
  Factor { lower, .. } = take Factor(matrix)
  loads = List.filled_by(matrix.size(), at => F64(at % 11) - 4.5)
  expected = plain_solve(matrix, lower.tree, loads)
  plan = Plan(lower, grain)
  bits_of(Factor { lower, plan }.solve(loads)) == bits_of(expected)
}

fn bits_of(values: [F64]) -> List<u64> { values.map(value => value.bits()) }

test "a solution has the plain method's bits, however it's shared out" (
  points: u8,
  link_count: u8,
  grain: u8,
) {
  size = Int(points % 60)
  links = samples.random_links(size, link_count, grain)
  matrix = samples.springs_between(size, links, is_tripled: grain % 2 == 0)
  expect has_plain_bits(matrix, grain)
}

test "so does one whose panel is shared between threads" {
  set_time_limit(120s)

  // Two cliques overlap, so the larger is a front of 600 pivots and a border.
  var links = List<(Int, Int)>()
  for row in 0..790 {
    for column in (if row < 190 { 0 } else { 40 })..row { links.push((row, column)) }
  }

  matrix = samples.springs(790, links)
  expect tree_for(matrix.layout()).nodes.any(node => {
    node.border_size > 0 and shape_of(node).panel_size() >= least_shared_panel_size
  })

  expect has_plain_bits(matrix, 1)
}
