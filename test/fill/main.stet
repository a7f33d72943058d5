// Factors large systems that are easy to order badly, on real threads and then on one.
import cores
import random
import ../../vault { Factor, Matrix, MatrixBuilder }

// Each unknown is also tied to the ground, so a load of 1 on each moves them all by 1.
fn springs(size: Int, links: [(Int, Int)]) -> Matrix {
  var builder = MatrixBuilder(size)
  for at in 0..size { builder.add(at, at, 1.0) }
  for (later, earlier) in links {
    builder.add(later, later, 1.0)
    builder.add(earlier, earlier, 1.0)
    builder.add(later, earlier, -1.0)
  }

  builder.finish()
}

fn grid_with_long_rows(count: Int) -> Matrix {
  var links = List<(Int, Int)>(), rng = random.new(1)
  for at in 0..40_000 {
    if at % 200 > 0 { links.push((at, at - 1)) }
    if at >= 200 { links.push((at, at - 200)) }
  }

  for link in 0..count * 1500 { links.push((40_000 + link / 1500, rng.below(40_000))) }
  springs(40_000 + count, links)
}

fn tree(size: Int, branches: Int) -> Matrix {
  springs(size, List.filled_by(size - 1, link => (link + 1, link / branches)))
}

// Returns the solution's fingerprint.
fn solved(matrix: Matrix, most_entries: Int) -> Text {
  start = Clock.monotonic()
  factor = Factor(matrix)
  Log.line("{factor.entry_count()} entries in {(Clock.monotonic() - start).ms()} ms")
  if factor.entry_count() >= most_entries { panic("the factor has too much fill") }
  solution = factor.solve(List.filled(matrix.size(), 1.0))
  if solution.any(value => (value - 1.0).abs() > 1e-8) { panic("the solution is wrong") }
  vault.fingerprint(solution)
}

fn main() {
  systems = [
    (grid_with_long_rows(1000), 45_000_000),
    (grid_with_long_rows(700), 45_000_000),
    (tree(1_000_000, 12), 20_000_000),
    (tree(500_000, 10), 10_000_000),
  ]

  racing = systems.map(((matrix, most_entries)) => solved(matrix, most_entries))
  cores.at_most(1)
  alone = systems.map(((matrix, most_entries)) => solved(matrix, most_entries))
  if racing != alone { panic("threads changed the figures") }
}
