// Races real threads against each other, which a test can't, and then repeats the work on one.
import cores
import parallel
import ../vault { Factor, Matrix, MatrixBuilder }

const width = 140

// A square net of springs. If it's spoiled, subtrees all over it have a negative pivot.
fn net(is_spoiled: Bool) -> Matrix {
  var builder = MatrixBuilder(width * width)
  for at in 0..width * width {
    builder.add(at, at, if is_spoiled and at % 997 == 500 { -1.0 } else { 4.0 })
    if at % width > 0 { builder.add(at, at - 1, -1.0) }
    if at >= width { builder.add(at, at - width, -1.0) }
  }

  builder.finish()
}

fn blamed_unknown(matrix: Matrix) -> Int {
  _ = Factor(matrix) catch e { return e.unknown }
  panic("a spoiled net was factored")
}

// Solves for several loads at the same time, with one factor.
fn fingerprints(matrix: Matrix) -> List<Text> {
  factor = Factor(matrix)
  parallel.filled_by(8, load => {
    vault.fingerprint(factor.solve(List.filled_by(factor.size(), at => F64(at % (load + 2)))))
  })
}

fn main() {
  (sound, spoiled) = (net(false), net(true))
  racing = List.filled_by(5, _ => (blamed_unknown(spoiled), fingerprints(sound)))
  cores.at_most(1)
  alone = (blamed_unknown(spoiled), fingerprints(sound))
  if racing.any(outcome => outcome != alone) { panic("threads changed the outcome") }
}
