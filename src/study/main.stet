// The load that the package is tuned on: a mason's study of three vaults, and then a caller's own
// block of springs. Fingerprints go to standard output, and times to standard error.
import masonry { Barrel, Structure, Vector }
import parallel
import vault { Factor, MatrixBuilder }

const case_count = 20
const block_width = 46

fn main() {
  for bay_count in [3, 6, 12] { study_vault(bay_count) }
  study_block()
}

fn study_vault(bay_count: Int) {
  start = Clock.monotonic()
  structure = Structure(Barrel { bay_count }.mesh(), masonry.limestone)
  factored = Clock.monotonic()
  var responding = 0s
  for case in 0..case_count {
    push = Vector { x: 0.01 * F64(case + 1), y: 0.0, z: 0.0 }
    point = structure.mesh().points.size * (2 * case + 1) / (2 * case_count)
    force = Vector { x: 0.0, y: 500.0, z: -2000.0 * F64(case + 1) }
    asked = Clock.monotonic()
    response = structure.respond([:own_weight, :push(push), :force(point, force)])
    responding += Clock.monotonic() - asked
    principal = parallel.map(response.stresses, stress => stress.principal())
    Console.print(
      "{bay_count} bays, case {case}: principal {principal.sum(each => each[0] + each[1] + each[2])}, "
        + "residual {response.relative_residual}, {response.fingerprint()}"
    )
  }

  reporting = Clock.monotonic() - factored - responding
  Log.line("{bay_count} bays: factored in {(factored - start).ms()} ms")
  Log.line("{bay_count} bays: responded in {responding.ms()} ms, reported in {reporting.ms()} ms")
}

fn study_block() {
  start = Clock.monotonic()
  layer = block_width * block_width
  var builder = MatrixBuilder(layer * block_width)
  for at in 0..layer * block_width {
    builder.add(at, at, 6.0)
    if at % block_width > 0 { builder.add(at, at - 1, -1.0) }
    if at % layer >= block_width { builder.add(at, at - block_width, -1.0) }
    if at >= layer { builder.add(at, at - layer, -1.0) }
  }

  factor = Factor(builder.finish())
  factored = Clock.monotonic()
  for case in 0..case_count {
    solution = factor.solve(List.filled_by(factor.size(), at => F64(at % (case + 2))))
    Console.print("block, case {case}: {vault.fingerprint(solution)}")
  }

  solving = Clock.monotonic() - factored
  Log.line("block: factored in {(factored - start).ms()} ms, solved in {solving.ms()} ms")
}
