// Analyses a cathedral's nave under three loads. The figures go to standard output, and are the
// same in every run. The times go to standard error.
import cli
import masonry { Barrel, Fineness, Load, Mesh, Response, Structure, Vector }

// Finds the stresses in a pointed barrel vault of limestone.
data Options {
  bays: Int = 6,     // the length of the nave, in bays of 5 metres
  up: Int = 20,      // bricks from the springing to the crown
  along: Int = 6,    // bricks between two ribs
  through: Int = 2,  // bricks through the web
  slide: Bool,       // let the vault slide off its walls
}

Options is cli.Cli

fn main() -> u8 {
  options = cli.read<Options>("demo") catch e { return cli.report(e) }
  barrel = Barrel { bay_count: options.bays }
  var mesh =
    barrel.mesh(Fineness { up: options.up, along: options.along, through: options.through })
  if options.slide { mesh.held.retain(freedom => freedom.axis != :x) }
  middle = Vector { x: 0.0, y: F64(barrel.bay_count) * barrel.bay_length / 2.0, z: barrel.rise }
  crown = mesh.nearest_point(middle) else panic("a vault has points")

  start = Clock.monotonic()
  structure = Structure(mesh, masonry.limestone)
  Log.line("assembled, ordered and factored in {(Clock.monotonic() - start).ms()} ms")
  Console.print("{structure.factor.size().with_commas()} unknowns")
  Console.print("{structure.stiffness().entry_count().with_commas()} entries in the matrix")
  Console.print("{structure.factor.entry_count().with_commas()} entries in the factor")

  bell = Load.force(crown, Vector { x: 0.0, y: 0.0, z: -40_000.0 })
  tremor = Load.push(Vector { x: 0.1, y: 0.0, z: 0.0 })
  analyse(structure, "Its own weight", [:own_weight])
  analyse(structure, "With a bell of 40 kN hung from the crown", [:own_weight, bell])
  analyse(structure, "In a tremor of 0.1 g", [:own_weight, tremor])
  0
}

fn analyse(structure: Structure, title: Str, loads: [Load]) {
  start = Clock.monotonic()
  response = structure.respond(loads)
  Log.line("solved in {(Clock.monotonic() - start).ms()} ms")

  mesh = structure.mesh()
  principal = response.stresses.map(stress => stress.principal())
  Console.print("\n{title}")
  Console.print("  compression  {peak(mesh, principal.map(each => -each[0] / 1e3), "kPa")}")
  Console.print("  tension      {peak(mesh, principal.map(each => each[2] / 1e3), "kPa")}")
  Console.print(
    "  sag          {peak(mesh, response.displacements.map(each => -each.z * 1e3), "mm")}"
  )
  wall = on_right_wall(mesh, response) / 1e3
  Console.print("  right wall   {wall.x.to_fixed(1)} kN outward, {(-wall.z).to_fixed(1)} kN down")
  Console.print("  residual     {response.relative_residual}")
  Console.print("  fingerprint  {response.fingerprint()}")
}

// Describes the largest of some values, of which there's one for each point.
fn peak(mesh: Mesh, values: [F64], unit: Str) -> Text {
  point = values.find_max_by(value => value) else panic("a vault has points")
  Vector { x, y, z } = mesh.points[point]
  "{values[point].to_fixed(3)} {unit} at ({x.to_fixed(2)}, {y.to_fixed(2)}, {z.to_fixed(2)})"
}

fn on_right_wall(mesh: Mesh, response: Response) -> Vector {
  var force = Vector.zero()
  for point, place in mesh.points {
    if place.x > 0.0 { force -= response.reactions[point] }
  }

  force
}
