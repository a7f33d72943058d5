// Judges the default nave on real threads and vectors: for several loads at the same time, and then
// on one core. Both have to give the figures in reports.txt. With --time, as reports.sh runs it,
// it also has to be quick. Run as a script, it isn't optimized, so its time isn't a caller's.
import cores
import parallel
import ../masonry { Barrel, Load, Structure, Vector }

const recorded: [u8] = embed "reports.txt"
const pushes = [0.0, 0.1, -0.3]

fn loads_with(push: F64) -> List<Load> { [:own_weight, :push(Vector { x: push, y: 0.0, z: 0.0 })] }

fn judged(structure: Structure, push: F64) -> Text {
  loads = loads_with(push)
  thrust = structure.thrust_report(Barrel {}, loads, 0.6)
  reach = thrust.line?.reach else panic("the nave has a line")
  var text = "push {push}: reach {reach} {thrust.fingerprint()[..16]}\n"
  for index, joint in structure.joint_reports(Barrel {}.bed_joints(), loads, 0.6) {
    text.add("  joint {index}: {joint.verdict.name} {joint.fingerprint()[..16]}\n")
  }

  text
}

fn judged_with_limits(structure: Structure, push: F64) -> Text {
  limits = structure.push_limits(Barrel {}, loads_with(push), 0.6)
  figures = limits.map(found => "{found.right} to the right, {found.left} to the left") else "none"
  judged(structure, push) + "  limits: {figures}\n"
}

fn time_to_judge(structure: Structure) -> Duration {
  start = Clock.monotonic()
  _ = judged(structure, 0.0)
  time = Clock.monotonic() - start
  Log.line("41 joints and the best line took {time.ms()} ms")
  time
}

fn main() -> u8 {
  structure = Structure(Barrel {}.mesh(), masonry.limestone)
  racing = parallel.map(pushes, push => judged_with_limits(structure, push)).join("")
  Stdout.write(racing)

  if Env.args() is ["--time"] {
    // Other scripts share the machine, so it gets several tries.
    if not any _ in 0..20 { time_to_judge(structure) < 1s } { panic("it takes over a second") }
  }

  cores.at_most(1)
  alone = pushes.map(push => judged_with_limits(structure, push)).join("")
  if racing != alone { panic("threads changed the figures") }
  if racing.bytes == recorded { 0 } else { 1 }
}
