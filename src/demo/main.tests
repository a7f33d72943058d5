import system { FakeEnv, FakeLog, FakeStdout }

const small_report: [u8] = embed "small.txt"

fn run(arguments: Str) -> (u8, Text) {
  var stdout = FakeStdout.new()
  env = FakeEnv { arguments: arguments.words().map(word => Text(word)) }
  code = with Console = edit stdout, Log = FakeLog.new(), Env = env { main() }
  (code, stdout.out.utf8_lossy())
}

// The report was made by the optimized program, with vector instructions, and this build has none.
test "a small vault has the recorded figures, to the bit" {
  expect run("--bays 1 --up 4 --along 1 --through 1") == (0, small_report.utf8_lossy())
}

test "a vault that can't stand or be built gets no figures" {
  expect run(each("--bays 1 --up 4 --along 1 --through 1 --slide", "--bays 0")) == (1, "")
}
