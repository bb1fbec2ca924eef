import system { FakeEnv, FakeLog, FakeStdout }

// These are the terms of A004003. An odd side leaves a cell over.
test "the counts match the encyclopedia, in a pool that has to sweep" {
  (side, count) = each((1, 0), (2, 2), (3, 0), (4, 36), (6, 6728), (8, 12_988_816))
  var pool = Pool.new(6000)
  all = tilings(edit pool, Board(side))
  expect pool.count(all).to_u64() == u64(count)
  expect side < 6 or pool.work.sweeps > 0
}

fn run(arguments: List<Text>) -> (u8, Text) {
  var stdout = FakeStdout.new()
  env = FakeEnv { arguments, trusts_arguments: true }
  code = with Console = edit stdout, Log = FakeLog.new(), Env = env { main() }
  (code, stdout.out.utf8_lossy())
}

test "it prints a count only if it has one" {
  (code, printed) = run(["4", "1000"])
  expect code == 0 and printed.starts_with("36 tilings")
  expect run(["4", "10"]) == (1, "")
  expect run(["0", "10"]) == (2, "") and run(["4", "-1"]) == (2, "") and run(["4"]) == (2, "")
}
