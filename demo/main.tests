import system { FakeLog, FakeStdout }

test "the tower falls once, when its second pillar goes" {
  var stdout = FakeStdout.new()
  code = with Console = edit stdout, Log = FakeLog.new() { main() }
  expect code == 0
  expect stdout.out.utf8_lossy().lines().filter(line => line.ends_with(".")) == [
    "Mining the pillar at x = 14.",
    "Mining the pillar at x = 18.",
    "34 blocks, 5 of them wood, drop by 3.",
  ]
}
