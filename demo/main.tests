import system { FakeLog, FakeStdout }

test "the live rate is the source's, although a fifth of the run was lost" {
  var stdout = FakeStdout.new()
  code = with Console = edit stdout, Log = FakeLog.new() { main() }
  expect code == 0
  expect stdout.out.utf8_lossy().lines() == [
    "10431 pairs in 20.931 ms: 498358 pairs a second",
    "lost 39.995 ms to 60.001 ms",
    "20863 pairs in 41.655 ms: 500850 pairs a second",
    "31297 pairs in 62.373 ms: 501771 pairs a second",
    "40070 pairs in 79.994 ms: 500909 pairs a second",
  ]
}
