import system { FakeLog, FakeStdout }

test "the measured rate is the source's, although a fifth of the run was lost" {
  var stdout = FakeStdout.new()
  code = with Console = edit stdout, Log = FakeLog.new() { main() }
  expect code == 0
  expect stdout.out.utf8_lossy().lines() == [
    "lost 39.995 ms to 60.001 ms",
    "40072 pairs in 79.994 ms of observation",
    "500934 pairs a second",
  ]
}
