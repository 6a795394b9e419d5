import system { FakeLog, FakeStdout }

test "a picture's heading is blended, once the next report has come" {
  var stdout = FakeStdout.new()
  code = with Console = edit stdout, Log = FakeLog.new() { main() }
  expect code == 0
  expect stdout.out.utf8_lossy().lines() == [
    "50ms: 3.05 rad",
    "130ms: 3.10 rad so far, but the link from robot to its parent room is waiting for a sample after 1970-01-01T00:00:00.100Z",
    "130ms: 3.13 rad",
  ]
}
