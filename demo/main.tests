import system { FakeLog, FakeStdout }

test "the cup goes with the robot, until the robot's data is stale" {
  var stdout = FakeStdout.new()
  code = with Console = edit stdout, Log = FakeLog.new() { main() }
  expect code == 0
  expect stdout.out.utf8_lossy().lines() == [
    "0s: cup in gripper: the link from robot to its parent room has no data before 1970-01-01T00:00:01.000Z",
    "1s: cup in room is at (3.5, 1.0), and the path has data until 1.999999s",
    "2s: cup in room is at (3.5, 1.0), and the path has data until 5.5s",
    "3s: cup in room is at (3.0, 1.5), and the path has data until 5.5s",
    "4s: cup in room is at (3.0, 4.5), and the path has data until 5.5s",
    "6s: cup in room: the link from robot to its parent room is stale after 1970-01-01T00:00:05.500Z",
    "6s: cup in robot is at (0.5, 0.0), and the path has data for good",
  ]
}
