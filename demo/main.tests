import system { FakeLog, FakeStdout }

test "the demo suggests friends, counts triangles and records a new friendship" {
  var stdout = FakeStdout.new()
  code = with Console = edit stdout, Log = FakeLog.new() { main() }
  expect code == 0
  expect stdout.out.utf8_lossy().lines() == [
    "Ada could meet Di: 2 friends in common",
    "Bo could meet Ed: 1 friend in common",
    "Cy could meet Ed: 1 friend in common",
    "Di could meet Ada: 2 friends in common",
    "Ed could meet Bo: 1 friend in common",
    "2 triangles",
    "Ada and Di become friends",
    "Ada could meet Ed: 1 friend in common",
    "Bo could meet Ed: 1 friend in common",
    "Cy could meet Ed: 1 friend in common",
    "Ed could meet Ada: 1 friend in common",
  ]
}
