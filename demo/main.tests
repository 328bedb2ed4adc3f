import system { FakeLog, FakeStdout }

test "the demo takes one step" {
  var stdout = FakeStdout.new()
  code = with Console = edit stdout, Log = FakeLog.new() { main() }
  expect code == 0
  expect stdout.out.utf8_lossy().lines() == [
    "leaves:  [2, 4, 6, 8, 10, 12, 20, 40]",
    "rates:   [0.5, 0.5, 0.5, 0.5, 0.5, 0.5, 0, 0.25]",
    `pond:    Map { "argon": 20, "radon": 30 }`,
    "stacked: (position: [[1, 4], [2, 5]], heat: [3, 6])",
    "refused: at $.bodies: expected a list of 2, but found a list of 0",
  ]
}
