import system { FakeLog, FakeStdout }

test "the integrator gets the positions first, and moves them by the velocities" {
  var stdout = FakeStdout.new()
  code = with Console = edit stdout, Log = FakeLog.new() { main() }
  expect code == 0
  expect stdout.out.utf8_lossy().lines() == [
    "[1, 2, 6, 7, 3, 4, 8, 9] [4, 4]",
    "$.bodies[0].velocity[0]",
    `Body { position: [10, 11.5], velocity: [8, 9], mass: 10 }`,
  ]
}
