import system { FakeLog, FakeStdout }

test "the solver moves positions, and is told of a misspelled name" {
  var stdout = FakeStdout.new()
  code = with Console = edit stdout, Log = FakeLog.new() { main() }
  expect code == 0
  expect stdout.out.utf8_lossy().lines() == [
    "[1, 2, 4, 5]",
    `Body { id: 2, position: [4.5, 15], mass: 6 }`,
    "at $.bodies[0]: expected the step .mas of $.bodies[*].mas, "
      + "but found a record (id, position, mass)",
  ]
}
