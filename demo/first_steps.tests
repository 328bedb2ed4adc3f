import system { FakeLog, FakeStdout }

test "the first example prints what README.md shows" {
  var stdout = FakeStdout.new()
  code = with Console = edit stdout, Log = FakeLog.new() { main() }
  expect code == 0
  expect stdout.out.utf8_lossy().lines() == [
    "[1, 2, 3]",
    `(name: fixed "probe", position: [*, *], mass: *)`,
    `Body { name: "probe", position: [2, 4], mass: 6 }`,
    "[0.5, 0.5, 0.5]",
    `(name: fixed "probe", position: [[1, 2], [2, 4]], mass: [3, 6])`,
    "true",
    "at $.position: expected a list of 2, but found a list of 1",
  ]
}
