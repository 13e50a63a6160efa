import system { FakeLog, FakeStdout }

test "quick combos fire, and a slow one is handed back" {
  var stdout = FakeStdout.new()
  code = with Console = edit stdout, Log = FakeLog.new() { main() }
  expect code == 0
  expect stdout.out.utf8_lossy().lines() == [
    "frame 6: fireball!",
    "frame 28: jab!",
    "frame 44: one_two!",
    "frame 60: throw!",
    "frame 91: plain down",
    "frame 91: plain down+forward",
    "frame 99: plain forward+punch",
  ]
}
