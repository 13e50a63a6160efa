import system { FakeLog, FakeStdout }

test "the keys that follow a mode change go to the new mode" {
  var stdout = FakeStdout.new()
  code = with Console = edit stdout, Log = FakeLog.new() { main() }
  expect code == 0
  expect stdout.out.utf8_lossy().lines() == [
    "[i] fires insert",
    "[j, k] fires leave_insert",
    "[x] fires erase",
    "[ctrl+x, ctrl+s] fires save",
    "saved \"xj-ray\"",
    "ctrl+x ctrl+s (save, in global) is hidden by ctrl+x (cut, in clipboard)",
    "ctrl+x ctrl+c (quit, in global) is hidden by ctrl+x (cut, in clipboard)",
  ]
}
