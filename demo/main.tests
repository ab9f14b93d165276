import system { FakeLog, FakeStdout }

test "the whole over gets through" {
  var stdout = FakeStdout.new()
  code = with Console = edit stdout, Log = FakeLog.new() { main() }
  expect code == 0
  expect stdout.out.utf8_lossy().lines().last_items(7) == [
    "got shard 9, and need 0 more",
    "arrived: Dot ball.",
    "rebuilt: Driven through the covers for four!",
    "arrived: A quick single.",
    "rebuilt: Pulled over midwicket, and that's six!",
    "arrived: Beaten.",
    "rebuilt: Edged, and taken at second slip!",
  ]
}
