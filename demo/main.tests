import system { FakeLog, FakeStdout }

test "the demo finds the lasting changes, and ranks the brief one below them" {
  var stdout = FakeStdout.new()
  code = with Console = edit stdout, Log = FakeLog.new() { main() }
  expect code == 0
  expect stdout.out.utf8_lossy().lines().last_items(4) == [
    "  day 60 lasts until 4090",
    "  day 131 lasts until 544",
    "  day 100 lasts until 180",
    "  day 105 lasts until 180",
  ]
}
