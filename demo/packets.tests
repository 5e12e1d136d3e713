import system { FakeLog, FakeStdout }

test "it prints what README.md says" {
  var stdout = FakeStdout.new()
  code = with Console = edit stdout, Log = FakeLog.new() { main() }
  expect code == 0
  expect stdout.out.utf8_lossy().lines() == [
    "0s: sent frame 0",
    "packet 0: Wind NW.",
    "50ms: sent frame 1",
    "packet 1: The sea ice is safe as far as the point.",
    "packet 2: Over.",
    "3 packets confirmed",
  ]
}
