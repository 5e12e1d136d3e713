import system { FakeLog, FakeStdout }

test "it prints what README.md says" {
  var stdout = FakeStdout.new()
  code = with Console = edit stdout, Log = FakeLog.new() { main() }
  expect code == 0
  expect stdout.out.utf8_lossy()
    == "sent 4224 bits\nsent 512 bits\nsent 576 bits\nThe sea ice is safe as far as the point.\n"
}
