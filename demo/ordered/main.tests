import system { FakeLog, FakeStdout }

test "nothing is closed before what uses it" {
  var stdout = FakeStdout.new()
  code = with Console = edit stdout, Log = FakeLog.new() { main() }
  expect code == 0
  expect stdout.out.utf8_lossy().lines() == [
    "closing the writer",
    "closing the file",
    "shutting down",
    "closing the button and the window",
    "closing the log",
  ]
}
