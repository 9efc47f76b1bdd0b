import system { FakeLog, FakeStdout }

test "the ring goes when the focus lets go of it" {
  var stdout = FakeStdout.new()
  code = with Console = edit stdout, Log = FakeLog.new() { main() }
  expect code == 0
  expect stdout.out.utf8_lossy().lines() == [
    "Hiding the tooltip frees tooltip",
    "Closing the window frees nothing",
    "It's still held: window <- handler <- button <- app",
    "Clearing the focus frees button, handler, window",
  ]
}
