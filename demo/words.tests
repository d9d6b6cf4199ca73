import system { FakeLog, FakeStdout }

test "the example of whole words prints what the README says" {
  var stdout = FakeStdout.new()
  code = with Console = edit stdout, Log = FakeLog.new() { main() }
  expect code == 0
  expect stdout.out.utf8_lossy().lines() == [
    "Japanese[東京 ] Sans[Dvořák]",
    "Japanese[東京 Live]",
    "Arabic[Live ] Persian[\u{639}\u{634}\u{642}\u{6cc}]",
    "Arabic[Live \u{639}\u{634}\u{642}]",
  ]
}
