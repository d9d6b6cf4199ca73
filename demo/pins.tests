import system { FakeLog, FakeStdout }

test "the example of pins prints what the README says" {
  var stdout = FakeStdout.new()
  code = with Console = edit stdout, Log = FakeLog.new() { main() }
  expect code == 0
  expect stdout.out.utf8_lossy().lines() == [
    "Chinese[東京] Brand[ (Live)]",
    "Japanese[東京] Brand[ (Live)]",
    "Brand[I ] Emoji[❤\u{fe0f}] Brand[ NY]",
    "Brand[22 ] Emoji[🎉]",
    "Sans[Sơn Tùng]",
    "Sans[Vi\u{1ec7}t Nam]",
  ]
}
