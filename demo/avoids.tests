import system { FakeLog, FakeStdout }

test "the example of avoided ranges prints what DESIGNING.md says" {
  var stdout = FakeStdout.new()
  code = with Console = edit stdout, Log = FakeLog.new() { main() }
  expect code == 0
  expect stdout.out.utf8_lossy().lines() == [
    "Sans[Кино ] Japanese[の歌]",
    "Sans[“] Chinese[东京] Sans[”]",
    "Chinese[“东京”]",
    "Japanese[Ω の歌]",
  ]
}
