import system { FakeLog, FakeStdout }

test "the example of Chinese fonts prints what the README says" {
  var stdout = FakeStdout.new()
  code = with Console = edit stdout, Log = FakeLog.new() { main() }
  expect code == 0
  expect stdout.out.utf8_lossy().lines()
    == ["Simplified[直骨]", "Traditional[直骨]", "Traditional[直骨]"]
}
