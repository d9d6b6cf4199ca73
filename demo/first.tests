import system { FakeLog, FakeStdout }

const readme: [u8] = embed "../README.md"
const source: [u8] = embed "first.stet"

test "the first example prints what the README says" {
  var stdout = FakeStdout.new()
  code = with Console = edit stdout, Log = FakeLog.new() { main() }
  expect code == 0

  printed = stdout.out.utf8_lossy()
  expect printed.lines() == [
    "Japanese: '東京'",
    "Sans: ' to Москва '",
    "undrawable: '봄'",
    "Korean would complete 2 titles",
  ]
  expect readme.contains("```text\n{printed}```")
}

test "the README shows the first example whole, with the import that an app would write" {
  (_, after_import) = source.cut_bytes("import fontcover")
  rest = (try after_import).utf8_lossy()
  expect readme.contains("```stet\nimport music/fontcover{rest}```")
}
