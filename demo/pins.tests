import system { FakeLog, FakeStdout }
import unicode

test "the example of pins prints what DESIGNING.md says" {
  var stdout = FakeStdout.new()
  code = with Console = edit stdout, Log = FakeLog.new() { main() }
  expect code == 0
  expect stdout.out.utf8_lossy().lines() == [
    "Chinese[東京] Brand[ (Live)]",
    "Japanese[東京] Brand[ (Live)]",
    "Brand[I ] Emoji[❤\u{fe0f}] Brand[ NY]",
    "Brand[22 ] Emoji[🎉]",
    "Sans[Sơn Tùng]",
    "Sans[Vi\u{1ec7}t Nam]",
  ]
}

test "no Latin letter that the example's fonts have changes the font inside a word" {
  index = Index(app_fonts())
  var cut_words = List<Text>()
  for ends in (try unicode.property_ranges("Latin")).chunks(2) {
    for code in ends[0]..=ends[1] {
      letter = try Char.of(u32(code))
      if index.fonts_for(letter).is_empty() { continue }
      word = "a{letter}z"
      if index.split(word).size > 1 { cut_words.push(word) }
    }
  }

  expect cut_words == []
}
