fn cut(text: Str) -> List<Text> {
  var clusters = List<Text>(), start: Size = 0
  while start < text.size {
    end = next_cut(text, start)
    clusters.push(text[start..end])
    expect clusters.join("") == text[..end]
    start = end
  }

  clusters
}

test cut {
  ""                              => []
  "Vie\u{323}\u{302}t"            => ["V", "i", "e\u{323}\u{302}", "t"]
  "\u{301}\u{301}a"               => ["\u{301}\u{301}", "a"]
  "\u{1112}\u{1161}\u{11ab}!"     => ["\u{1112}\u{1161}\u{11ab}", "!"]
  "🇯🇵🇧🇷"                          => ["🇯🇵", "🇧🇷"]
  "👩\u{200d}🎤1\u{fe0f}\u{20e3}" => ["👩\u{200d}🎤", "1\u{fe0f}\u{20e3}"]
  "မာန"                           => ["မာ", "န"]
}

test "every mark in Unicode stays with the letter before it" {
  for ends in (try unicode.category_ranges("M")).chunks(2) {
    for code in ends[0]..=ends[1] {
      mark = try Char.of(u32(code))
      expect cut("a{mark}{mark}b") == ["a{mark}{mark}", "b"]
    }
  }
}

test "the clusters join to make the text" (text: Text) {
  expect cut(text).join("") == text
  expect not cut(text).has("")
}
