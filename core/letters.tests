fn cut(text: Str) -> List<Text> {
  var letters = List<Text>(), cutter = Cutter(text)
  while cutter.start < text.size {
    start = cutter.start
    end = cutter.next_cut()
    letters.push(text[start..end])
    expect letters.join("") == text[..end]
  }

  letters
}

test cut {
  ""                              => []
  "Vie\u{323}\u{302}t"            => ["V", "i", "e\u{323}\u{302}", "t"]
  "\u{301}\u{301}a"               => ["\u{301}\u{301}", "a"]
  "\u{1112}\u{1161}\u{11ab}!"     => ["\u{1112}\u{1161}\u{11ab}", "!"]
  "🇯🇵🇧🇷"                          => ["🇯🇵", "🇧🇷"]
  "👩\u{200d}🎤1\u{fe0f}\u{20e3}" => ["👩\u{200d}🎤", "1\u{fe0f}\u{20e3}"]
  "e\u{ad}\u{301}a\u{200e}b"      => ["e\u{ad}\u{301}", "a\u{200e}", "b"]
  "မာန"                           => ["မာ", "န"]
}

test "every mark in Unicode stays with the letter before it" {
  for ends in (try unicode.category_ranges("M")).chunks(2) {
    for code in ends[0]..=ends[1] {
      mark = try Char.of(u32(code))
      expect cut("a{mark}{mark}b") == ["a{mark}{mark}", "b"]
    }
  }
}

test "the letters join to make the text" (text: Text) {
  expect cut(text).join("") == text
  expect not cut(text).has("")
}

// Goes through the whole text once, where `next_cut` begins again at each grapheme. It joins every
// skin tone to what's before it, as Unicode does, so it's wrong for a text with a stray one.
fn cut_in_one_pass(text: Str) -> List<Text> {
  var letters = List<Text>()
  for grapheme in unicode.graphemes(text) {
    first = grapheme.char_list()[0]
    is_mark = unicode.category(first).label.starts_with("M")
    if (is_mark or invisibles.has(first)) and not letters.is_empty() {
      letters[letters.size - 1].add(grapheme)
    } else {
      letters.push(grapheme)
    }
  }

  letters
}

// There's one of each kind of character that the rules for letters tell apart, except for a skin
// tone. The last test puts one of those among them.
const kinds_of_char = "a\r\n\t\u{301}\u{903}\u{102c}\u{600}\u{200d}\u{200e}🎤\u{1f1ef}\u{1100}\u{1161}\u{11a8}가각\u{915}\u{94d}"

test "every text of up to four kinds of character is cut as it is in one pass" {
  var texts: List<Text> = [""]
  for _ in 0..4 {
    texts = texts.flat_map(text => kinds_of_char.char_list().map(char => "{text}{char}"))
    for text in texts { expect cut(text) == cut_in_one_pass(text) }
  }
}

test "a skin tone stays with each of Unicode's pictures, and with no other character" {
  tones = "\u{1f3fb}\u{1f3fc}\u{1f3fd}\u{1f3fe}\u{1f3ff}".char_list()
  for code in 0..=0x10_ffff {
    char = Char.of(u32(code)) else continue
    letters = cut("{char}{tones[code % tones.size]}")
    expect (letters.size == 1) == emoji.pictures.has(char)
  }
}

test "the characters on each side of the skin tones are cut as usual" {
  text = "\u{600}{each('\u{1f3fa}', '\u{1f400}')}"
  expect cut(text) == [text]
}

test "wherever a skin tone is put, the text starts afresh there, unless it joins a picture" {
  var texts: List<Text> = [""]
  for _ in 0..3 {
    texts = texts.flat_map(text => kinds_of_char.char_list().map(char => "{text}{char}"))
    for text in texts {
      for at in 0..=text.size {
        if not text.is_boundary(at) { continue }
        before = cut_in_one_pass(text[..at])
        rest = "\u{1f3fd}{text[at..]}"
        whole = text[..at] + rest
        if before.last() is some(last) and last.contains("🎤") {
          expect cut(whole) == cut_in_one_pass(whole)
        } else {
          expect cut(whole) == before + cut_in_one_pass(rest)
        }
      }
    }
  }
}
