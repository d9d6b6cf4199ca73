// Which fonts a letter is kept from, and how that combines with pins and emoji fonts.
import fontcover { Font, Index }
import ./samples { avoiding, emoji_font, font, optional_font, pinned, shown }

// The last three fonts each avoid some letters that they draw badly.
fn avoiding_fonts() -> List<Font> {
  [
    font("Brand", "20-7e a0-17f 2018-201d"),
    font("Sans", "20-7e a0-24f 300-36f 370-4ff 2122"),
    font("Serif", "20-7e 400-52f"),
    pinned(avoiding(font("SC", "20-7e 2018-201d 4e00-9fa5"), "2018-201d"), "2018-201d", "zh"),
    avoiding(font("JP", "20-7e 301 391-3c9 401-451 3040-30ff 4e00-9fa5"), "400-52f 300-4ff 200e"),
    avoiding(emoji_font("Emoji", "20 30-39 2122 1f389"), "2122"),
  ]
}

fn in_avoiding_fonts(title: Str, language: Str = "") -> Text {
  shown(Index(avoiding_fonts()), title, language)
}

test "an avoided letter goes to another font, even at the cost of more changes" {
  expect in_avoiding_fonts("Кино の歌") == "Sans[Кино ] JP[の歌]"
  expect in_avoiding_fonts("の歌 (Live)") == "JP[の歌 (Live)]"
  expect in_avoiding_fonts("东京 \u{2019}99") == "SC[东京] Brand[ \u{2019}99]"
}

test "the fewest changes choose among the fonts that are left" {
  expect in_avoiding_fonts("К\u{51a} の歌") == "Serif[К\u{51a} ] JP[の歌]"
}

test "a pin that holds gives its font a letter that the font avoids" {
  title = "\u{201c}东京\u{201d}"
  expect in_avoiding_fonts(title) == "Brand[\u{201c}] SC[东京] Brand[\u{201d}]"
  expect in_avoiding_fonts(title, "zh-Hans") == "SC[{title}]"
}

test "a pin that doesn't hold leaves its font avoiding the letter" {
  index = Index([pinned(avoiding(font("First", "61"), "61"), "61-62"), font("Second", "61-62")])
  expect shown(index, "a") == "First[a]"
  expect shown(index, "ab") == "Second[ab]"
}

test "the rule for emoji fonts chooses among the fonts that are left" {
  expect in_avoiding_fonts("Hit\u{2122}\u{fe0f} 🎉") == "Sans[Hit\u{2122}\u{fe0f} ] Emoji[🎉]"

  digits = emoji_font("Emoji", "30-39")
  expect shown(Index([avoiding(font("Text", "30-39"), "32"), digits]), "12") == "Text[1] Emoji[2]"

  first = avoiding(emoji_font("First", "1f389"), "1f389")
  expect shown(Index([font("Text", "1f389"), first, emoji_font("Second", "1f389")]), "🎉")
    == "Second[🎉]"
}

test "a font avoids a letter by its first character alone, unless it's wholly invisible" {
  expect in_avoiding_fonts("и\u{301}の") == "Sans[и\u{301}] JP[の]"
  expect in_avoiding_fonts("e\u{301}の") == "JP[e\u{301}の]"
  expect in_avoiding_fonts("\u{200e}の") == "JP[\u{200e}の]"
  expect in_avoiding_fonts("\u{200e}\u{301}の") == "Sans[\u{200e}\u{301}] JP[の]"
}

test "a letter that all of its fonts avoid is still drawn" {
  expect shown(Index([avoiding(font("Only", "61"), "0-10ffff")]), "ab") == "Only[a] ?[b]"

  // The fewest changes and the rule for emoji fonts still choose among them.
  fonts = [emoji_font("Emoji", "61-62 1f389"), font("First", "61 1f389"), font("Second", "61-62")]
  index = Index(fonts.map(given => avoiding(given, "0-10ffff")))
  expect shown(index, "a") == "First[a]"
  expect shown(index, "ab🎉") == "Second[ab] Emoji[🎉]"
}

test "a letter isn't given up to an optional font, or to one that lacks its mark" {
  first = avoiding(font("First", "65 301"), "65")
  expect shown(Index([first, optional_font("Later", "65")]), "e") == "First[e]"
  expect shown(Index([first, font("Bare", "65")]), "ee\u{301}") == "Bare[e] First[e\u{301}]"
}

test "a character's fonts include those that avoid it" {
  index = Index(avoiding_fonts())
  expect index.fonts_for('\u{41a}').map(id => index.names[id]) == ["Sans", "Serif", "JP"]
}

test "with nothing avoided, the same fonts keep those letters" {
  index = Index(avoiding_fonts().map(given => Font { ..given, avoids: [] }))
  expect shown(index, "Кино の歌") == "JP[Кино の歌]"
  expect shown(index, "东京 \u{2019}99") == "SC[东京 \u{2019}99]"
  expect shown(index, "Hit\u{2122}\u{fe0f} 🎉")
    == "Brand[Hit] Emoji[\u{2122}\u{fe0f}] Brand[ ] Emoji[🎉]"
}
