// Which letters go to the emoji fonts, and which stay out of them.
import fontcover { Font, Index }
import ./samples { as_designed, emoji_font, font, shown }

test "an emoji goes to an emoji font, if one can draw it" {
  expect as_designed("I ❤\u{fe0f} NY") == "Brand[I ] Emoji[❤\u{fe0f}] Brand[ NY]"
  expect as_designed("1\u{fe0f}\u{20e3}2") == "Emoji[1\u{fe0f}\u{20e3}] Brand[2]"
  expect as_designed("😀") == "Sans[😀]"
}

test "other letters avoid an emoji font, unless no other can draw them" {
  expect as_designed("22 🎉") == "Brand[22 ] Emoji[🎉]"
  expect as_designed("❤\u{fe0e}🎉") == "Sans[❤\u{fe0e}] Emoji[🎉]"
  expect as_designed("🎉\u{fe0e}") == "Emoji[🎉\u{fe0e}]"
  expect shown(Index([emoji_font("Emoji", "30-39"), font("Text", "30-39")]), "22") == "Text[22]"
}

test "a flag's tags are invisible, so it doesn't need the font that lists them" {
  index = Index([emoji_font("Old", "1f3f4"), emoji_font("New", "1f3f4 e0061-e007f")])
  scotland = "\u{1f3f4}\u{e0067}\u{e0062}\u{e0073}\u{e0063}\u{e0074}\u{e007f}"
  expect shown(index, scotland) == "Old[{scotland}]"
  expect index.scan([scotland]).incomplete_titles == 0
}

test "a joined emoji whose parts are text by default needs its selectors to count as an emoji" {
  index = Index([emoji_font("Emoji", "26a7 1f3f3"), font("Text", "26a7 1f3f3")])
  bare = "\u{1f3f3}\u{200d}\u{26a7}"
  selected = "\u{1f3f3}\u{fe0f}\u{200d}\u{26a7}\u{fe0f}"
  expect shown(index, bare) == "Text[{bare}]"
  expect shown(index, selected) == "Emoji[{selected}]"
}

test "a wholly invisible letter is allowed any font" {
  expect as_designed("\u{200e}🎉") == "Emoji[\u{200e}🎉]"
  expect shown(Index([emoji_font("Emoji", ""), font("Text", "")]), "\u{200e}") == "Emoji[\u{200e}]"
}

test "an optional font doesn't keep a letter from the fonts that can draw it" {
  color = emoji_font("Color", "2764")
  text = font("Text", "2764")
  title = "❤❤\u{fe0f}"
  expect shown(Index([Font { ..color, is_optional: true }, text]), title) == "Text[{title}]"
  expect shown(Index([Font { ..text, is_optional: true }, color]), title) == "Color[{title}]"
}
