import fontcover { Font, Index }
import ./samples { font, optional_font, shown }

fn designed_fonts() -> List<Font> {
  [
    font("Brand", "20-7e a0-17f"),
    font("Sans", "20-7e a0-24f 300-36f 2764 1f600"),
    font("SC", "20-7e 4e00-9fa5"),
    font("TC", "20-7e 4e00-9fa5"),
    font("JP", "20-7e 3040-30ff 4e00-9fa5"),
    emoji_font("Emoji", "20 30-39 20e3 2764 1f389"),
    optional_font("Thai", "20-7e e01-e5b"),
  ]
}

fn emoji_font(name: Str, ranges: Str) -> Font { Font { ..font(name, ranges), is_emoji: true } }

fn as_designed(title: Str) -> Text { shown(Index(designed_fonts()), title) }

test "an emoji goes to an emoji font, if one can draw it" {
  expect as_designed("I ❤\u{fe0f} NY") == "Brand[I ] Emoji[❤\u{fe0f}] Brand[ NY]"
  expect as_designed("1\u{fe0f}\u{20e3}2") == "Emoji[1\u{fe0f}\u{20e3}] Brand[2]"
  expect as_designed("😀") == "Sans[😀]"
}

test "other letters avoid an emoji font, unless no other can draw them" {
  expect as_designed("22 🎉") == "Brand[22 ] Emoji[🎉]"
  expect as_designed("❤\u{fe0e}🎉") == "Sans[❤\u{fe0e}] Emoji[🎉]"
  expect as_designed("🎉\u{fe0e}") == "Emoji[🎉\u{fe0e}]"
  expect shown(Index([emoji_font("Emoji", "30-39"), font("Text", "30-39")]), "22") == "Text[22]"
}

test "a wholly invisible letter is allowed any font" {
  expect as_designed("\u{200e}🎉") == "Emoji[\u{200e}🎉]"
  expect shown(Index([emoji_font("Emoji", ""), font("Text", "")]), "\u{200e}") == "Emoji[\u{200e}]"
}

test "an optional font doesn't keep a letter from the fonts that can draw it" {
  color = emoji_font("Color", "2764")
  text = font("Text", "2764")
  title = "❤❤\u{fe0f}"
  expect shown(Index([Font { ..color, is_optional: true }, text]), title) == "Text[{title}]"
  expect shown(Index([Font { ..text, is_optional: true }, color]), title) == "Color[{title}]"
}
