import fontcover { Font, Gain, Index }
import random
import ./samples {
  Symbol, emoji_font, font, optional_font, pinned, random_fonts, random_language, random_title,
  shown, with_random_policy,
}

fn designed_fonts() -> List<Font> {
  [
    pinned(font("Brand", "20-7e a0-17f"), "41-5a 61-7a c0-24f"),
    font("Sans", "20-7e a0-24f 300-36f 2764 1f600"),
    pinned(font("SC", "20-7e 4e00-9fa5"), "4e00-9fff", "zh"),
    pinned(font("TC", "20-7e 4e00-9fa5"), "4e00-9fff", "zh-Hant"),
    pinned(font("JP", "20-7e 3040-30ff 4e00-9fa5"), "4e00-9fff", "ja"),
    emoji_font("Emoji", "20 30-39 20e3 2764 1f389"),
    pinned(optional_font("Thai", "20-7e e01-e5b"), "20-7e e01-e5b", "th"),
  ]
}

fn as_designed(title: Str, language: Str = "") -> Text {
  shown(Index(designed_fonts()), title, language)
}

test "an emoji goes to an emoji font, if one can draw it" {
  expect as_designed("I ❤\u{fe0f} NY") == "Brand[I ] Emoji[❤\u{fe0f}] Brand[ NY]"
  expect as_designed("1\u{fe0f}\u{20e3}2") == "Emoji[1\u{fe0f}\u{20e3}] Brand[2]"
  expect as_designed("😀") == "Sans[😀]"
}

test "other letters avoid an emoji font, unless no other can draw them" {
  expect as_designed("22 🎉") == "Brand[22 ] Emoji[🎉]"
  expect as_designed("❤\u{fe0e}🎉") == "Sans[❤\u{fe0e}] Emoji[🎉]"
  expect as_designed("🎉\u{fe0e}") == "Emoji[🎉\u{fe0e}]"
  expect shown(Index([emoji_font("Emoji", "30-39"), font("Text", "30-39")]), "22") == "Text[22]"
}

test "a flag's tags are invisible, so it doesn't need the font that lists them" {
  index = Index([emoji_font("Old", "1f3f4"), emoji_font("New", "1f3f4 e0061-e007f")])
  scotland = "\u{1f3f4}\u{e0067}\u{e0062}\u{e0073}\u{e0063}\u{e0074}\u{e007f}"
  expect shown(index, scotland) == "Old[{scotland}]"
  expect index.scan([scotland]).incomplete_titles == 0
}

test "a joined emoji whose parts are text by default needs its selectors to count as an emoji" {
  index = Index([emoji_font("Emoji", "26a7 1f3f3"), font("Text", "26a7 1f3f3")])
  bare = "\u{1f3f3}\u{200d}\u{26a7}"
  selected = "\u{1f3f3}\u{fe0f}\u{200d}\u{26a7}\u{fe0f}"
  expect shown(index, bare) == "Text[{bare}]"
  expect shown(index, selected) == "Emoji[{selected}]"
}

test "a wholly invisible letter is allowed any font" {
  expect as_designed("\u{200e}🎉") == "Emoji[\u{200e}🎉]"
  expect shown(Index([emoji_font("Emoji", ""), font("Text", "")]), "\u{200e}") == "Emoji[\u{200e}]"
}

test "an optional font doesn't keep a letter from the fonts that can draw it" {
  color = emoji_font("Color", "2764")
  text = font("Text", "2764")
  title = "❤❤\u{fe0f}"
  expect shown(Index([Font { ..color, is_optional: true }, text]), title) == "Text[{title}]"
  expect shown(Index([Font { ..text, is_optional: true }, color]), title) == "Color[{title}]"
}

test "a pin keeps its letters, even at the cost of more changes" {
  expect as_designed("東京 (Live)") == "SC[東京] Brand[ (Live)]"
  expect as_designed("I ❤ NY") == "Brand[I ] Sans[❤] Brand[ NY]"
  expect as_designed("Hi 😀") == "Brand[Hi ] Sans[😀]"
}

test "a pin whose font lacks one of its letters is ignored for the whole title" {
  expect as_designed("Sơn Tùng") == "Sans[Sơn Tùng]"
  expect as_designed("Cafe\u{301}") == "Sans[Cafe\u{301}]"
  expect as_designed("Sơn 東京", "ja") == "Sans[Sơn ] JP[東京]"
}

// This is the README's Latin pin.
const latin = "41-5a 61-7a c0-2ff 1e00-1eff"

test "a pin that covers the letters that its font lacks makes no patchwork of them" {
  index =
    Index([pinned(font("Brand", "20-7e a0-17f"), latin), font("Sans", "20-7e a0-36f 1e00-1eff")])

  expect shown(index, "Vi\u{1ec7}t Nam") == "Sans[Vi\u{1ec7}t Nam]"
  expect shown(index, "Göz\u{259}l") == "Sans[Göz\u{259}l]"
  expect shown(index, "Déjà Vu") == "Brand[Déjà Vu]"
}

test "a tie can cut a word, unless its script is pinned to both fonts" {
  fonts = [font("JP", "20-7e a0-ff 4e00-9fff"), font("Sans", "20-7e a0-24f")]
  expect shown(Index(fonts), "東京 Dvořák") == "JP[東京 Dvo] Sans[řák]"

  index = Index(fonts.map(plain => pinned(plain, latin)))
  expect shown(index, "東京 Dvořák") == "JP[東京 ] Sans[Dvořák]"
  expect shown(index, "東京 Live") == "JP[東京 Live]"
}

test "a word can still be cut at a character that its script's pin leaves out" {
  fonts = [font("JP", "20-7e a0-ff 2019"), font("Sans", "20-7e a0-24f")]
  index = Index(fonts.map(plain => pinned(plain, latin)))
  expect shown(index, "Dvořák\u{2019}s") == "Sans[Dvořák] JP[\u{2019}] Sans[s]"
  expect shown(index, "Bach\u{2019}s") == "JP[Bach\u{2019}s]"
}

test "a Persian word stays whole if its script is pinned to both fonts" {
  fonts = [font("Arabic", "20-7e 621-652"), font("Persian", "20 600-6ff")]
  index = Index(fonts.map(plain => pinned(plain, "600-6ff")))
  stem = "\u{639}\u{634}\u{642}"
  expect shown(index, "Live {stem}\u{6cc}") == "Arabic[Live ] Persian[{stem}\u{6cc}]"
  expect shown(index, "Live {stem}") == "Arabic[Live {stem}]"
}

test "the matching pin with the longest language wins" {
  expect as_designed("東京", each("ja", "JA_jp")) == "JP[東京]"
  expect as_designed("東京", "zh-Hant-TW") == "TC[東京]"
  expect as_designed("東京", each("zh-Hans", "jam", "")) == "SC[東京]"
  expect as_designed("東の") == "JP[東の]"
  expect as_designed("東の", "zh") == "SC[東] JP[の]"
}

test "a region doesn't imply a script, so it needs a pin of its own" {
  han = "4e00-9fff"
  simplified = pinned(font("SC", han), han, "zh")
  var traditional = pinned(font("TC", han), han, "zh-Hant")
  expect shown(Index([simplified, traditional]), "直骨", "zh-TW") == "SC[直骨]"

  for language in ["zh-TW", "zh-HK", "zh-MO"] { traditional = pinned(traditional, han, language) }

  index = Index([simplified, traditional])
  expect shown(index, "直骨", each("zh-TW", "zh_HK")) == "TC[直骨]"
  expect shown(index, "直骨", "zh-CN") == "SC[直骨]"
}

test "an undrawable letter doesn't stop a pin holding" {
  expect as_designed("東\u{9fff}京", "ja") == "JP[東] ?[\u{9fff}] JP[京]"
}

test "an optional font's pin does nothing, and a scan ignores pins" {
  expect as_designed("Hi ก", "th") == "Brand[Hi ] ?[ก]"
  report = Index(designed_fonts()).scan(["Hi ก", "Sơn Tùng", "22 🎉"])
  expect report.incomplete_titles == 1
  expect report.missing_chars.map(missing => missing.what) == ['\u{e01}']
  expect report.missing_combinations.is_empty()
  expect report.gains == [Gain { font: 6, titles: 1 }]
}

test "with no pins and no emoji font, only the fewest changes count" {
  index = Index(designed_fonts().map(given => Font { ..given, is_emoji: false, pins: [] }))
  language = each("", "ja", "zh-Hant", "th")
  expect shown(index, "I ❤\u{fe0f} NY", language) == "Sans[I ❤\u{fe0f} NY]"
  expect shown(index, "22 🎉", language) == "Emoji[22 🎉]"
  expect shown(index, "東京 (Live)", language) == "SC[東京 (Live)]"
}

test "each of a font's pins is judged alone" {
  index = Index([font("First", "61-63"), pinned(pinned(font("Second", "61-62"), "61"), "62-63")])
  expect shown(index, "abc") == "Second[a] First[bc]"
}

test "a shorter language takes over from a pin that doesn't hold" {
  index = Index([
    font("First", "61-62"),
    pinned(font("Long", "61"), "61-62", "zh-Hant"),
    pinned(font("Short", "61-62"), "61-62", "zh"),
  ])

  expect shown(index, "a", "zh-Hant") == "Long[a]"
  expect shown(index, "ab", "zh-Hant") == "Short[ab]"
}

test "pins with equally long languages leave the choice to the fewest changes" {
  index = Index([
    font("First", "61-62"),
    pinned(font("Second", "61"), "61", "ja"),
    pinned(font("Third", "61-62"), "61", "JA"),
  ])
  expect shown(index, "a", "ja") == "Second[a]"
  expect shown(index, "ab", "ja") == "Third[ab]"
}

test "a pin may give a letter to an emoji font, but covers no emoji or invisible letter" {
  digits = Index([font("Text", "30-39"), pinned(emoji_font("Emoji", "30-39"), "30-39")])
  expect shown(digits, "22") == "Emoji[22]"

  everything = Index([emoji_font("Emoji", "1f389"), pinned(font("Text", "1f389"), "0-10ffff")])
  expect shown(everything, "\u{200e}🎉") == "Emoji[\u{200e}🎉]"
}

test "a pin goes by a letter's first character alone" {
  index = Index([font("First", "65 301"), pinned(font("Second", "65 301"), "301")])
  title = each("e\u{301}", "\u{200e}\u{301}")
  expect shown(index, title) == "First[{title}]"
  expect shown(index, "\u{301}") == "Second[\u{301}]"
}

test "a pin with a space takes it from another script's phrase" {
  arabic = font("Arabic", "20 600-6ff")
  brand = font("Brand", "20-7e")
  expect shown(Index([pinned(brand, "20-7e"), arabic]), "يا ليل")
    == "Arabic[يا] Brand[ ] Arabic[ليل]"
  expect shown(Index([pinned(brand, "21-7e"), arabic]), "يا ليل") == "Arabic[يا ليل]"
}

test "a policy changes nothing about what can be drawn" (seed: u64) {
  var rng = random.new(seed)
  fonts = random_fonts(edit rng)
  plain = Index(fonts)
  designed = Index(with_random_policy(fonts, edit rng))
  titles = List.filled_by(30, _ => random_title(edit rng))
  expect designed.scan(titles) == plain.scan(titles)
  for symbol in Symbol.all {
    expect designed.fonts_for(symbol.char) == plain.fonts_for(symbol.char)
  }

  for title in titles {
    language = random_language(edit rng)
    expect plain.split(title, language) == plain.split(title)
    expect designed.split(title, language).filter(run => run.font is none)
      == plain.split(title).filter(run => run.font is none)
  }
}
