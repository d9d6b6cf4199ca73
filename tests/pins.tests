// Which pins hold for a title, and which fonts they give its letters.
import fontcover { Gain, Index }
import ./samples { as_designed, designed_fonts, emoji_font, font, latin, pinned, shown }

test "a pin keeps its letters, even at the cost of more changes" {
  expect as_designed("東京 (Live)") == "SC[東京] Brand[ (Live)]"
  expect as_designed("I ❤ NY") == "Brand[I ] Sans[❤] Brand[ NY]"
  expect as_designed("Hi 😀") == "Brand[Hi ] Sans[😀]"
}

test "a pin whose font lacks one of its letters is ignored for the whole title" {
  expect as_designed("Sơn Tùng") == "Sans[Sơn Tùng]"
  expect as_designed("Cafe\u{301}") == "Sans[Cafe\u{301}]"
  expect as_designed("Sơn 東京", "ja") == "Sans[Sơn ] JP[東京]"
}

test "a pin that stops short of its script's last letters makes a patchwork of them" {
  brand = pinned(font("Brand", "20-7e a0-17f"), "41-5a 61-7a c0-24f")
  index = Index([brand, font("Sans", "20-7e a0-36f 1e00-1eff")])
  expect shown(index, "Vi\u{1ec7}t Nam") == "Brand[Vi] Sans[\u{1ec7}] Brand[t Nam]"
}

test "a pin that covers the letters that its font lacks makes no patchwork of them" {
  index =
    Index([pinned(font("Brand", "20-7e a0-17f"), latin), font("Sans", "20-7e a0-36f 1e00-1eff")])

  expect shown(index, "Vi\u{1ec7}t Nam") == "Sans[Vi\u{1ec7}t Nam]"
  expect shown(index, "Göz\u{259}l") == "Sans[Göz\u{259}l]"
  expect shown(index, "Déjà Vu") == "Brand[Déjà Vu]"
}

test "a tie can cut a word, unless its script is pinned to both fonts" {
  fonts = [font("JP", "20-7e a0-ff 4e00-9fff"), font("Sans", "20-7e a0-24f")]
  expect shown(Index(fonts), "東京 Dvořák") == "JP[東京 Dvo] Sans[řák]"

  index = Index(fonts.map(plain => pinned(plain, latin)))
  expect shown(index, "東京 Dvořák") == "JP[東京 ] Sans[Dvořák]"
  expect shown(index, "東京 Live") == "JP[東京 Live]"
}

test "a word can still be cut at a character that its script's pin leaves out" {
  fonts = [font("JP", "20-7e a0-ff 2019"), font("Sans", "20-7e a0-24f")]
  index = Index(fonts.map(plain => pinned(plain, latin)))
  expect shown(index, "Dvořák\u{2019}s") == "Sans[Dvořák] JP[\u{2019}] Sans[s]"
  expect shown(index, "Bach\u{2019}s") == "JP[Bach\u{2019}s]"
}

test "a Persian word stays whole if its script is pinned to both fonts" {
  fonts = [font("Arabic", "20-7e 621-652"), font("Persian", "20 600-6ff")]
  index = Index(fonts.map(plain => pinned(plain, "600-6ff")))
  stem = "\u{639}\u{634}\u{642}"
  expect shown(index, "Live {stem}\u{6cc}") == "Arabic[Live ] Persian[{stem}\u{6cc}]"
  expect shown(index, "Live {stem}") == "Arabic[Live {stem}]"
}

test "the matching pin with the longest language wins" {
  expect as_designed("東京", each("ja", "JA_jp")) == "JP[東京]"
  expect as_designed("東京", "zh-Hant-TW") == "TC[東京]"
  expect as_designed("東京", each("zh-Hans", "jam", "")) == "SC[東京]"
  expect as_designed("東の") == "JP[東の]"
  expect as_designed("東の", "zh") == "SC[東] JP[の]"
}

test "a region doesn't imply a script, so it needs a pin of its own" {
  han = "4e00-9fff"
  simplified = pinned(font("SC", han), han, "zh")
  var traditional = pinned(font("TC", han), han, "zh-Hant")
  expect shown(Index([simplified, traditional]), "直骨", "zh-TW") == "SC[直骨]"

  for language in ["zh-TW", "zh-HK", "zh-MO"] { traditional = pinned(traditional, han, language) }

  index = Index([simplified, traditional])
  expect shown(index, "直骨", each("zh-TW", "zh_HK")) == "TC[直骨]"
  expect shown(index, "直骨", "zh-CN") == "SC[直骨]"
}

test "an undrawable letter doesn't stop a pin holding" {
  expect as_designed("東\u{9fff}京", "ja") == "JP[東] ?[\u{9fff}] JP[京]"
}

test "an optional font's pin does nothing, and a scan ignores pins" {
  expect as_designed("Hi ก", "th") == "Brand[Hi ] ?[ก]"
  report = Index(designed_fonts()).scan(["Hi ก", "Sơn Tùng", "22 🎉"])
  expect report.incomplete_titles == 1
  expect report.missing_chars.map(missing => missing.what) == ['\u{e01}']
  expect report.missing_combinations.is_empty()
  expect report.gains == [Gain { font: 6, titles: 1 }]
}

test "each of a font's pins is judged alone" {
  index = Index([font("First", "61-63"), pinned(pinned(font("Second", "61-62"), "61"), "62-63")])
  expect shown(index, "abc") == "Second[a] First[bc]"
}

test "a shorter language takes over from a pin that doesn't hold" {
  index = Index([
    font("First", "61-62"),
    pinned(font("Long", "61"), "61-62", "zh-Hant"),
    pinned(font("Short", "61-62"), "61-62", "zh"),
  ])

  expect shown(index, "a", "zh-Hant") == "Long[a]"
  expect shown(index, "ab", "zh-Hant") == "Short[ab]"
}

test "pins with equally long languages leave the choice to the fewest changes" {
  index = Index([
    font("First", "61-62"),
    pinned(font("Second", "61"), "61", "ja"),
    pinned(font("Third", "61-62"), "61", "JA"),
  ])
  expect shown(index, "a", "ja") == "Second[a]"
  expect shown(index, "ab", "ja") == "Third[ab]"
}

test "a pin may give a letter to an emoji font, but covers no emoji or invisible letter" {
  digits = Index([font("Text", "30-39"), pinned(emoji_font("Emoji", "30-39"), "30-39")])
  expect shown(digits, "22") == "Emoji[22]"

  everything = Index([emoji_font("Emoji", "1f389"), pinned(font("Text", "1f389"), "0-10ffff")])
  expect shown(everything, "\u{200e}🎉") == "Emoji[\u{200e}🎉]"
}

test "a pin goes by a letter's first character alone" {
  index = Index([font("First", "65 301"), pinned(font("Second", "65 301"), "301")])
  title = each("e\u{301}", "\u{200e}\u{301}")
  expect shown(index, title) == "First[{title}]"
  expect shown(index, "\u{301}") == "Second[\u{301}]"
}

test "a pin with a space takes it from another script's phrase" {
  arabic = font("Arabic", "20 600-6ff")
  brand = font("Brand", "20-7e")
  expect shown(Index([pinned(brand, "20-7e"), arabic]), "يا ليل")
    == "Arabic[يا] Brand[ ] Arabic[ليل]"
  expect shown(Index([pinned(brand, "21-7e"), arabic]), "يا ليل") == "Arabic[يا ليل]"
}
