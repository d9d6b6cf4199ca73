import fontcover { Index }
import ./samples { emoji_font, font, shown }

fn in_brand_and_emoji(title: Str) -> Text {
  shown(Index([font("Brand", "20-7e"), emoji_font("Emoji", "1f3a4 1f3fb-1f3ff 1f469 270c")]), title)
}

test "a stray skin tone is a letter of its own" {
  before = each("Hi", "Hi ", "No 1")
  tones = each("\u{1f3fd}", "\u{1f3fb}\u{1f3ff}")
  expect in_brand_and_emoji(before + tones) == "Brand[{before}] Emoji[{tones}]"
}

test "a stray skin tone that no font has is all that's missing" {
  index = Index([font("Brand", "20-7e")])
  expect shown(index, "Hi\u{1f3fd}") == "Brand[Hi] ?[\u{1f3fd}]"

  report = index.scan(["Hi\u{1f3fd}"])
  expect report.missing_chars.map(missing => missing.what) == ['\u{1f3fd}']
  expect report.missing_combinations.is_empty()
}

test "a picture keeps its skin tone, even if no one font has both" {
  index = Index([emoji_font("Old", "1f3a4 1f469 270c"), emoji_font("Tones", "1f3fb-1f3ff")])
  titles: List<Text> = ["✌\u{fe0f}\u{1f3fd}", "✌\u{1f3fd}", "👩\u{1f3fd}\u{200d}🎤"]
  for title in titles { expect shown(index, title) == "?[{title}]" }

  report = index.scan(titles)
  expect report.missing_chars.is_empty()
  expect report.missing_combinations.map(missing => missing.what) == titles
}

test "a skin tone joins a picture that takes none, and a stray one takes the marks after it" {
  index = Index([font("Brand", "20-7e a9 301"), emoji_font("Emoji", "1f3fb-1f3ff")])
  expect shown(index, "a©\u{1f3fd}") == "Brand[a] ?[©\u{1f3fd}]"
  expect shown(index, "e\u{1f3fd}\u{301}") == "Brand[e] ?[\u{1f3fd}\u{301}]"

  report = index.scan(["a©\u{1f3fd}", "e\u{1f3fd}\u{301}"])
  expect report.missing_chars.is_empty()
  expect report.missing_combinations.map(missing => missing.what)
    == ["©\u{1f3fd}", "\u{1f3fd}\u{301}"]
}
