// What stays together as one letter: its marks, its invisible characters and its skin tone.
import fontcover { Index }
import ./samples { emoji_font, font, in_app_fonts, shown }

test "a letter goes where its marks can follow" {
  expect in_app_fonts("東e\u{301}") == "Japanese[東] Sans[e\u{301}]"
  expect in_app_fonts("No. 1\u{fe0f}\u{20e3}") == "Brand[No. ] Emoji[1\u{fe0f}\u{20e3}]"
  expect in_app_fonts("👩\u{200d}🎤") == "Emoji[👩\u{200d}🎤]"
}

test "a letter and a mark that share no font are undrawable together" {
  expect in_app_fonts("a東\u{301}b") == "Brand[a] ?[東\u{301}] Brand[b]"
}

test "an invisible character doesn't part a letter from its mark" {
  index = Index([font("Brand", "20-7e 2605"), font("Sans", "20-7e 301")])
  between = each('\u{200e}', '\u{ad}', '\u{2060}')
  expect shown(index, "★e{between}\u{301}") == "Brand[★] Sans[e{between}\u{301}]"
  expect shown(index, "★{between}\u{301}") == "?[★{between}\u{301}]"
  expect index.scan(["★{between}\u{301}"]).incomplete_titles == 1
}

fn in_brand_and_emoji(title: Str) -> Text {
  shown(Index([font("Brand", "20-7e"), emoji_font("Emoji", "1f3a4 1f3fb-1f3ff 1f469 270c")]), title)
}

test "a stray skin tone is a letter of its own" {
  before = each("Hi", "Hi ", "No 1")
  tones = each("\u{1f3fd}", "\u{1f3fb}\u{1f3ff}")
  expect in_brand_and_emoji(before + tones) == "Brand[{before}] Emoji[{tones}]"
}

test "a stray skin tone that no font has is all that's missing" {
  index = Index([font("Brand", "20-7e")])
  expect shown(index, "Hi\u{1f3fd}") == "Brand[Hi] ?[\u{1f3fd}]"

  report = index.scan(["Hi\u{1f3fd}"])
  expect report.missing_chars.map(missing => missing.what) == ['\u{1f3fd}']
  expect report.missing_combinations.is_empty()
}

test "a picture keeps its skin tone, even if no one font has both" {
  index = Index([emoji_font("Old", "1f3a4 1f469 270c"), emoji_font("Tones", "1f3fb-1f3ff")])
  titles: List<Text> = ["✌\u{fe0f}\u{1f3fd}", "✌\u{1f3fd}", "👩\u{1f3fd}\u{200d}🎤"]
  for title in titles { expect shown(index, title) == "?[{title}]" }

  report = index.scan(titles)
  expect report.missing_chars.is_empty()
  expect report.missing_combinations.map(missing => missing.what) == titles
}

test "a skin tone joins a picture that takes none, and a stray one takes the marks after it" {
  index = Index([font("Brand", "20-7e a9 301"), emoji_font("Emoji", "1f3fb-1f3ff")])
  expect shown(index, "a©\u{1f3fd}") == "Brand[a] ?[©\u{1f3fd}]"
  expect shown(index, "e\u{1f3fd}\u{301}") == "Brand[e] ?[\u{1f3fd}\u{301}]"

  report = index.scan(["a©\u{1f3fd}", "e\u{1f3fd}\u{301}"])
  expect report.missing_chars.is_empty()
  expect report.missing_combinations.map(missing => missing.what)
    == ["©\u{1f3fd}", "\u{1f3fd}\u{301}"]
}
