// What a whole policy of pins, avoided ranges and emoji fonts changes, and what it leaves alone.
import fontcover { Font, Index }
import random
import ./samples {
  Symbol, designed_fonts, random_fonts, random_language, random_title, shown, with_random_policy,
}

test "with no pins and no emoji font, only the fewest changes count" {
  index = Index(designed_fonts().map(given => Font { ..given, is_emoji: false, pins: [] }))
  language = each("", "ja", "zh-Hant", "th")
  expect shown(index, "I ❤\u{fe0f} NY", language) == "Sans[I ❤\u{fe0f} NY]"
  expect shown(index, "22 🎉", language) == "Emoji[22 🎉]"
  expect shown(index, "東京 (Live)", language) == "SC[東京 (Live)]"
}

test "a policy changes nothing about what can be drawn" (seed: u64) {
  var rng = random.new(seed)
  fonts = random_fonts(edit rng)
  plain = Index(fonts)
  designed = Index(with_random_policy(fonts, edit rng))
  titles = List.filled_by(30, _ => random_title(edit rng))
  expect designed.scan(titles) == plain.scan(titles)
  for symbol in Symbol.all {
    expect designed.fonts_for(symbol.char) == plain.fonts_for(symbol.char)
  }

  for title in titles {
    language = random_language(edit rng)
    expect plain.split(title, language) == plain.split(title)
    expect designed.split(title, language).filter(run => run.font is none)
      == plain.split(title).filter(run => run.font is none)
  }
}
