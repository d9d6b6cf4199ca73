// Fonts and titles for the other tests to share.
import fontcover { Font, Index, Pin, Range }
import random

pub fn font(name: Str, ranges: Str) -> Font { Font { name, ranges: Range.parse_all(ranges) } }

pub fn optional_font(name: Str, ranges: Str) -> Font {
  Font { ..font(name, ranges), is_optional: true }
}

pub fn emoji_font(name: Str, ranges: Str) -> Font { Font { ..font(name, ranges), is_emoji: true } }

pub fn pinned(base: Font, ranges: Str, language: Str = "") -> Font {
  Font { ..base, pins: base.pins + [Pin { ranges: Range.parse_all(ranges), language }] }
}

pub fn avoiding(base: Font, ranges: Str) -> Font {
  Font { ..base, avoids: Range.parse_all(ranges) }
}

pub fn app_index() -> Index {
  Index([
    font("Brand", "20-7e a0-ff"),
    font("Sans", "20-7e a0-24f 300-36f 400-4ff"),
    font("Japanese", "20-7e 3000-30ff 4e00-9fff"),
    font("Arabic", "20 600-6ff"),
    font("Emoji", "23 30-39 20e3 2764 1f1e6-1f1ff 1f300-1f64f"),
    optional_font("Thai", "20 e01-e5b"),
    optional_font("Korean", "20-7e ac00-d7a3"),
  ])
}

pub fn shown(index: Index, title: Str, language: Str = "") -> Text {
  index.split(title, language)
    .map(run => "{if run.font is some(id) { index.names[id][..] } else { "?" }}[{run.text}]")
    .join(" ")
}

pub fn in_app_fonts(title: Str) -> Text { shown(app_index(), title) }

// This is the Latin pin that DESIGNING.md advises.
pub const latin = "41-5a 61-7a c0-2ff 1e00-1eff"

// An app's fonts, once its designers have pinned each script and named their emoji font.
pub fn designed_fonts() -> List<Font> {
  [
    pinned(font("Brand", "20-7e a0-17f"), latin),
    font("Sans", "20-7e a0-24f 300-36f 2764 1f600"),
    pinned(font("SC", "20-7e 4e00-9fa5"), "4e00-9fff", "zh"),
    pinned(font("TC", "20-7e 4e00-9fa5"), "4e00-9fff", "zh-Hant"),
    pinned(font("JP", "20-7e 3040-30ff 4e00-9fa5"), "4e00-9fff", "ja"),
    emoji_font("Emoji", "20 30-39 20e3 2764 1f389"),
    pinned(optional_font("Thai", "20-7e e01-e5b"), "20-7e e01-e5b", "th"),
  ]
}

pub fn as_designed(title: Str, language: Str = "") -> Text {
  shown(Index(designed_fonts()), title, language)
}

// Generated fonts and titles use few characters, so that they overlap in many ways.
pub table Symbol     | char: Char {
  a                  | 'a'
  b                  | 'b'
  space              | ' '
  carriage_return    | '\r'
  line_feed          | '\n'
  cyrillic           | 'Ж'
  han                | '東'
  acute              | '\u{301}'
  burmese_vowel      | '\u{102c}'
  thai_am            | '\u{e33}'  // This is drawn as the next two.
  thai_nikhahit      | '\u{e4d}'
  thai_aa            | '\u{e32}'
  arabic_number_sign | '\u{600}'  // This attaches to the character after it.
  joiner             | '\u{200d}'
  direction_mark     | '\u{200e}'
  emoji              | '🎤'
  heart              | '❤'
  skin_tone          | '\u{1f3fd}'
  digit              | '1'
  text_selector      | '\u{fe0e}'
  emoji_selector     | '\u{fe0f}'
  keycap             | '\u{20e3}'
  flag_half          | '\u{1f1ef}'
}

pub fn title_of(symbols: [Symbol]) -> Text { symbols.map(symbol => "{symbol.char}").join("") }

pub fn random_title(edit rng: random.Rng) -> Text {
  title_of(List.filled_by(rng.below(16), _ => Symbol.all[rng.below(Symbol.all.size)]))
}

// Returns about this share of the symbols.
fn random_ranges(edit rng: random.Rng, percent_covered: Int) -> List<Range> {
  covered = Symbol.all.filter(_ => rng.below(100) < percent_covered)
  covered.map(symbol => Range(Int(symbol.char), Int(symbol.char)))
}

// Returns up to six fonts that have some of the symbols. At times there are many empty fonts among
// them, so that a set takes several words.
pub fn random_fonts(edit rng: random.Rng) -> List<Font> {
  var fonts = List<Font>()
  percent_covered = 30 + rng.below(60)
  for _ in 0..rng.below(7) {
    if rng.below(6) == 0 {
      fonts.grow_by(rng.below(70), Font { name: "empty", ranges: [] })
    }

    ranges = random_ranges(edit rng, percent_covered)
    fonts.push(Font { name: "random", ranges, is_optional: rng.below(3) == 0 })
  }

  fonts
}

const languages: List<Text> = ["", "", "zh", "ZH", "zh-Hant", "zh_hant", "zh-Hant-TW", "zha", "ja"]

pub fn random_language(edit rng: random.Rng) -> Text { languages[rng.below(languages.size)] }

fn random_pin(edit rng: random.Rng) -> Pin {
  percent_covered = rng.below(80)
  Pin { ranges: random_ranges(edit rng, percent_covered), language: random_language(edit rng) }
}

// Returns the same fonts, with random pins, avoided ranges and emoji fonts. The test that calls
// this runs once for each mix of those three, including none. The empty fonts get pins too, so at
// times a set of pins takes several words.
pub fn with_random_policy(fonts: [Font], edit rng: random.Rng) -> List<Font> {
  has_pins = each(false, true)
  has_avoids = each(false, true)
  has_emoji_fonts = each(false, true)

  var designed = copy fonts
  for edit given in designed {
    percent_avoided = rng.below(80)
    if has_pins {
      given.pins = List.filled_by(rng.below(4), _ => random_pin(edit rng))
    }

    if has_avoids { given.avoids = random_ranges(edit rng, percent_avoided) }
    if has_emoji_fonts { given.is_emoji = rng.below(3) == 0 }
  }

  designed
}
