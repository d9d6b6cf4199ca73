// A slow, plain version of the package, which shares none of its code.
import fontcover { Font, FontId, Gain, Missing, Pin, Report }
import unicode

// What HarfBuzz 6.0 hides when a font has no glyph for it. These were found by shaping every
// character in a font that lacks it, and not by reading Unicode's tables.
pub fn needs_no_glyph(char: Char) -> Bool {
  Int(char) is 0xad | 0x34f | 0x61c | 0x17b4..=0x17b5 | 0x180b..=0x180e | 0x200b..=0x200f
    | 0x202a..=0x202e | 0x2060..=0x206f | 0xfe00..=0xfe0f | 0xfeff | 0xfff0..=0xfff8
    | 0x1_d173..=0x1_d17a | 0xe_0000..=0xe_0fff
}

fn lists(font: Font, char: Char) -> Bool {
  font.ranges.any(range => range.first <= Int(char) <= range.last)
}

pub fn has_char(font: Font, char: Char) -> Bool {
  match char {
    '\u{e33}' => "\u{e33}\u{e4d}\u{e32}".chars.all(needed => lists(font, needed))
    '\u{eb3}' => "\u{eb3}\u{ecd}\u{eb2}".chars.all(needed => lists(font, needed))
    else => needs_no_glyph(char) or lists(font, char)
  }
}

pub fn can_draw(font: Font, letter: Str) -> Bool {
  not font.is_optional and letter.char_list().all(char => has_char(font, char))
}

// Returns each grapheme with the marks and invisible characters that follow it.
fn marked_graphemes(title: Str) -> List<Text> {
  var found = List<Text>()
  for grapheme in unicode.graphemes(title) {
    first = grapheme.char_list()[0]
    is_mark = unicode.category(first).label.starts_with("M")
    if (is_mark or needs_no_glyph(first)) and not found.is_empty() {
      found[found.size - 1].add(grapheme)
    } else {
      found.push(grapheme)
    }
  }

  found
}

// A skin tone with no picture before it in its letter is read as the start of a new title.
pub fn letters(title: Str) -> List<Text> {
  var found = List<Text>(), rest = title
  while marked_graphemes(rest).first() is some(whole) {
    var letter = ""
    for char in whole.chars {
      is_tone = char is '\u{1f3fb}'..='\u{1f3ff}'
      if is_tone and letter != "" and not letter.chars.any(is_picture) { break }
      letter.push_char(char)
    }

    rest = rest[letter.size..]
    found.push(letter)
  }

  found
}

const picture_ends: List<Int> = unicode.property_ranges("ExtPict") else panic("it's a property")
const emoji_ends: List<Int> = unicode.property_ranges("Emoji") else panic("it's a property")
const presentation_ends: List<Int> = unicode.property_ranges("EPres") else panic("it's a property")

fn is_between(ends: [Int], char: Char) -> Bool {
  ends.chunks(2).any(pair => pair[0] <= Int(char) <= pair[1])
}

fn is_picture(char: Char) -> Bool { is_between(picture_ends, char) }

fn is_emoji(letter: Str) -> Bool {
  chars = letter.char_list()
  is_between(emoji_ends, chars[0])
    and not chars.has('\u{fe0e}')
    and chars.any(char => char is '\u{fe0f}' | '\u{20e3}' or is_between(presentation_ends, char))
}

fn is_invisible(letter: Str) -> Bool { letter.char_list().all(needs_no_glyph) }

fn matches(pin: Pin, language: Str) -> Bool {
  wanted = pin.language.lower_ascii().replace("_", "-")
  given = language.lower_ascii().replace("_", "-")
  wanted == "" or given == wanted or given.starts_with("{wanted}-")
}

fn covers(pin: Pin, letter: Str) -> Bool {
  first = Int(letter.char_list()[0])
  pin.ranges.any(range => range.first <= first <= range.last)
    and not is_emoji(letter)
    and not is_invisible(letter)
}

fn avoids(font: Font, letter: Str) -> Bool {
  first = Int(letter.char_list()[0])
  font.avoids.any(range => range.first <= first <= range.last) and not is_invisible(letter)
}

data HeldPin { font: FontId, pin: Pin }

fn held_pins(fonts: [Font], title: Str, language: Str) -> List<HeldPin> {
  drawable = letters(title).filter(letter => is_drawable(fonts, letter))
  var held = List<HeldPin>()
  for id, font in fonts {
    for pin in font.pins {
      draws_all = drawable.all(letter => not covers(pin, letter) or can_draw(font, letter))
      if matches(pin, language) and not font.is_optional and draws_all {
        held.push(HeldPin { font: id, pin })
      }
    }
  }

  held
}

fn allowed_fonts(fonts: [Font], held: [HeldPin], letter: Str) -> List<FontId> {
  able = List.filled_by(fonts.size, id => Size(id)).filter(id => can_draw(fonts[id], letter))
  if is_invisible(letter) { return able }

  covering = held.filter(one => covers(one.pin, letter))
  if covering.map(one => one.pin.language.char_count()).max() is some(longest) {
    winners = covering.filter(one => one.pin.language.char_count() == longest)
    return able.filter(id => winners.any(one => one.font == id))
  }

  willing = able.filter(id => not avoids(fonts[id], letter))
  left = if willing.is_empty() { able } else { willing }
  suited = left.filter(id => fonts[id].is_emoji == is_emoji(letter))
  if suited.is_empty() { left } else { suited }
}

// One way to draw the start of a title.
data Way { changes: Int, fonts: List<FontId> }

fn Way.then(self, font: FontId) -> Way {
  is_change = @fonts.last() is some(last) and last != font
  Way { changes: @changes + Int(is_change), fonts: @fonts + [font] }
}

fn best_of(ways: [Way]) -> Way {
  ways.min_by(way => (way.changes, way.fonts)) else panic("there's always a way")
}

// Returns the font of each letter, by keeping the best way that ends in each font.
pub fn letter_fonts(fonts: [Font], title: Str, language: Str) -> List<FontId?> {
  held = held_pins(fonts, title, language)
  var ways: List<Way> = [Way { changes: 0, fonts: [] }], undrawable = List<Size>()
  for at, letter in letters(title) {
    longer = allowed_fonts(fonts, held, letter).map(id => best_of(ways.map(way => way.then(id))))
    if longer.is_empty() { undrawable.push(at) } else { ways = longer }
  }

  var chosen = best_of(ways).fonts.map(font => some(font))
  for at in undrawable { chosen.insert(at, none) }
  chosen
}

fn is_drawable(fonts: [Font], letter: Str) -> Bool { fonts.any(font => can_draw(font, letter)) }

fn count_incomplete(fonts: [Font], titles: [Text]) -> Int {
  titles.count(title => letters(title).any(letter => not is_drawable(fonts, letter)))
}

fn missing_chars(fonts: [Font], text: Str) -> List<Char> {
  text.char_list().filter(char => not is_drawable(fonts, "{char}"))
}

fn missing_combinations(fonts: [Font], title: Str) -> List<Text> {
  letters(title)
    .filter(letter => not is_drawable(fonts, letter) and missing_chars(fonts, letter).is_empty())
}

fn ranked<T: Key + Copy + Ordered>(by_title: [List<T>]) -> List<Missing<T>> {
  Set.of(by_title.flatten())
    .keys()
    .sorted()
    .map(what => Missing {
      what,
      titles: by_title.count(found => found.has(what)),
      first_title: by_title.find_where(found => found.has(what)) else panic("it came from a title"),
    })
    .sorted_by(missing => -missing.titles)
}

// Finds each gain by adding the font and counting again.
pub fn report(fonts: [Font], titles: [Text]) -> Report {
  installed = fonts.filter(font => not font.is_optional)
  incomplete_titles = count_incomplete(installed, titles)
  var gains = List<Gain>()
  for id, font in fonts {
    if not font.is_optional { continue }
    left = count_incomplete(installed + [Font { ..font, is_optional: false }], titles)
    gains.push(Gain { font: id, titles: incomplete_titles - left })
  }

  Report {
    titles: titles.size,
    incomplete_titles,
    missing_chars: ranked(titles.map(title => missing_chars(fonts, title))),
    missing_combinations: ranked(titles.map(title => missing_combinations(fonts, title))),
    gains: gains.sorted_by(gain => -gain.titles),
  }
}
