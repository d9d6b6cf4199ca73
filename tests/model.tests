// A slow, plain version of the package, which shares none of its code.
import fontcover { Font, FontId }
import unicode

pub fn has_char(font: Font, char: Char) -> Bool {
  unicode.is_default_ignorable(char)
    or font.ranges.any(range => range.first <= Int(char) <= range.last)
}

pub fn can_draw(font: Font, letter: Str) -> Bool {
  not font.is_optional and letter.char_list().all(char => has_char(font, char))
}

// Returns each letter with its attached marks.
pub fn letters(title: Str) -> List<Text> {
  var found = List<Text>()
  for grapheme in unicode.graphemes(title) {
    is_mark = unicode.category(grapheme.char_list()[0]).label.starts_with("M")
    if is_mark and not found.is_empty() {
      found[found.size - 1].add(grapheme)
    } else {
      found.push(grapheme)
    }
  }

  found
}

// One way to draw the start of a title.
data Way { changes: Int, fonts: List<FontId> }

fn Way.then(self, font: FontId) -> Way {
  is_change = @fonts.last() is some(last) and last != font
  Way { changes: @changes + Int(is_change), fonts: @fonts + [font] }
}

fn best_of(ways: [Way]) -> Way {
  ways.min_by(way => (way.changes, way.fonts)) else panic("there's always a way")
}

// Returns the font of each letter, by keeping the best way that ends in each font.
pub fn letter_fonts(fonts: [Font], title: Str) -> List<FontId?> {
  var ways: List<Way> = [Way { changes: 0, fonts: [] }], undrawable = List<Size>()
  for at, letter in letters(title) {
    var longer = List<Way>()
    for id, font in fonts {
      if can_draw(font, letter) { longer.push(best_of(ways.map(way => way.then(id)))) }
    }

    if longer.is_empty() { undrawable.push(at) } else { ways = longer }
  }

  var chosen = best_of(ways).fonts.map(font => some(font))
  for at in undrawable { chosen.insert(at, none) }
  chosen
}
