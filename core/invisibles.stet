// The characters that a renderer needs no glyph for: joiners, variation selectors, direction marks
// and the like. Many fonts list none of them, so the index credits them to every font.

import unicode
import ./properties
import ./ranges { Range }

pub spec fn has_code(code: Int) -> Bool {
  unicode.is_default_ignorable_spec(code) and not is_drawn_anyway(code)
}

pub fn has(char: Char) -> Bool {
  claim result == has_code(Int(char))

  unicode.is_default_ignorable(char) and not is_drawn_anyway(Int(char))
}

// Unicode calls these ignorable, but HarfBuzz draws a box if the font lacks one. They're the four
// Hangul fillers, the fourth Mongolian variation selector and the shorthand controls.
fn is_drawn_anyway(code: Int) -> Bool {
  code is 0x115f | 0x1160 | 0x3164 | 0xffa0 | 0x180f | 0x1_bca0..=0x1_bca3
}

pub const all: List<Range> = find_all() else panic("Unicode's default ignorables can't be read")

fn find_all() -> List<Range>? {
  ignorables = try properties.ranges_of("Default_Ignorable_Code_Point")
  var found = copy ignorables
  for range in ignorables {
    for code in range.first..=range.last {
      if is_drawn_anyway(code) { found = ranges.without(found, code) }
    }
  }

  found
}
