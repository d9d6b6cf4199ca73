// The words and lemmas about which fonts can draw a text, which both splits and scans rely on.

part of fontcover

// `set` has just the fonts that can draw `text`.
spec fn are_able(set: [u64], fonts: [Font], text: [u8]) -> Bool {
  every id: FontId { holds(set, id) == can_draw(fonts, id, text) }
}

// `sets` has such a set for each of the title's letters, end to end.
spec fn are_able_sets(sets: [u64], width: Int, fonts: [Font], title: Str) -> Bool {
  sets.size == letter_count(title) * width and every at in 0..letter_count(title) {
    are_able(bit_sets.nth(sets, width, at), fonts, letter(title, at))
  }
}

// A font has the text from one letter up to another just if it has each of those letters.
proof fn has_all_by_letters(font: Font, title: Str, from: Int, to: Int) {
  require 0 <= from <= to <= letter_count(title)
  claim font.has_all(title.bytes[cuts(title)[from]..cuts(title)[to]])
    == every at in from..to { font.has_all(letter(title, at)) }
  decreases to - from

  if from == to { return }
  has_all_by_letters(font, title, from, to - 1)
  has_all_of_parts(font, title, cuts(title)[from], cuts(title)[to - 1], cuts(title)[to])
}

proof fn has_all_of_parts(font: Font, title: Str, start: Int, middle: Int, end: Int) {
  require 0 <= start <= middle <= end <= title.size
    and title.is_boundary(start)
    and title.is_boundary(middle)
  claim font.has_all(title.bytes[start..end])
    == (font.has_all(title.bytes[start..middle]) and font.has_all(title.bytes[middle..end]))

  utf8_chars_join(title.bytes[start..middle], title.bytes[middle..end])
}

proof fn can_draw_by_letters(fonts: [Font], id: Int, title: Str) {
  require title.size > 0
  claim can_draw(fonts, id, title)
    == every at in 0..letter_count(title) { can_draw(fonts, id, letter(title, at)) }

  if 0 <= id < fonts.size { has_all_by_letters(fonts[id], title, 0, letter_count(title)) }
}
