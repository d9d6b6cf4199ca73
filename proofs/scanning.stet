// The lemmas behind the claims in scanning.stet.

part of fontcover

// The font has the whole of each undrawable letter among the title's first `count`.
spec fn fills_gaps(index: Index, id: Int, title: Str, count: Int) -> Bool {
  every at in 0..count {
    is_drawable(index.fonts, letter(title, at)) or index.coverage.has_all(id, letter(title, at))
  }
}

proof fn added_font_draws(fonts: [Font], id: Int, text: [u8]) {
  require 0 <= id < fonts.size
  claim is_drawable(with_added(fonts, id), text)
    == (is_drawable(fonts, text) or fonts[id].has_all(text))

  prove can_draw(with_added(fonts, id), id, text) == fonts[id].has_all(text)
  prove every other in 0..fonts.size {
    other == id or can_draw(with_added(fonts, id), other, text) == can_draw(fonts, other, text)
  }
}

proof fn filling_gaps_completes(index: Index, id: Int, title: Str) {
  require id >= 0 and not is_complete(index.fonts, title)
  claim fills_gaps(index, id, title, letter_count(title))
    == (id < index.fonts.size and completes(index.fonts, id, title))

  if id < index.fonts.size {
    prove every at in 0..letter_count(title) {
      is_drawable(with_added(index.fonts, id), letter(title, at))
        == (is_drawable(index.fonts, letter(title, at))
          or index.coverage.has_all(id, letter(title, at)))
    } by {
      added_font_draws(index.fonts, id, letter(title, at))
      index_agrees(index, letter(title, at))
    }
  } else {
    prove every at in 0..letter_count(title) {
      not index.coverage.has_all(id, letter(title, at))
    } by {
      no_other_font_has(index, id, title[cuts(title)[at]..cuts(title)[at + 1]])
    }
  }
}

proof fn no_other_font_has(index: Index, id: Int, text: Str) {
  require id >= index.fonts.size and text.size > 0
  claim not index.coverage.has_all(id, text)

  prove utf8_chars(text).size > 0 by { utf8_chars_size(text) }
  prove utf8_chars(text).has(utf8_chars(text)[0])
}

// This is why a scan can skip a title that one font can draw.
proof fn one_font_completes(index: Index, id: FontId, title: Str) {
  require holds(index.installed, id) and index.coverage.has_all(id, title)
  claim is_complete(index.fonts, title)

  index_agrees(index, title)
  if title.size > 0 { can_draw_by_letters(index.fonts, id, title) }
}
