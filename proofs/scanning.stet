// The lemmas behind the claims in scanning.stet.

part of fontcover

// The font has the whole of each undrawable letter among the title's first `count`.
spec fn fills_gaps(fonts: [Font], id: Int, title: Str, count: Int) -> Bool {
  every at in 0..count {
    is_drawable(fonts, letter(title, at))
      or (0 <= id < fonts.size and fonts[id].has_all(letter(title, at)))
  }
}

proof fn added_font_draws(fonts: [Font], id: Int, text: [u8]) {
  require 0 <= id < fonts.size
  claim is_drawable(with_added(fonts, id), text)
    == (is_drawable(fonts, text) or fonts[id].has_all(text))
}

proof fn filling_gaps_completes(fonts: [Font], id: Int, title: Str) {
  require id >= 0 and not is_complete(fonts, title)
  claim fills_gaps(fonts, id, title, letter_count(title))
    == (id < fonts.size and completes(fonts, id, title))

  if id < fonts.size {
    prove every at in 0..letter_count(title) {
      is_drawable(with_added(fonts, id), letter(title, at))
        == (is_drawable(fonts, letter(title, at)) or fonts[id].has_all(letter(title, at)))
    } by {
      added_font_draws(fonts, id, letter(title, at))
    }
  }
}

// This is why a scan can skip a title that one font can draw.
proof fn one_font_completes(fonts: [Font], id: FontId, title: Str) {
  require can_draw(fonts, id, title)
  claim is_complete(fonts, title)

  if title.size > 0 { can_draw_by_letters(fonts, id, title) }
}

// These are `earlier`'s tallies, once the first `count` letters of the title have been noted.
spec fn Gaps.follow(
  self,
  earlier: Gaps,
  fonts: [Font],
  title: Str,
  count: Int,
  position: Int,
) -> Bool {
  0 <= count <= letter_count(title)
    and (every char: Char {
      @chars.positions(char) == tally.with_title(
        earlier.chars.positions(char),
        position,
        has_missing_char(fonts, title.bytes[..cuts(title)[count]], char),
      )
    })
    and every text: Text {
      @combinations.positions(text) == tally.with_title(
        earlier.combinations.positions(text),
        position,
        is_missing_combination(fonts, text)
          and any at in 0..count { letter(title, at) == text.bytes },
      )
    }
}

// These are `earlier`'s tallies, once `letter` has been noted.
spec fn Gaps.add_to(self, earlier: Gaps, fonts: [Font], letter: [u8], position: Int) -> Bool {
  (every char: Char {
    @chars.positions(char) == tally.with_title(
      earlier.chars.positions(char),
      position,
      has_missing_char(fonts, letter, char),
    )
  })
    and every text: Text {
      @combinations.positions(text) == tally.with_title(
        earlier.combinations.positions(text),
        position,
        text.bytes == letter and is_missing_combination(fonts, letter),
      )
    }
}

proof fn next_letter_is_noted(
  first: Gaps,
  before: Gaps,
  after: Gaps,
  fonts: [Font],
  title: Str,
  count: Int,
  position: Int,
) {
  require before.follow(first, fonts, title, count, position) and count < letter_count(title)
  require after.add_to(before, fonts, letter(title, count), position)
  claim after.follow(first, fonts, title, count + 1, position)

  prove title.bytes[..cuts(title)[count + 1]]
    == title.bytes[..cuts(title)[count]] + letter(title, count)

  // So a missing character is in the earlier letters, or in this one.
  prove every char: Char {
    has_missing_char(fonts, title.bytes[..cuts(title)[count + 1]], char)
      == (has_missing_char(fonts, title.bytes[..cuts(title)[count]], char)
        or has_missing_char(fonts, letter(title, count), char))
  }
}

proof fn drawable_text_adds_nothing(gaps: Gaps, fonts: [Font], text: [u8], position: Int) {
  require is_drawable(fonts, text)
  claim gaps.add_to(gaps, fonts, text, position)
}

proof fn title_is_noted(before: Gaps, after: Gaps, fonts: [Font], titles: [Text], title: Str) {
  require before.are_of(fonts, titles)
    and after.follow(before, fonts, title, letter_count(title), titles.size)
  claim after.are_of(fonts, titles + [title])
}
