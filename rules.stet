// The words that the package's claims use. They speak of the caller's fonts and titles, and never
// of the index's tables. None of this is compiled.

part of fontcover

// Every font is credited with the invisible characters.
pub spec fn Font.has(self, code: Int) -> Bool {
  (@lists(code) and @lists_parts_of(code)) or invisibles.has_code(code)
}

pub spec fn Font.lists(self, code: Int) -> Bool { ranges.has_code(@ranges, code) }

// A renderer draws the Thai and Lao vowels "am" as two other characters each.
pub spec fn Font.lists_parts_of(self, code: Int) -> Bool {
  match code {
    0xe33 => @lists(0xe4d) and @lists(0xe32)
    0xeb3 => @lists(0xecd) and @lists(0xeb2)
    else => true
  }
}

pub spec fn Font.has_all(self, text: [u8]) -> Bool {
  every code in utf8_chars(text) { @has(code) }
}

// `id` is one of `fonts`, isn't optional, and has every character of `text`.
pub spec fn can_draw(fonts: [Font], id: Int, text: [u8]) -> Bool {
  0 <= id < fonts.size and not fonts[id].is_optional and fonts[id].has_all(text)
}

pub spec fn is_drawable(fonts: [Font], text: [u8]) -> Bool {
  any id in 0..fonts.size { can_draw(fonts, id, text) }
}

// The byte offset at which each letter begins, and then the title's size. Here a letter always
// includes its marks.
pub spec fn cuts(title: Str) -> [Int] { letters.cuts(title) }

pub spec fn letter_count(title: Str) -> Int { cuts(title).size - 1 }

pub spec fn letter(title: Str, at: Int) -> [u8] {
  if 0 <= at < letter_count(title) { title.bytes[cuts(title)[at]..cuts(title)[at + 1]] } else { [] }
}

pub spec fn Pin.covers(self, text: [u8]) -> Bool {
  opaque

  utf8_chars(text).first() is some(code)
    and ranges.has_code(@ranges, code)
    and not letter_kinds.is_emoji(text)
    and not letter_kinds.is_invisible(text)
}

// A pin of the font `id` holds for the title.
pub spec fn Pin.holds_for(self, fonts: [Font], id: Int, title: Str, language: Str) -> Bool {
  opaque

  0 <= id < fonts.size
    and not fonts[id].is_optional
    and languages.is_match(@language, language)
    and every at in 0..letter_count(title) { not @is_stopped_by(fonts, id, letter(title, at)) }
}

pub spec fn Pin.is_stopped_by(self, fonts: [Font], id: Int, text: [u8]) -> Bool {
  opaque

  @covers(text) and is_drawable(fonts, text) and not can_draw(fonts, id, text)
}

// The font has a pin that holds for the title, covers its letter `text`, and has a language of this
// length.
pub spec fn is_pinned(
  fonts: [Font],
  id: Int,
  title: Str,
  language: Str,
  text: [u8],
  length: Int,
) -> Bool {
  opaque

  0 <= id < fonts.size and any pin in fonts[id].pins {
    pin.holds_for(fonts, id, title, language) and pin.covers(text) and pin.language.size == length
  }
}

pub spec fn Font.avoids_letter(self, text: [u8]) -> Bool {
  opaque

  utf8_chars(text).first() is some(code)
    and ranges.has_code(@avoids, code)
    and not letter_kinds.is_invisible(text)
}

// The font can draw the letter `text`, and doesn't avoid it.
pub spec fn is_willing(fonts: [Font], id: Int, text: [u8]) -> Bool {
  can_draw(fonts, id, text) and not fonts[id].avoids_letter(text)
}

// The font is left to the letter `text`, once those that avoid it are ruled out. If that would
// leave none, all that can draw it are left.
pub spec fn is_left(fonts: [Font], id: Int, text: [u8]) -> Bool {
  opaque

  claim if result { can_draw(fonts, id, text) }

  is_willing(fonts, id, text)
    or (can_draw(fonts, id, text)
      and every other in 0..fonts.size { not is_willing(fonts, other, text) })
}

// It's an emoji font and `text` is an emoji, or neither is, and it's left to `text`.
pub spec fn suits(fonts: [Font], id: Int, text: [u8]) -> Bool {
  is_left(fonts, id, text) and fonts[id].is_emoji == letter_kinds.is_emoji(text)
}

pub spec fn has_pin(fonts: [Font], title: Str, language: Str, text: [u8]) -> Bool {
  opaque

  any id: FontId {
    any length: Size { is_pinned(fonts, id, title, language, text, length) }
  }
}

pub spec fn has_longest_pin(fonts: [Font], id: Int, title: Str, language: Str, text: [u8]) -> Bool {
  opaque

  any longest: Size {
    is_pinned(fonts, id, title, language, text, longest) and every other: FontId {
      every length: Size {
        if is_pinned(fonts, other, title, language, text, length) { length <= longest }
      }
    }
  }
}

// The title's letter `text` is allowed the font.
pub spec fn is_allowed(fonts: [Font], id: Int, title: Str, language: Str, text: [u8]) -> Bool {
  opaque

  claim if result { can_draw(fonts, id, text) }

  if not can_draw(fonts, id, text) { return false }
  if letter_kinds.is_invisible(text) { return true }
  if has_pin(fonts, title, language, text) {
    return has_longest_pin(fonts, id, title, language, text)
  }

  if not is_left(fonts, id, text) { return false }
  suits(fonts, id, text) or every other in 0..fonts.size { not suits(fonts, other, text) }
}

// None of the app's fonts is an emoji font, or has a pin or a range to avoid.
pub spec fn have_no_policy(fonts: [Font]) -> Bool {
  every font in fonts {
    font.is_optional or (not font.is_emoji and font.pins.size == 0 and font.avoids.size == 0)
  }
}

pub spec fn avoid_nothing(fonts: [Font]) -> Bool {
  every font in fonts { font.is_optional or font.avoids.size == 0 }
}

// `plan` gives each letter a font that it's allowed, or none if no font can draw it.
pub spec fn is_plan(fonts: [Font], title: Str, plan: [FontId?], language: Str) -> Bool {
  plan.size == letter_count(title) and every at, choice in plan {
    if choice is some(id) {
      is_allowed(fonts, id, title, language, letter(title, at))
    } else {
      not is_drawable(fonts, letter(title, at))
    }
  }
}

// No other plan has fewer font changes, or has as few and wins the tie.
pub spec fn is_best_plan(fonts: [Font], title: Str, plan: [FontId?], language: Str) -> Bool {
  is_plan(fonts, title, plan, language) and every other: List<FontId?> {
    if is_plan(fonts, title, other, language) { plans.is_as_good(plan, other) }
  }
}

pub spec fn Run.end(self) -> Int { @start + @text.size }

// The runs cover the title up to `end`, in order and with no gaps. Each has the text that's at its
// `start`, begins with a whole letter, isn't empty, and has a different font from the one before.
pub spec fn are_runs_of(runs: [Run], title: Str, end: Int) -> Bool {
  (runs.last()?.end() else 0) == end and every at, run in runs {
    run.start < run.end() <= title.size
      and run.text.bytes == title.bytes[run.start..run.end()]
      and cuts(title).has(run.start)
      and if at == 0 {
        run.start == 0
      } else {
        run.start == runs[at - 1].end() and run.font != runs[at - 1].font
      }
  }
}

// The font of the run that has the byte at `offset`.
pub spec fn font_at(runs: [Run], offset: Int) -> FontId? {
  last = runs.last() else return none
  if offset >= last.start { last.font } else { font_at(runs[..runs.size - 1], offset) }
}

// The font that the runs give each letter.
pub spec fn plan_of(runs: [Run], title: Str) -> [FontId?] {
  opaque

  claim result.size == letter_count(title)
  claim every at, font in result { font == font_at(runs, cuts(title)[at]) }

  cuts(title)[..letter_count(title)].map(cut => font_at(runs, cut))
}

pub spec fn is_best_split(runs: [Run], fonts: [Font], title: Str, language: Str) -> Bool {
  are_runs_of(runs, title, title.size)
    and is_best_plan(fonts, title, plan_of(runs, title), language)
}

// The runs' texts, end to end.
pub spec fn joined(runs: [Run]) -> [u8] {
  last = runs.last() else return []
  joined(runs[..runs.size - 1]) + last.text.bytes
}

// Each of the title's letters can be drawn.
pub spec fn is_complete(fonts: [Font], title: Str) -> Bool {
  opaque

  every at in 0..letter_count(title) { is_drawable(fonts, letter(title, at)) }
}

// The same fonts, once the app has added the one with this id.
pub spec fn with_added(fonts: [Font], id: Int) -> [Font] {
  font = fonts.get(id) else return fonts
  fonts.with_item_at(id, Font { ..font, is_optional: false })
}

pub spec fn completes(fonts: [Font], id: Int, title: Str) -> Bool {
  not is_complete(fonts, title) and is_complete(with_added(fonts, id), title)
}

pub spec fn count_incomplete(fonts: [Font], titles: [Text]) -> Int {
  titles.count(title => not is_complete(fonts, title))
}

pub spec fn count_completed(fonts: [Font], id: Int, titles: [Text]) -> Int {
  titles.count(title => completes(fonts, id, title))
}

// The greatest gain is first, ties are in order of preference, and no font is listed twice.
pub spec fn are_ranked(gains: [Gain]) -> Bool {
  every later in 0..gains.size {
    every earlier in 0..later { gains[earlier].beats(gains[later]) }
  }
}

pub spec fn Gain.beats(self, other: Gain) -> Bool {
  @titles > other.titles or (@titles == other.titles and @font < other.font)
}

// The titles are counted rightly, and just the optional fonts are listed, each with its true gain.
pub spec fn Report.has_right_counts(self, fonts: [Font], titles: [Text]) -> Bool {
  @titles == titles.size
    and @incomplete_titles == count_incomplete(fonts, titles)
    and are_ranked(@gains)
    and (every id, font in fonts { font.is_optional == @gains.any(gain => gain.font == id) })
    and every gain in @gains {
      gain.font < fonts.size and gain.titles == count_completed(fonts, gain.font, titles)
    }
}

// None of the app's fonts has this character.
pub spec fn is_missing(fonts: [Font], code: Int) -> Bool {
  every font in fonts { font.is_optional or not font.has(code) }
}

pub spec fn has_missing_char(fonts: [Font], text: [u8], char: Char) -> Bool {
  utf8_chars(text).has(Int(char)) and is_missing(fonts, Int(char))
}

// The app's fonts have each character of `text`, but no one of them has them all.
pub spec fn is_missing_combination(fonts: [Font], text: [u8]) -> Bool {
  not is_drawable(fonts, text) and every code in utf8_chars(text) { not is_missing(fonts, code) }
}

pub spec fn has_letter(title: Str, text: [u8]) -> Bool {
  any at in 0..letter_count(title) { letter(title, at) == text }
}

// The positions of the titles in which `char` is a missing character.
pub spec fn titles_with_char(fonts: [Font], titles: [Text], char: Char) -> [Int] {
  claim result.size == 0 or result[result.size - 1] < titles.size

  last = titles.last() else return []
  earlier = titles_with_char(fonts, titles[..titles.size - 1], char)
  if has_missing_char(fonts, last, char) { earlier + [titles.size - 1] } else { earlier }
}

// The positions of the titles that have `text` as a letter, if it's a missing combination.
pub spec fn titles_with_combination(fonts: [Font], titles: [Text], text: [u8]) -> [Int] {
  claim result.size == 0 or result[result.size - 1] < titles.size

  last = titles.last() else return []
  earlier = titles_with_combination(fonts, titles[..titles.size - 1], text)
  if has_letter(last, text) and is_missing_combination(fonts, text) {
    earlier + [titles.size - 1]
  } else {
    earlier
  }
}

// Just what's missing is listed, with how many titles have it and the first of them.
pub spec fn Report.lists_what_is_missing(self, fonts: [Font], titles: [Text]) -> Bool {
  tally.are_worst_first(@missing_chars)
    and tally.are_worst_first(@missing_combinations)
    and (every char: Char {
      tally.lists(@missing_chars, char, titles_with_char(fonts, titles, char))
    })
    and every text: Text {
      tally.lists(@missing_combinations, text, titles_with_combination(fonts, titles, text))
    }
}
