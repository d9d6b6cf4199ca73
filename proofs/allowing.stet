// What allowing.stet and pinning.stet do to sets, and why that gives the fonts that rules.stet
// allows.

part of fontcover

// `set` has just the fonts that the title's letter `text` is allowed, and has some if it's
// drawable.
spec fn are_allowed(set: [u64], fonts: [Font], title: Str, language: Str, text: [u8]) -> Bool {
  opaque

  (every id: FontId {
    holds(set, id) == is_allowed(fonts, id, title, language, text)
  }) and is_drawable(fonts, text) == any id: FontId { holds(set, id) }
}

// `sets` has such a set for each of the title's letters, end to end.
spec fn are_allowed_sets(
  sets: [u64],
  width: Int,
  fonts: [Font],
  title: Str,
  language: Str,
) -> Bool {
  sets.size == letter_count(title) * width and every at in 0..letter_count(title) {
    are_allowed(bit_sets.nth(sets, width, at), fonts, title, language, letter(title, at))
  }
}

// `held` has just the pins that hold for the title.
spec fn Pins.are_held(self, held: [u64], fonts: [Font], title: Str, language: Str) -> Bool {
  every number, entry in @entries {
    holds(held, number) == entry.pin.holds_for(fonts, entry.font, title, language)
  }
}

// The pin is in `held`, and its ranges have `code`.
spec fn Pins.applies(self, number: Int, held: [u64], code: Int) -> Bool {
  opaque

  claim if result { 0 <= number < @entries.size }

  0 <= number < @entries.size
    and holds(held, number)
    and ranges.has_code(@entries[number].pin.ranges, code)
}

// Of the pins below `end` that apply, the longest language has this length, and `set` has the fonts
// of those whose language is as long.
spec fn Pins.give(self, set: [u64], held: [u64], code: Int, longest: Int, end: Int) -> Bool {
  (every number in 0..end {
    if @applies(number, held, code) { @entries[number].language.size <= longest }
  })
    and (any number in 0..end {
      @applies(number, held, code) and @entries[number].language.size == longest
    })
    and every id: FontId {
      holds(set, id) == any number in 0..end {
        @applies(number, held, code)
          and @entries[number].language.size == longest
          and @entries[number].font == id
      }
    }
}

// The table says that the font avoids `code`.
spec fn Policy.is_avoided(self, id: Int, code: Int) -> Bool {
  @avoiding is some(avoiding)
    and 0 <= id < avoiding.members.size
    and ranges.has_code(avoiding.members[id], code)
}

// The font is one of `able`, and either it doesn't avoid `code` or they all do.
spec fn Policy.leaves(self, id: Int, able: [u64], code: Int) -> Bool {
  opaque

  holds(able, id)
    and (not @is_avoided(id, code) or every other: FontId {
      if holds(able, other) { @is_avoided(other, code) }
    })
}

// Of the fonts that avoiding `code` leaves of `able`, `kept` has those that are wanted, or all of
// them if none is.
spec fn Policy.prefers(self, kept: [u64], able: [u64], code: Int, wanted: [u64]) -> Bool {
  has_wanted = any id: FontId { @leaves(id, able, code) and holds(wanted, id) }
  every id: FontId {
    holds(kept, id) == (@leaves(id, able, code) and (holds(wanted, id) or not has_wanted))
  }
}

// `kept` is what the policy leaves of `able`, which are the fonts that can draw `text`.
spec fn Policy.keeps(self, kept: [u64], able: [u64], text: [u8], held: [u64]) -> Bool {
  opaque

  if letter_kinds.is_invisible(text) or every id: FontId { not holds(able, id) } {
    return kept == able
  }

  code = utf8_chars(text).first() else return false
  if letter_kinds.is_emoji(text) { return @prefers(kept, able, code, @emoji_fonts) }
  if any number: Size { @pins.applies(number, held, code) } {
    any longest: Size { @pins.give(kept, held, code, longest, @pins.entries.size) }
  } else {
    @prefers(kept, able, code, @text_fonts)
  }
}

// With no ranges to avoid, a letter is left every font that can draw it, for the other rules to
// choose from.
pub proof fn no_avoids_leaves_all(fonts: [Font], text: [u8]) {
  require avoid_nothing(fonts)
  claim every id: FontId { is_left(fonts, id, text) == can_draw(fonts, id, text) }
}

// With no pins, avoided ranges or emoji fonts, a letter is allowed every font that can draw it, in
// any language.
pub proof fn no_policy_allows_all(fonts: [Font], title: Str, language: Str, text: [u8]) {
  require have_no_policy(fonts)
  claim every id: FontId {
    is_allowed(fonts, id, title, language, text) == can_draw(fonts, id, text)
  }
}

proof fn able_sets_are_allowed(sets: [u64], width: Int, fonts: [Font], title: Str, language: Str) {
  require have_no_policy(fonts) and fonts.size <= Size.max_items()
  require are_able_sets(sets, width, fonts, title)
  claim are_allowed_sets(sets, width, fonts, title, language)

  prove every at in 0..letter_count(title) {
    are_allowed(bit_sets.nth(sets, width, at), fonts, title, language, letter(title, at))
  } by {
    no_policy_allows_all(fonts, title, language, letter(title, at))
  }
}

// The table's pins that apply to a plain letter are the caller's pins that hold and cover it.
proof fn applying_pins_are_right(
  pins: Pins,
  fonts: [Font],
  title: Str,
  language: Str,
  text: [u8],
  held: [u64],
  code: Int,
) {
  require pins.are_of(fonts) and pins.are_held(held, fonts, title, language)
  require utf8_chars(text).first() == code
    and not letter_kinds.is_emoji(text)
    and not letter_kinds.is_invisible(text)
  claim every number, entry in pins.entries {
    if pins.applies(number, held, code) {
      is_pinned(fonts, entry.font, title, language, text, entry.language.size)
    }
  }

  claim every id: FontId {
    every length: Size {
      if is_pinned(fonts, id, title, language, text, length) {
        any number, entry in pins.entries {
          pins.applies(number, held, code) and entry.font == id and entry.language.size == length
        }
      }
    }
  }
}

proof fn given_fonts_are_pinned(
  pins: Pins,
  fonts: [Font],
  title: Str,
  language: Str,
  text: [u8],
  held: [u64],
  code: Int,
  set: [u64],
  longest: Size,
) {
  require pins.are_of(fonts) and pins.are_held(held, fonts, title, language)
  require utf8_chars(text).first() == code
    and not letter_kinds.is_emoji(text)
    and not letter_kinds.is_invisible(text)
  require pins.give(set, held, code, longest, pins.entries.size)
  claim every id: FontId {
    holds(set, id) == has_longest_pin(fonts, id, title, language, text)
  }

  claim any id: FontId { holds(set, id) }

  applying_pins_are_right(pins, fonts, title, language, text, held, code)
}

// This is why a pin can't make a letter undrawable.
proof fn pinned_fonts_can_draw(fonts: [Font], title: Str, language: Str, at: Int) {
  require 0 <= at < letter_count(title) and is_drawable(fonts, letter(title, at))
  claim every id: FontId {
    if has_longest_pin(fonts, id, title, language, letter(title, at)) {
      can_draw(fonts, id, letter(title, at))
    }
  }
}

// The fonts that the table leaves to a visible letter are those that the caller's ranges leave it.
proof fn left_fonts_are_right(policy: Policy, fonts: [Font], text: [u8], code: Int, able: [u64]) {
  require fonts.size <= Size.max_items()
    and policy.is_of(fonts, able.size)
    and are_able(able, fonts, text)
  require utf8_chars(text).first() == code and not letter_kinds.is_invisible(text)
  claim every id: FontId { policy.leaves(id, able, code) == is_left(fonts, id, text) }
  claim is_drawable(fonts, text) == any id: FontId { is_left(fonts, id, text) }

  prove every id: FontId {
    if holds(able, id) { policy.is_avoided(id, code) == fonts[id].avoids_letter(text) }
  }
}

proof fn preferred_fonts_are_allowed(
  policy: Policy,
  fonts: [Font],
  title: Str,
  language: Str,
  text: [u8],
  code: Int,
  able: [u64],
  wanted: [u64],
  kept: [u64],
) {
  require fonts.size <= Size.max_items()
    and are_able(able, fonts, text)
    and policy.is_of(fonts, able.size)
  require utf8_chars(text).first() == code and policy.prefers(kept, able, code, wanted)
  require not letter_kinds.is_invisible(text) and not has_pin(fonts, title, language, text)
  require every id, font in fonts {
    holds(wanted, id) == (font.is_emoji == letter_kinds.is_emoji(text))
  }

  claim are_allowed(kept, fonts, title, language, text)

  left_fonts_are_right(policy, fonts, text, code, able)
}

proof fn kept_fonts_are_allowed(
  policy: Policy,
  fonts: [Font],
  title: Str,
  language: Str,
  at: Int,
  held: [u64],
  able: [u64],
  kept: [u64],
) {
  spec text = letter(title, at)

  require 0 <= at < letter_count(title) and fonts.size <= Size.max_items()
  require policy.is_of(fonts, able.size) and policy.pins.are_held(held, fonts, title, language)
  require are_able(able, fonts, text) and policy.keeps(kept, able, text, held)

  claim are_allowed(kept, fonts, title, language, text)

  if letter_kinds.is_invisible(text) or not is_drawable(fonts, text) { return }
  code = utf8_chars(text)[0]
  if letter_kinds.is_emoji(text) {
    preferred_fonts_are_allowed(
      policy, fonts, title, language, text, code, able, policy.emoji_fonts, kept,
    )
    return
  }

  pins = policy.pins
  applying_pins_are_right(pins, fonts, title, language, text, held, code)
  if not has_pin(fonts, title, language, text) {
    preferred_fonts_are_allowed(
      policy, fonts, title, language, text, code, able, policy.text_fonts, kept,
    )
    return
  }

  pinned_fonts_can_draw(fonts, title, language, at)
  prove every longest: Size {
    if pins.give(kept, held, code, longest, pins.entries.size) {
      are_allowed(kept, fonts, title, language, text)
    }
  } by {
    given_fonts_are_pinned(pins, fonts, title, language, text, held, code, kept, longest)
  }
}
