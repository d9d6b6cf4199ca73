// What allowing.stet and pinning.stet do to sets, and why that gives the fonts that rules.stet
// allows.

part of fontcover

// `held` has just the pins that hold for the title.
spec fn Pins.are_held(self, held: [u64], fonts: [Font], title: Str, language: Str) -> Bool {
  every number, entry in @entries {
    holds(held, number) == entry.pin.holds_for(fonts, entry.font, title, language)
  }
}

// The pin is in `held`, and its ranges have `code`.
spec fn Pins.applies(self, number: Int, held: [u64], code: Int) -> Bool {
  opaque

  claim if result { 0 <= number < @entries.size }

  0 <= number < @entries.size
    and holds(held, number)
    and ranges.has_code(@entries[number].pin.ranges, code)
}

// Of the pins below `end` that apply, the longest language has this length, and `set` has the fonts
// of those whose language is as long.
spec fn Pins.give(self, set: [u64], held: [u64], code: Int, longest: Int, end: Int) -> Bool {
  (every number in 0..end {
    if @applies(number, held, code) { @entries[number].language.size <= longest }
  })
    and (any number in 0..end {
      @applies(number, held, code) and @entries[number].language.size == longest
    })
    and every id: FontId {
      holds(set, id) == any number in 0..end {
        @applies(number, held, code)
          and @entries[number].language.size == longest
          and @entries[number].font == id
      }
    }
}

// `kept` has the fonts of `able` that are wanted, or all of them if none is.
spec fn is_preferred(kept: [u64], able: [u64], wanted: [u64]) -> Bool {
  has_wanted = any id: FontId { holds(able, id) and holds(wanted, id) }
  every id: FontId {
    holds(kept, id) == (holds(able, id) and (holds(wanted, id) or not has_wanted))
  }
}

// `kept` is what the policy leaves of `able`, which are the fonts that can draw `text`.
spec fn Policy.keeps(self, kept: [u64], able: [u64], text: [u8], held: [u64]) -> Bool {
  opaque

  if letter_kinds.is_invisible(text) or every id: FontId { not holds(able, id) } {
    return kept == able
  }

  if letter_kinds.is_emoji(text) { return is_preferred(kept, able, @emoji_fonts) }
  code = utf8_chars(text).first() else return false
  if any number: Size { @pins.applies(number, held, code) } {
    any longest: Size { @pins.give(kept, held, code, longest, @pins.entries.size) }
  } else {
    is_preferred(kept, able, @text_fonts)
  }
}

// With no pins and no emoji fonts, a letter is allowed every font that can draw it, in any
// language.
pub proof fn no_policy_allows_all(fonts: [Font], title: Str, language: Str, text: [u8]) {
  require have_no_policy(fonts)
  claim every id: FontId {
    is_allowed(fonts, id, title, language, text) == can_draw(fonts, id, text)
  }
}

// The table's pins that apply to a plain letter are the caller's pins that hold and cover it.
proof fn applying_pins_are_right(
  pins: Pins,
  fonts: [Font],
  title: Str,
  language: Str,
  text: [u8],
  held: [u64],
  code: Int,
) {
  require pins.are_of(fonts) and pins.are_held(held, fonts, title, language)
  require utf8_chars(text).first() == code
    and not letter_kinds.is_emoji(text)
    and not letter_kinds.is_invisible(text)
  claim every number, entry in pins.entries {
    if pins.applies(number, held, code) {
      is_pinned(fonts, entry.font, title, language, text, entry.language.size)
    }
  }

  claim every id: FontId {
    every length: Size {
      if is_pinned(fonts, id, title, language, text, length) {
        any number, entry in pins.entries {
          pins.applies(number, held, code) and entry.font == id and entry.language.size == length
        }
      }
    }
  }
}

proof fn given_fonts_are_pinned(
  pins: Pins,
  fonts: [Font],
  title: Str,
  language: Str,
  text: [u8],
  held: [u64],
  code: Int,
  set: [u64],
  longest: Size,
) {
  require pins.are_of(fonts) and pins.are_held(held, fonts, title, language)
  require utf8_chars(text).first() == code
    and not letter_kinds.is_emoji(text)
    and not letter_kinds.is_invisible(text)
  require pins.give(set, held, code, longest, pins.entries.size)
  claim every id: FontId {
    holds(set, id) == has_longest_pin(fonts, id, title, language, text)
  }

  claim any id: FontId { holds(set, id) }

  applying_pins_are_right(pins, fonts, title, language, text, held, code)
}

// This is why a pin can't make a letter undrawable.
proof fn pinned_fonts_can_draw(fonts: [Font], title: Str, language: Str, at: Int) {
  require 0 <= at < letter_count(title) and is_drawable(fonts, letter(title, at))
  claim every id: FontId {
    if has_longest_pin(fonts, id, title, language, letter(title, at)) {
      can_draw(fonts, id, letter(title, at))
    }
  }
}

proof fn preferred_fonts_are_allowed(
  fonts: [Font],
  title: Str,
  language: Str,
  text: [u8],
  able: [u64],
  wanted: [u64],
  kept: [u64],
) {
  require fonts.size <= Size.max_items()
    and are_options(able, fonts, text)
    and is_preferred(kept, able, wanted)
  require not letter_kinds.is_invisible(text) and not has_pin(fonts, title, language, text)
  require every id, font in fonts {
    holds(wanted, id) == (font.is_emoji == letter_kinds.is_emoji(text))
  }

  claim are_allowed(kept, fonts, title, language, text)
}

proof fn kept_fonts_are_allowed(
  policy: Policy,
  fonts: [Font],
  title: Str,
  language: Str,
  at: Int,
  held: [u64],
  able: [u64],
  kept: [u64],
) {
  spec text = letter(title, at)

  require 0 <= at < letter_count(title) and fonts.size <= Size.max_items()
  require policy.is_of(fonts, able.size) and policy.pins.are_held(held, fonts, title, language)
  require are_options(able, fonts, text) and policy.keeps(kept, able, text, held)

  claim are_allowed(kept, fonts, title, language, text)

  if letter_kinds.is_invisible(text) or not is_drawable(fonts, text) { return }
  if letter_kinds.is_emoji(text) {
    preferred_fonts_are_allowed(fonts, title, language, text, able, policy.emoji_fonts, kept)
    return
  }

  pins = policy.pins
  code = utf8_chars(text)[0]
  applying_pins_are_right(pins, fonts, title, language, text, held, code)
  if not has_pin(fonts, title, language, text) {
    preferred_fonts_are_allowed(fonts, title, language, text, able, policy.text_fonts, kept)
    return
  }

  pinned_fonts_can_draw(fonts, title, language, at)
  prove every longest: Size {
    if pins.give(kept, held, code, longest, pins.entries.size) {
      are_allowed(kept, fonts, title, language, text)
    }
  } by {
    given_fonts_are_pinned(pins, fonts, title, language, text, held, code, kept, longest)
  }
}
