// Tells emoji and wholly invisible letters from the rest. Here a letter includes its marks.

import ./emoji
import ./invisibles

// A visible letter comes with its first character, which is what pins and avoided ranges go by.
pub type Kind = invisible | emoji(Char) | plain(Char)

const text_selector = '\u{fe0e}'
const emoji_selector = '\u{fe0f}'
const keycap = '\u{20e3}'

pub spec fn is_invisible(letter: [u8]) -> Bool {
  opaque

  every code in utf8_chars(letter) { invisibles.has_code(code) }
}

pub spec fn is_emoji(letter: [u8]) -> Bool {
  opaque

  codes = utf8_chars(letter)
  codes.size > 0
    and emoji.possible.has_code(codes[0])
    and not codes.has(0xfe0e)
    and has_emoji_sign(codes)
}

spec fn has_emoji_sign(codes: [Int]) -> Bool {
  any code in codes {
    code == 0xfe0f or code == 0x20e3 or emoji.by_default.has_code(code)
  }
}

pub proof fn emoji_are_visible(letter: [u8]) {
  require is_emoji(letter)
  claim not is_invisible(letter)
}

pub fn kind_of(letter: Str) -> Kind {
  claim never panics
  claim (result is :invisible) == is_invisible(letter)
  claim (result is :emoji(_)) == (is_emoji(letter) and not is_invisible(letter))
  claim if result is :emoji(first) | :plain(first) { utf8_chars(letter).first() == Int(first) }

  first = letter.chars.first() else return :invisible
  var is_visible = false, asks_for_text = false, asks_for_emoji = false
  can_be_emoji = emoji.possible.has(first)
  spec var codes: [Int] = []
  for char in letter.chars {
    invariant codes + utf8_chars(_rest) == utf8_chars(letter)
    invariant is_visible == any code in codes { not invisibles.has_code(code) }
    invariant asks_for_text == (can_be_emoji and codes.has(0xfe0e))
    invariant asks_for_emoji == (can_be_emoji and has_emoji_sign(codes))

    spec codes = codes + [Int(char)]
    if not invisibles.has(char) { is_visible = true }
    if not can_be_emoji { continue }
    if char == text_selector { asks_for_text = true }
    if char == emoji_selector or char == keycap or emoji.by_default.has(char) {
      asks_for_emoji = true
    }
  }

  if not is_visible { return :invisible }
  if asks_for_emoji and not asks_for_text { :emoji(first) } else { :plain(first) }
}
