// Says which titles a pin's language applies to. Any text is a language, and an empty one is none.

spec fn normalized(language: [u8]) -> [Int] {
  language.map(byte => if byte == '_' {
    0x2d
  } else if 'A' <= byte <= 'Z' {
    Int(byte) + 32
  } else {
    Int(byte)
  })
}

// The pin has no language, or the title's is the same, or continues it with a hyphen.
pub spec fn is_match(of_pin: [u8], of_title: [u8]) -> Bool {
  opaque

  of_pin.size == 0
    or normalized(of_pin) == normalized(of_title)
    or (normalized(of_pin) + [0x2d]).is_prefix_of(normalized(of_title))
}

// This reads at most one more byte of the title's language than the pin's has.
pub fn matches(of_pin: [u8], of_title: [u8]) -> Bool {
  claim never panics
  claim result == is_match(of_pin, of_title)

  if of_pin.is_empty() { return true }
  if of_title.size < of_pin.size { return false }
  for at, byte in of_pin {
    if fold(byte) != fold(of_title[at]) { return false }
  }

  of_title.size == of_pin.size or fold(of_title[of_pin.size]) == '-'
}

fn fold(byte: u8) -> u8 {
  if byte == '_' { '-' } else { byte.lower_ascii() }
}
