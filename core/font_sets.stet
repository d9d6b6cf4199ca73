// Sets of fonts, as one bit for each font. A font is its position in the order of preference, so
// the lowest bit of a set is its most preferred font.
//
// A set is a slice of words, and not a BitSet, so that many sets can lie end to end in one list.
// All the sets of one index have the same number of words, which is called their width.

pub type Width = Int where 1 <= it <= 1 << 50

pub fn width_for(font_count: Size) -> Width { max(font_count.ceil_div(64), 1) }

pub fn empty(width: Width) -> List<u64> { List.filled(width, u64(0)) }

fn bit_of(font: Size) -> u64 { u64(1) << (font % 64) }

pub fn has(fonts: [u64], font: Size) -> Bool { (fonts[font / 64] & bit_of(font)) != 0 }

pub fn add(edit fonts: [u64], font: Size) { fonts[font / 64] |= bit_of(font) }

pub fn remove(edit fonts: [u64], font: Size) { fonts[font / 64] &= ~bit_of(font) }

pub fn is_empty(fonts: [u64]) -> Bool { fonts.all(word => word == 0) }

pub fn overlap(fonts: [u64], other: [u64]) -> Bool {
  require fonts.size == other.size

  for at, word in other {
    if (fonts[at] & word) != 0 { return true }
  }

  false
}

// Keeps only the fonts that are also in `other`.
pub fn intersect(edit fonts: [u64], other: [u64]) {
  require fonts.size == other.size

  for at, word in other { fonts[at] &= word }
}

// Returns the most preferred font in `word`, which is at position `at` in its set.
pub fn first_in_word(at: Size, word: u64) -> Size {
  require word != 0

  at * 64 + word.trailing_zeros()
}

pub fn most_preferred(fonts: [u64]) -> Size? {
  at = try fonts.find_where(word => word != 0)
  first_in_word(at, fonts[at])
}

// Calls `visit` with each font of the set, most preferred first.
pub fn each_font(fonts: [u64], visit: fn(Size)) {
  for at, word in fonts {
    var rest = word
    while rest != 0 {
      decreases rest

      visit(first_in_word(at, rest))
      rest &= rest - 1
    }
  }
}

pub fn list(fonts: [u64]) -> List<Size> {
  var members = List<Size>()
  each_font(fonts, font => members.push(font))
  members
}
