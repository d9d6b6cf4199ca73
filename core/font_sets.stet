// Sets of fonts, as one bit for each font. A font is its position in the order of preference, so
// the lowest bit of a set is its most preferred font.
//
// A set is a slice of words, and not a BitSet, so that many sets can lie end to end in one list.
// All the sets of one index have the same number of words, which is called their width.

pub type Width = Int where 1 <= it <= 1 << 50

// What a set means. Each function's claims are in these terms, so other proofs needn't see bits.
pub spec fn holds(fonts: [u64], font: Int) -> Bool {
  opaque

  claim if result { 0 <= font < 64 * fonts.size }

  0 <= font < 64 * fonts.size and has_bit(fonts[font / 64], font % 64)
}

// One of the sets that lie end to end in `words`, or no words if there's no such set.
pub spec fn nth(words: [u64], width: Int, n: Int) -> [u64] {
  claim result.size == width or result.size == 0

  if 0 <= n * width <= n * width + width <= words.size {
    words[n * width..n * width + width]
  } else {
    []
  }
}

pub fn width_for(font_count: Size) -> Width {
  claim font_count <= 64 * result

  max(font_count.ceil_div(64), 1)
}

pub fn empty(width: Width) -> List<u64> {
  claim result.size == width
  claim every font: Size { not holds(result, font) }

  List.filled(width, u64(0))
}

// Puts in every font that the set has room for.
pub fn add_all(edit fonts: [u64]) {
  claim every font: Size { holds(fonts, font) == (font < 64 * fonts.size) }

  fonts.fill(u64.max_value())
}

pub fn clear(edit fonts: [u64]) {
  claim every font: Size { not holds(fonts, font) }

  fonts.fill(0)
}

fn bit_of(font: Size) -> u64 { u64(1) << (font % 64) }

pub fn has(fonts: [u64], font: Size) -> Bool {
  require font < 64 * fonts.size
  claim result == holds(fonts, font)

  (fonts[font / 64] & bit_of(font)) != 0
}

pub fn add(edit fonts: [u64], font: Size) {
  require font < 64 * fonts.size
  claim every other: Size {
    holds(fonts, other) == (other == font or holds(old fonts, other))
  }

  fonts[font / 64] |= bit_of(font)
}

pub fn remove(edit fonts: [u64], font: Size) {
  require font < 64 * fonts.size
  claim every other: Size {
    holds(fonts, other) == (other != font and holds(old fonts, other))
  }

  fonts[font / 64] &= ~bit_of(font)
}

pub fn is_empty(fonts: [u64]) -> Bool {
  claim result == every font: Size { not holds(fonts, font) }

  fonts.all(word => word == 0)
}

pub fn overlap(fonts: [u64], other: [u64]) -> Bool {
  require fonts.size == other.size
  claim result == any font: Size { holds(fonts, font) and holds(other, font) }

  for at, word in other {
    invariant every font: Size {
      if font < 64 * at { not (holds(fonts, font) and holds(other, font)) }
    }

    if (fonts[at] & word) != 0 { return true }
  }

  false
}

// Returns whether each of `fonts` is also in `other`.
pub fn is_subset(fonts: [u64], other: [u64]) -> Bool {
  require fonts.size == other.size
  claim result == every font: Size {
    if holds(fonts, font) { holds(other, font) }
  }

  for at, word in other {
    if (fonts[at] & ~word) != 0 { return false }
  }

  true
}

// Keeps only the fonts that are also in `other`.
pub fn intersect(edit fonts: [u64], other: [u64]) {
  require fonts.size == other.size
  claim every font: Size {
    holds(fonts, font) == (holds(old fonts, font) and holds(other, font))
  }

  for at, word in other { fonts[at] &= word }
}

// Removes the fonts that are in `other`.
pub fn subtract(edit fonts: [u64], other: [u64]) {
  require fonts.size == other.size
  claim every font: Size {
    holds(fonts, font) == (holds(old fonts, font) and not holds(other, font))
  }

  for at, word in other { fonts[at] &= ~word }
}

// Returns the most preferred font in `word`, which is at position `at` in its set.
pub fn first_in_word(at: Size, word: u64) -> Size {
  require word != 0 and at < 1 << 50
  claim result / 64 == at and has_bit(word, result % 64)
  claim every bit in 0..result % 64 { not has_bit(word, bit) }

  at * 64 + word.trailing_zeros()
}

pub fn most_preferred(fonts: [u64]) -> Size? {
  claim if result is some(best) { holds(fonts, best) }
  claim every font: Size {
    if holds(fonts, font) { result is some(best) and best <= font }
  }

  at = try fonts.find_where(word => word != 0)
  first_in_word(at, fonts[at])
}

// Returns the first font that's in both sets, of those from `from` on.
pub fn next_shared(fonts: [u64], other: [u64], from: Size) -> Size? {
  require fonts.size == other.size
  claim if result is some(next) { from <= next and holds(fonts, next) and holds(other, next) }
  claim every font: Size {
    if from <= font and holds(fonts, font) and holds(other, font) {
      result is some(next) and next <= font
    }
  }

  for at in from / 64..fonts.size {
    skipped = if at == from / 64 { bit_of(from) - 1 } else { 0 }
    shared = fonts[at] & other[at] & ~skipped
    if shared != 0 { return first_in_word(at, shared) }
  }

  none
}

// Returns the set's fonts, most preferred first.
pub fn list(fonts: [u64]) -> List<Size> {
  claim every font: Size { result.has(font) == holds(fonts, font) }
  claim is_rising(result)

  var members = List<Size>()
  for at, word in fonts {
    var rest = word
    spec var passed = 0
    while rest != 0 {
      invariant 0 <= passed <= 64 and is_rising(members)
      invariant every bit in 0..64 { has_bit(rest, bit) == (has_bit(word, bit) and bit >= passed) }
      invariant every font: Size {
        members.has(font) == (holds(fonts, font) and font < 64 * at + passed)
      }

      decreases rest

      next = first_in_word(at, rest)
      members.push(next)
      spec passed = next % 64 + 1
      rest &= rest - 1
    }
  }

  members
}

// Each number is greater than all of those before it.
pub spec fn is_rising(numbers: [Int]) -> Bool {
  every later in 0..numbers.size {
    every earlier in 0..later { numbers[earlier] < numbers[later] }
  }
}

pub proof fn joined_sets(sets: [List<u64>], width: Int) {
  require width > 0 and every set in sets { set.size == width }
  claim sets.flat_map(set => set).size == sets.size * width
  claim every n, set in sets { nth(sets.flat_map(each => each), width, n) == set }

  if sets.last() is some(last) { joined_sets(sets[..sets.size - 1], width) }
}
