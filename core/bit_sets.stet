// Sets of small numbers, as one bit for each. A member is a font's id, or a pin's number. Fonts are
// numbered in order of preference, so the lowest member of a set of fonts is its most preferred.
//
// A set is a slice of words, and not a BitSet, so that many sets can lie end to end in one list.
// Sets that are used together have the same number of words, which is called their width.

pub type Width = Int where 1 <= it <= 1 << 50

// What a set means. Each function's claims are in these terms, so other proofs needn't see bits.
pub spec fn holds(set: [u64], member: Int) -> Bool {
  opaque

  claim if result { 0 <= member < 64 * set.size }

  0 <= member < 64 * set.size and has_bit(set[member / 64], member % 64)
}

// One of the sets that lie end to end in `words`, or no words if there's no such set.
pub spec fn nth(words: [u64], width: Int, n: Int) -> [u64] {
  claim result.size == width or result.size == 0

  if 0 <= n * width <= n * width + width <= words.size {
    words[n * width..n * width + width]
  } else {
    []
  }
}

pub fn width_for(member_count: Size) -> Width {
  claim member_count <= 64 * result

  max(member_count.ceil_div(64), 1)
}

pub fn empty(width: Width) -> List<u64> {
  claim result.size == width
  claim every member: Size { not holds(result, member) }

  List.filled(width, u64(0))
}

// Returns an empty list that has room for this many sets, end to end.
pub inline fn room_for(count: Size, width: Width) -> List<u64> {
  claim never panics
  claim result.size == 0

  var words = List<u64>()
  if count.checked_mul(width) is some(size) { words.reserve(size) }
  words
}

// Puts in every member that the set has room for.
pub fn add_all(edit set: [u64]) {
  claim every member: Size { holds(set, member) == (member < 64 * set.size) }

  set.fill(u64.max_value())
}

pub fn clear(edit set: [u64]) {
  claim every member: Size { not holds(set, member) }

  set.fill(0)
}

fn bit_of(member: Size) -> u64 { u64(1) << (member % 64) }

pub fn has(set: [u64], member: Size) -> Bool {
  require member < 64 * set.size
  claim result == holds(set, member)

  (set[member / 64] & bit_of(member)) != 0
}

pub fn add(edit set: [u64], member: Size) {
  require member < 64 * set.size
  claim every other: Size {
    holds(set, other) == (other == member or holds(old set, other))
  }

  set[member / 64] |= bit_of(member)
}

pub fn remove(edit set: [u64], member: Size) {
  require member < 64 * set.size
  claim every other: Size {
    holds(set, other) == (other != member and holds(old set, other))
  }

  set[member / 64] &= ~bit_of(member)
}

pub fn is_empty(set: [u64]) -> Bool {
  claim result == every member: Size { not holds(set, member) }

  set.all(word => word == 0)
}

pub fn overlap(set: [u64], other: [u64]) -> Bool {
  require set.size == other.size
  claim result == any member: Size { holds(set, member) and holds(other, member) }

  for at, word in other {
    invariant every member: Size {
      if member < 64 * at { not (holds(set, member) and holds(other, member)) }
    }

    if (set[at] & word) != 0 { return true }
  }

  false
}

// Returns whether each member of `set` is also in `other`.
pub fn is_subset(set: [u64], other: [u64]) -> Bool {
  require set.size == other.size
  claim result == every member: Size {
    if holds(set, member) { holds(other, member) }
  }

  for at, word in other {
    if (set[at] & ~word) != 0 { return false }
  }

  true
}

// Keeps only the members that are also in `other`.
pub fn intersect(edit set: [u64], other: [u64]) {
  require set.size == other.size
  claim every member: Size {
    holds(set, member) == (holds(old set, member) and holds(other, member))
  }

  for at, word in other { set[at] &= word }
}

// Removes the members that are in `other`.
pub fn subtract(edit set: [u64], other: [u64]) {
  require set.size == other.size
  claim every member: Size {
    holds(set, member) == (holds(old set, member) and not holds(other, member))
  }

  for at, word in other { set[at] &= ~word }
}

// Returns the lowest member in `word`, which is at position `at` in its set.
pub fn first_in_word(at: Size, word: u64) -> Size {
  require word != 0 and at < 1 << 50
  claim result / 64 == at and has_bit(word, result % 64)
  claim every bit in 0..result % 64 { not has_bit(word, bit) }

  at * 64 + word.trailing_zeros()
}

pub fn lowest(set: [u64]) -> Size? {
  claim if result is some(first) { holds(set, first) }
  claim every member: Size {
    if holds(set, member) { result is some(first) and first <= member }
  }

  at = try set.find_where(word => word != 0)
  first_in_word(at, set[at])
}

// Returns the first member that's in both sets, of those from `from` on.
pub fn next_shared(set: [u64], other: [u64], from: Size) -> Size? {
  require set.size == other.size
  claim if result is some(next) { from <= next and holds(set, next) and holds(other, next) }
  claim every member: Size {
    if from <= member and holds(set, member) and holds(other, member) {
      result is some(next) and next <= member
    }
  }

  for at in from / 64..set.size {
    skipped = if at == from / 64 { bit_of(from) - 1 } else { 0 }
    shared = set[at] & other[at] & ~skipped
    if shared != 0 { return first_in_word(at, shared) }
  }

  none
}

// Returns the set's members, lowest first.
pub fn list(set: [u64]) -> List<Size> {
  claim every member: Size { result.has(member) == holds(set, member) }
  claim is_rising(result)

  var members = List<Size>()
  for at, word in set {
    var rest = word
    spec var passed = 0
    while rest != 0 {
      invariant 0 <= passed <= 64 and is_rising(members)
      invariant every bit in 0..64 { has_bit(rest, bit) == (has_bit(word, bit) and bit >= passed) }
      invariant every member: Size {
        members.has(member) == (holds(set, member) and member < 64 * at + passed)
      }

      decreases rest

      next = first_in_word(at, rest)
      members.push(next)
      spec passed = next % 64 + 1
      rest &= rest - 1
    }
  }

  members
}

// Each number is greater than all of those before it.
pub spec fn is_rising(numbers: [Int]) -> Bool {
  every later in 0..numbers.size {
    every earlier in 0..later { numbers[earlier] < numbers[later] }
  }
}

pub proof fn joined_sets(sets: [List<u64>], width: Int) {
  require width > 0 and every set in sets { set.size == width }
  claim sets.flat_map(set => set).size == sets.size * width
  claim every n, set in sets { nth(sets.flat_map(each => each), width, n) == set }

  if sets.last() is some(last) { joined_sets(sets[..sets.size - 1], width) }
}
