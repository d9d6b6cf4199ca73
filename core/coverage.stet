// Many lists of ranges, merged into one packed list of boundaries, which says which of the lists
// have a character. Each list is called a member, and is known by its position. It may be what a
// font draws, what a font avoids or what a pin covers, and only the caller knows which.
//
// A boundary begins a stretch of code points that have the same members, and names that set of
// members. Each distinct set is stored once. A boundary takes 32 bits:
//
//     | unused: 2 bits | its offset in its page: 9 bits | the id of its set: 21 bits |
//
// The rest of its code point is its page, which is kept in a directory that also narrows a search.

import ./bit_sets { Width, holds }
import ./ranges { CodePoint, Range, has_code, last_code_point }
import ./stretches {
  Merged, SetId, Stretch, are_in_order, id_bits, is_in_stretch, is_set_for, merge,
}

const ascii_size = 128
const page_size = 512
const page_count = (last_code_point + 1) / page_size

type Boundary { bits: u32 }

fn Boundary.new(code: CodePoint, set_id: SetId) -> Boundary {
  claim result.offset() == code % page_size and result.set_id() == set_id

  Boundary { bits: u32(code % page_size) * (1 << id_bits) + set_id }
}

fn Boundary.offset(self) -> Int { @bits / (1 << id_bits) }

fn Boundary.set_id(self) -> SetId { @bits % (1 << id_bits) }

pub type Coverage {
  pub readonly width: Width,
  sets: List<u64>,                 // These lie end to end, in order of id.
  boundaries: List<Boundary>,      // These are in order, and the first is at code point 0.
  page_starts: List<u32>,          // How many boundaries come before each page, and then the total.
  ascii_ids: [SetId; ascii_size],  // Most characters of most titles need no search.

  // The ranges that this was made from, and its stretches and sets before they were packed.
  pub readonly members: ProofOnly<List<List<Range>>>,
  merged: ProofOnly<Merged>,
}
  // The stretches say just what the ranges do, and all four tables agree with the stretches.
  claim @members.size <= 64 * @width and @merged.describes(@members, @width)
  claim packs_sets(@sets, @merged.sets, @width)
  claim packs_stretches(@boundaries, @merged.stretches)
  claim is_page_directory(@page_starts, @merged.stretches)
  claim every code in 0..ascii_size { is_id_at(@ascii_ids[code], @merged.stretches, code) }

spec fn packs_sets(words: [u64], sets: [List<u64>], width: Int) -> Bool {
  words.size == sets.size * width
    and every id, set in sets { bit_sets.nth(words, width, id) == set }
}

spec fn packs_stretches(boundaries: [Boundary], stretches: [Stretch]) -> Bool {
  boundaries.size == stretches.size and every at, boundary in boundaries {
    boundary.offset() == stretches[at].first % page_size
      and boundary.set_id() == stretches[at].set_id
  }
}

spec fn is_page_directory(page_starts: [u32], stretches: [Stretch]) -> Bool {
  page_starts.size == page_count + 1
    and every page, start in page_starts { is_count_below(start, stretches, page * page_size) }
}

// Just the first `count` stretches begin below `code`.
spec fn is_count_below(count: Int, stretches: [Stretch], code: Int) -> Bool {
  0 <= count <= stretches.size
    and every at, stretch in stretches { (at < count) == (stretch.first < code) }
}

spec fn is_id_at(id: SetId, stretches: [Stretch], code: Int) -> Bool {
  any at, stretch in stretches { is_in_stretch(stretches, at, code) and stretch.set_id == id }
}

// Takes each member's ranges, which may be in any order and may overlap.
pub fn Coverage.new(members: [List<Range>]) -> Coverage {
  claim never panics
  claim terminates
  claim result.members == members and result.width == bit_sets.width_for(members.size)

  width = bit_sets.width_for(members.size)
  merged = merge(members, width)
  proof bit_sets.joined_sets(merged.sets, width)
  Coverage {
    width,
    sets: merged.sets.flatten(),
    boundaries: merged.stretches.map(stretch => Boundary(stretch.first, stretch.set_id)),
    page_starts: List.filled_by(
      page_count + 1,
      page => count_below(merged.stretches, page * page_size),
    ),
    ascii_ids: ascii_ids(merged.stretches),
    members: proof_only(members),
    merged: proof_only(merged),
  }
}

fn count_below(stretches: [Stretch], code: Int) -> u32 {
  require stretches.size <= last_code_point + 1
  claim if are_in_order(stretches) { is_count_below(result, stretches, code) }

  u32(stretches.partition_point(stretch => stretch.first < code))
}

fn ascii_ids(stretches: [Stretch]) -> [SetId; ascii_size] {
  proved require stretches.first()?.first == 0 and are_in_order(stretches)
  claim every code in 0..ascii_size { is_id_at(result[code], stretches, code) }

  var ids: [SetId; ascii_size] = [0; ascii_size]
  for done, stretch in stretches {
    invariant done == 0 or every code in 0..ascii_size {
      any at in 0..done {
        stretches[at].first <= code
          and (at == done - 1 or code < stretches[at + 1].first)
          and ids[code] == stretches[at].set_id
      }
    }

    if stretch.first >= ascii_size { break }
    ids[stretch.first..].fill(stretch.set_id)
  }

  ids
}

// Returns the id of the set of members that have `char`.
inline fn Coverage.set_id(self, char: Char) -> SetId {
  claim result < @merged.sets.size and is_set_for(@merged.sets[result], @members, Int(char))

  if Int(char) < ascii_size { @ascii_ids[Int(char)] } else { @search(char) }
}

fn Coverage.search(self, char: Char) -> SetId {
  claim never panics
  claim is_id_at(result, @merged.stretches, Int(char))

  page = Int(char) / page_size
  offset = Int(char) % page_size
  start = Int(@page_starts[page])
  in_page = @boundaries[start..@page_starts[page + 1]]

  // If none of this page's boundaries has been passed, the stretch began in an earlier page.
  passed = in_page.partition_point(boundary => boundary.offset() <= offset)
  @boundaries[start + passed - 1].set_id()
}

fn Coverage.set(self, id: SetId) -> [u64] {
  proved require id < @merged.sets.size
  claim never panics
  claim result == @merged.sets[id]

  @sets[Int(id) * @width..][..@width]
}

// Returns the set of members whose ranges have `char`.
pub fn Coverage.members_with(self, char: Char) -> [u64] {
  claim never panics
  claim result.size == @width and is_set_for(result, @members, Int(char))

  @set(@set_id(char))
}

// The member is one of this coverage's, and has every character of `text`.
pub spec fn Coverage.has_all(self, member: Int, text: [u8]) -> Bool {
  every code in utf8_chars(text) {
    0 <= member < @members.size and has_code(@members[member], code)
  }
}

// Removes from `set` any member that lacks a character of `text`.
pub fn Coverage.narrow(self, edit set: [u64], text: Str) {
  proved require set.size == @width
  claim never panics
  claim every member: Size {
    holds(set, member) == (holds(old set, member) and @has_all(member, text))
  }

  for char in text.chars {
    invariant every member: Size {
      (holds(set, member) and @has_all(member, _rest))
        == (holds(old set, member) and @has_all(member, text))
    }

    bit_sets.intersect(edit set, @members_with(char))
  }
}

// Returns the first member of `set` that has every character of `text`.
pub fn Coverage.first_with_all(self, set: [u64], text: Str) -> Size? {
  proved require set.size == @width
  claim never panics
  claim if result is some(first) { holds(set, first) and @has_all(first, text) }
  claim every member: Size {
    if holds(set, member) and @has_all(member, text) { result is some(first) and first <= member }
  }

  // Going one word at a time keeps the intersection in a register, and the first usually settles
  // it.
  for at, word in set {
    left = @narrow_word(at, word, text)
    if left != 0 { return bit_sets.first_in_word(at, left) }
  }

  none
}

// Narrows just the word that's at position `at` in a set.
inline fn Coverage.narrow_word(self, at: Size, word: u64, text: Str) -> u64 {
  proved require at < @width
  claim never panics
  claim every member: Size {
    if member / 64 == at {
      has_bit(result, member % 64) == (has_bit(word, member % 64) and @has_all(member, text))
    }
  }

  var left = word
  for char in text.chars {
    invariant every member: Size {
      if member / 64 == at {
        (has_bit(left, member % 64) and @has_all(member, _rest))
          == (has_bit(word, member % 64) and @has_all(member, text))
      }
    }

    if left == 0 { break }
    left &= @word_for(char, at)
  }

  left
}

inline fn Coverage.word_for(self, char: Char, at: Size) -> u64 {
  proved require at < @width
  claim never panics
  claim every member: Size {
    if member / 64 == at {
      has_bit(result, member % 64)
        == (member < @members.size and has_code(@members[member], Int(char)))
    }
  }

  @sets[Int(@set_id(char)) * @width + at]
}

// How large an index's tables are. The names are those that the package's users see, for whom the
// members are fonts.
pub data Footprint { stretches: Size, font_sets: Size, bytes: Int }

pub fn Coverage.footprint(self) -> Footprint {
  Footprint {
    stretches: @boundaries.size,
    font_sets: @sets.size / @width,
    bytes: 8 * @sets.size + 4 * (@boundaries.size + @page_starts.size + ascii_size),
  }
}
