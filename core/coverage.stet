// Every font's ranges, merged into one packed list of boundaries.
//
// A boundary begins a stretch of code points that have the same fonts, and names that set of fonts.
// Each distinct set is stored once. A boundary takes 32 bits:
//
//     | unused: 2 bits | its offset in its page: 9 bits | the id of its set: 21 bits |
//
// The rest of its code point is its page, which is kept in a directory that also narrows a search.

import ./font_sets { Width }
import ./ranges { CodePoint, Range, last_code_point }
import ./stretches { Merged, SetId, Stretch, id_bits, merge }

const ascii_size = 128
const page_size = 512
const page_count = (last_code_point + 1) / page_size

type Boundary { bits: u32 }

fn Boundary.new(code: CodePoint, set_id: SetId) -> Boundary {
  claim result.offset() == code % page_size and result.set_id() == set_id

  Boundary { bits: u32(code % page_size) * (1 << id_bits) + set_id }
}

fn Boundary.offset(self) -> Int { @bits / (1 << id_bits) }

fn Boundary.set_id(self) -> SetId { @bits % (1 << id_bits) }

pub type Coverage {
  pub readonly width: Width,
  sets: List<u64>,                 // These lie end to end, in order of id.
  boundaries: List<Boundary>,      // These are in order, and the first is at code point 0.
  page_starts: List<u32>,          // How many boundaries come before each page, and then the total.
  ascii_ids: [SetId; ascii_size],  // Most characters of most titles need no search.
}

// Takes each font's ranges, which may be in any order and may overlap.
pub fn Coverage.new(fonts: [List<Range>]) -> Coverage {
  width = font_sets.width_for(fonts.size)
  Merged { stretches, sets } = merge(fonts, width)
  Coverage {
    width,
    sets: sets.flatten(),
    boundaries: stretches.map(stretch => Boundary(stretch.first, stretch.set_id)),
    page_starts: List.filled_by(page_count + 1, page => {
      u32(stretches.partition_point(stretch => stretch.first < page * page_size))
    }),
    ascii_ids: ascii_ids(stretches),
  }
}

fn ascii_ids(stretches: [Stretch]) -> [SetId; ascii_size] {
  var ids: [SetId; ascii_size] = [0; ascii_size]
  for stretch in stretches {
    if stretch.first >= ascii_size { break }
    ids[stretch.first..].fill(stretch.set_id)
  }

  ids
}

// Returns the id of the set of fonts that have `char`.
inline fn Coverage.set_id(self, char: Char) -> SetId {
  if Int(char) < ascii_size { @ascii_ids[Int(char)] } else { @search(char) }
}

fn Coverage.search(self, char: Char) -> SetId {
  page = Int(char) / page_size
  offset = Int(char) % page_size
  start = Int(@page_starts[page])
  in_page = @boundaries[start..@page_starts[page + 1]]

  // If none of this page's boundaries has been passed, the stretch began in an earlier page.
  passed = in_page.partition_point(boundary => boundary.offset() <= offset)
  @boundaries[start + passed - 1].set_id()
}

fn Coverage.set(self, id: SetId) -> [u64] { @sets[Int(id) * @width..][..@width] }

pub fn Coverage.fonts_for(self, char: Char) -> [u64] { @set(@set_id(char)) }

// Removes from `fonts` any that lacks a character of `text`.
pub fn Coverage.narrow(self, edit fonts: [u64], text: Str) {
  for char in text.chars { font_sets.intersect(edit fonts, @fonts_for(char)) }
}

// Returns the most preferred of `fonts` that has every character of `text`.
pub fn Coverage.best_for_all(self, fonts: [u64], text: Str) -> Size? {
  // Going one word at a time keeps the intersection in a register, and the first usually settles
  // it.
  for at, word in fonts {
    var left = word
    for char in text.chars {
      if left == 0 { break }
      left &= @sets[Int(@set_id(char)) * @width + at]
    }

    if left != 0 { return font_sets.first_in_word(at, left) }
  }

  none
}

// How large an index's tables are.
pub data Footprint { stretches: Size, font_sets: Size, bytes: Int }

pub fn Coverage.footprint(self) -> Footprint {
  Footprint {
    stretches: @boundaries.size,
    font_sets: @sets.size / @width,
    bytes: 8 * @sets.size + 4 * (@boundaries.size + @page_starts.size + ascii_size),
  }
}
