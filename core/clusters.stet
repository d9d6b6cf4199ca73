// Cuts text into clusters, which are the smallest pieces that may be given a font of their own: a
// letter with its marks, a Hangul syllable, a flag or a joined emoji.
//
// A cluster is one of Unicode's graphemes, except that it also keeps any marks that follow. Unicode
// lets a few marks begin a grapheme, such as the Burmese vowel sign U+102C, but one that's drawn
// apart from its letter gets a dotted circle. It keeps the invisible characters that follow too,
// since a renderer attaches a mark across them.

import unicode
import ./emoji
import ./invisibles

// A combining mark, such as an accent, is at this offset.
spec fn is_mark_at(text: Str, at: Int) -> Bool {
  text.size <= Size.max_items()
    and text.bytes.decode_char(at) is some((char, _))
    and unicode.category(char) is :nonspacing_mark | :spacing_mark | :enclosing_mark
}

// A mark is at this offset, or only invisible characters come before one. A renderer attaches such
// a mark to the letter that's before the offset.
pub spec fn is_mark_next(text: Str, at: Int) -> Bool {
  decreases text.size - at

  if not 0 <= at < text.size <= Size.max_items() { return false }
  (_, size) = text.bytes.decode_char(at) else return false
  is_mark_at(text, at) or (is_invisible_at(text, at) and is_mark_next(text, at + size))
}

spec fn is_invisible_at(text: Str, at: Int) -> Bool {
  text.size <= Size.max_items()
    and text.bytes.decode_char(at) is some((char, _))
    and invisibles.has_code(Int(char))
}

spec fn is_tone_at(text: Str, at: Int) -> Bool {
  text.size <= Size.max_items()
    and text.bytes.decode_char(at) is some((char, _))
    and 0x1_f3fb <= Int(char) <= 0x1_f3ff
}

spec fn is_picture_at(text: Str, at: Int) -> Bool {
  text.size <= Size.max_items()
    and text.bytes.decode_char(at) is some((char, _))
    and emoji.pictures.has_code(Int(char))
}

// Each skin tone in the cluster from `start` to `end` begins it, or comes after a picture in it.
spec fn has_no_stray_tone(text: Str, start: Int, end: Int) -> Bool {
  every tone in start + 1..end {
    if is_tone_at(text, tone) {
      any at in start..tone { is_picture_at(text, at) }
    }
  }
}

// Where a cluster that begins at `start` ends.
spec fn end_of(text: Str, start: Int) -> Int {
  require 0 <= start < text.size <= Size.max_items() and text.is_boundary(start)
  claim start < result <= text.size and text.is_boundary(result) and not is_mark_next(text, result)
  decreases text.size - start

  end = start + unicode.first_grapheme_size(text[start..])
  if is_mark_at(text, end) or is_invisible_at(text, end) { end_of(text, end) } else { end }
}

spec fn cuts_from(text: Str, start: Int) -> [Int] {
  require 0 <= start <= text.size <= Size.max_items() and text.is_boundary(start)
  claim 0 < result.size <= text.size - start + 1
  claim result[0] == start and result[result.size - 1] == text.size
  claim every cut in result { start <= cut <= text.size and text.is_boundary(cut) }
  claim every at in 0..result.size - 1 {
    result[at] < text.size and result[at + 1] == end_of(text, result[at])
  }

  claim every later in 0..result.size {
    every earlier in 0..later { result[earlier] < result[later] }
  }

  decreases text.size - start

  if start == text.size { [start] } else { [start] + cuts_from(text, end_of(text, start)) }
}

// The byte offset at which each cluster begins, and then the text's size.
pub spec fn cuts(text: Str) -> [Int] {
  opaque

  claim 0 < result.size <= text.size + 1
  claim result[0] == 0 and result[result.size - 1] == text.size
  claim every cut in result { 0 <= cut <= text.size and text.is_boundary(cut) }
  claim every later in 0..result.size {
    every earlier in 0..later { result[earlier] < result[later] }
  }

  // No mark is ever cut off from what's before it.
  claim every at in 1..result.size { not is_mark_next(text, result[at]) }

  // An ordinary letter never has to share its font with a skin tone.
  claim every at in 0..result.size - 1 { has_no_stray_tone(text, result[at], result[at + 1]) }

  // Only a proof can make a text that's too long for the Unicode library.
  if text.size <= Size.max_items() { cuts_from(text, 0) } else { [0, text.size] }
}

// Returns where the cluster that begins at `start` ends.
pub fn next_cut(text: Str, start: Size) -> Size {
  require start < text.size and text.is_boundary(start)
  claim never panics
  claim terminates
  claim start < result <= text.size and text.is_boundary(result)
  claim every at in 0..cuts(text).size - 1 {
    if cuts(text)[at] == start { result == cuts(text)[at + 1] }
  }

  var end = start
  loop {
    invariant start <= end < text.size
      and text.is_boundary(end)
      and end_of(text, end) == end_of(text, start)
    decreases text.size - end

    end += unicode.first_graphemes(text[end..], 1).size
    if not continues_at(text, end) { return end }
  }
}

fn continues_at(text: Str, at: Int) -> Bool {
  claim result == (is_mark_at(text, at) or is_invisible_at(text, at))

  (char, _) = text.bytes.decode_char(at) else return false
  invisibles.has(char)
    or unicode.category(char) is :nonspacing_mark | :spacing_mark | :enclosing_mark
}
