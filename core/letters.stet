// Cuts text into letters, which are the smallest things that may be given a font of their own: a
// character with its marks, a Hangul syllable, a flag or a joined emoji.
//
// A letter is one of Unicode's graphemes, except that it also keeps any marks that follow. Unicode
// lets a few marks begin a grapheme, such as the Burmese vowel sign U+102C, but one that's drawn
// apart from its letter gets a dotted circle. It keeps the invisible characters that follow too,
// since a renderer attaches a mark across them.
//
// Unicode joins a skin tone to whatever is before it, but hardly any font has both letters and
// tones. So a tone begins a new letter, unless the one that it would join already has a picture.

import unicode
import ./emoji
import ./invisibles

// A combining mark, such as an accent, is at this offset.
spec fn is_mark_at(text: Str, at: Int) -> Bool {
  text.size <= Size.max_items()
    and text.bytes.decode_char(at) is some((char, _))
    and unicode.category(char) is :nonspacing_mark | :spacing_mark | :enclosing_mark
}

// A mark is at this offset, or only invisible characters come before one. A renderer attaches such
// a mark to the letter that's before the offset.
pub spec fn is_mark_next(text: Str, at: Int) -> Bool {
  decreases text.size - at

  if not 0 <= at < text.size <= Size.max_items() { return false }
  (_, size) = text.bytes.decode_char(at) else return false
  is_mark_at(text, at) or (is_invisible_at(text, at) and is_mark_next(text, at + size))
}

spec fn is_invisible_at(text: Str, at: Int) -> Bool {
  text.size <= Size.max_items()
    and text.bytes.decode_char(at) is some((char, _))
    and invisibles.has_code(Int(char))
}

spec fn is_tone_at(text: Str, at: Int) -> Bool {
  text.size <= Size.max_items()
    and text.bytes.decode_char(at) is some((char, _))
    and 0x1_f3fb <= Int(char) <= 0x1_f3ff
}

spec fn is_picture_at(text: Str, at: Int) -> Bool {
  text.size <= Size.max_items()
    and text.bytes.decode_char(at) is some((char, _))
    and emoji.pictures.has_code(Int(char))
}

spec fn has_picture(text: Str, start: Int, end: Int) -> Bool {
  any at in start..end { is_picture_at(text, at) }
}

// Each skin tone in the letter from `start` to `end` begins it, or comes after a picture in it.
spec fn has_no_stray_tone(text: Str, start: Int, end: Int) -> Bool {
  every at in start + 1..end {
    if is_tone_at(text, at) { has_picture(text, start, at) }
  }
}

// Where the first skin tone after `start` is, or the text's size if there's none.
spec fn tone_after(text: Str, start: Int) -> Int {
  require 0 <= start < text.size
  claim is_first_tone_after(text, start, result) and text.is_boundary(result)
  decreases text.size - start

  next = start + 1
  if next == text.size or is_tone_at(text, next) { next } else { tone_after(text, next) }
}

spec fn is_first_tone_after(text: Str, start: Int, tone: Int) -> Bool {
  start < tone <= text.size
    and (tone == text.size or is_tone_at(text, tone))
    and every at in start + 1..tone { not is_tone_at(text, at) }
}

// Where the grapheme at `start` ends, with the marks and invisible characters that follow it, if
// the text stops at `limit`.
spec fn marked_end(text: Str, start: Int, limit: Int) -> Int {
  require 0 <= start < limit <= text.size <= Size.max_items()
  require text.is_boundary(start) and text.is_boundary(limit)
  claim start < result <= limit and text.is_boundary(result)
  claim result == limit or not is_mark_next(text, result)
  decreases limit - start

  end = start + unicode.first_grapheme_size(text[start..limit])
  continues = end < limit and (is_mark_at(text, end) or is_invisible_at(text, end))
  if continues { marked_end(text, end, limit) } else { end }
}

// Where a letter that begins at `start` ends.
spec fn end_of(text: Str, start: Int) -> Int {
  require 0 <= start < text.size <= Size.max_items() and text.is_boundary(start)
  claim start < result <= text.size and text.is_boundary(result) and not is_mark_next(text, result)
  claim has_no_stray_tone(text, start, result)

  tone = tone_after(text, start)
  end = marked_end(text, start, tone)
  if end == tone < text.size and has_picture(text, start, tone) {
    marked_end(text, start, text.size)
  } else {
    end
  }
}

spec fn cuts_from(text: Str, start: Int) -> [Int] {
  require 0 <= start <= text.size <= Size.max_items() and text.is_boundary(start)
  claim 0 < result.size <= text.size - start + 1
  claim result[0] == start and result[result.size - 1] == text.size
  claim every cut in result { start <= cut <= text.size and text.is_boundary(cut) }
  claim every at in 0..result.size - 1 {
    result[at] < text.size and result[at + 1] == end_of(text, result[at])
  }

  claim every later in 0..result.size {
    every earlier in 0..later { result[earlier] < result[later] }
  }

  decreases text.size - start

  if start == text.size { [start] } else { [start] + cuts_from(text, end_of(text, start)) }
}

// The byte offset at which each letter begins, and then the text's size.
pub spec fn cuts(text: Str) -> [Int] {
  opaque

  claim 0 < result.size <= text.size + 1
  claim result[0] == 0 and result[result.size - 1] == text.size
  claim every cut in result { 0 <= cut <= text.size and text.is_boundary(cut) }
  claim every later in 0..result.size {
    every earlier in 0..later { result[earlier] < result[later] }
  }

  // No mark is ever cut off from what's before it.
  claim every at in 1..result.size { not is_mark_next(text, result[at]) }

  // An ordinary letter never has to share its font with a skin tone.
  claim every at in 0..result.size - 1 { has_no_stray_tone(text, result[at], result[at + 1]) }

  // Only a proof can make a text that's too long for the Unicode library.
  if text.size <= Size.max_items() { cuts_from(text, 0) } else { [0, text.size] }
}

// Goes through a text's letters in order.
//
// Unicode's grapheme can run on through any number of stray tones, so the search for its end stops
// at the next one. Remembering where that is keeps the time in proportion to the text's length.
pub type Cutter {
  pub readonly text: Str,
  pub readonly start: Size = 0,  // Where the next letter begins.
  tone: Size = 0,                // This is out of date once `start` has reached it.
}
  claim @start <= @text.size and @text.is_boundary(@start)
  claim @tone <= @start or is_first_tone_after(@text, @start, @tone)

pub fn Cutter.new(text: Str) -> Cutter {
  claim result.text == text and result.start == 0

  Cutter { text }
}

// Passes the next letter, and returns where it ends.
pub inline fn Cutter.next_cut(edit self) -> Size {
  require @start < @text.size
  claim never panics
  claim terminates
  claim @text == old @text and @start == result
  claim old @start < result <= @text.size and @text.is_boundary(result)
  claim every at in 0..cuts(@text).size - 1 {
    if cuts(@text)[at] == old @start { result == cuts(@text)[at + 1] }
  }

  if @tone <= @start { @tone = find_tone_after(@text, @start) }
  var end = find_marked_end(@text, @start, @tone)
  if end == @tone < @text.size and contains_picture(@text, @start, @tone) {
    end = find_marked_end(@text, @start, @text.size)
  }

  @start = end
  end
}

inline fn find_marked_end(text: Str, start: Size, limit: Size) -> Size {
  proved require start < limit <= text.size and text.is_boundary(start) and text.is_boundary(limit)
  claim never panics
  claim terminates
  claim result == marked_end(text, start, limit)

  var end = start
  loop {
    invariant start <= end < limit
      and text.is_boundary(end)
      and marked_end(text, end, limit) == marked_end(text, start, limit)
    decreases limit - end

    end += unicode.first_graphemes(text[end..limit], 1).size
    if end == limit or not continues_at(text, end) { return end }
  }
}

inline fn continues_at(text: Str, at: Int) -> Bool {
  claim result == (is_mark_at(text, at) or is_invisible_at(text, at))

  // No ASCII character is a mark or is invisible, so most letters need no lookup.
  if text.bytes.get(at) is some(0..=0x7f) { return false }
  (char, _) = text.bytes.decode_char(at) else return false
  invisibles.has(char)
    or unicode.category(char) is :nonspacing_mark | :spacing_mark | :enclosing_mark
}

// In UTF-8, every skin tone begins with this byte, which few titles have.
const tone_lead_byte = 0xf0

fn find_tone_after(text: Str, start: Size) -> Size {
  proved require start < text.size
  claim never panics
  claim terminates
  claim is_first_tone_after(text, start, result)

  var at = start
  while text.bytes[at + 1..].find(tone_lead_byte) is some(skipped) {
    invariant start <= at < text.size
      and every passed in start + 1..=at { not is_tone_at(text, passed) }
    decreases text.size - at

    at += 1 + skipped
    if text.bytes.decode_char(at) is some(('\u{1f3fb}'..='\u{1f3ff}', _)) { return at }
  }

  text.size
}

fn contains_picture(text: Str, start: Size, end: Size) -> Bool {
  claim never panics
  claim result == has_picture(text, start, end)

  for at in start..end {
    if text.bytes.decode_char(at) is some((char, _)) and emoji.pictures.has(char) { return true }
  }

  false
}
