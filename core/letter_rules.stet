// Where a text's letters begin and end, in the words that the claims use. These share no code with
// the Cutter, which is proved to agree with them. None of this is compiled.

part of letters

// A combining mark, such as an accent, is at this offset.
spec fn is_mark_at(text: Str, at: Int) -> Bool {
  text.size <= Size.max_items()
    and text.bytes.decode_char(at) is some((char, _))
    and unicode.category(char) is :nonspacing_mark | :spacing_mark | :enclosing_mark
}

// A mark is at this offset, or only invisible characters come before one. A renderer attaches such
// a mark to the letter that's before the offset.
pub spec fn is_mark_next(text: Str, at: Int) -> Bool {
  decreases text.size - at

  if not 0 <= at < text.size <= Size.max_items() { return false }
  (_, size) = text.bytes.decode_char(at) else return false
  is_mark_at(text, at) or (is_invisible_at(text, at) and is_mark_next(text, at + size))
}

spec fn is_invisible_at(text: Str, at: Int) -> Bool {
  text.size <= Size.max_items()
    and text.bytes.decode_char(at) is some((char, _))
    and invisibles.has_code(Int(char))
}

spec fn is_tone_at(text: Str, at: Int) -> Bool {
  text.size <= Size.max_items()
    and text.bytes.decode_char(at) is some((char, _))
    and 0x1_f3fb <= Int(char) <= 0x1_f3ff
}

spec fn is_picture_at(text: Str, at: Int) -> Bool {
  text.size <= Size.max_items()
    and text.bytes.decode_char(at) is some((char, _))
    and emoji.pictures.has_code(Int(char))
}

spec fn has_picture(text: Str, start: Int, end: Int) -> Bool {
  any at in start..end { is_picture_at(text, at) }
}

// Each skin tone in the letter from `start` to `end` begins it, or comes after a picture in it.
spec fn has_no_stray_tone(text: Str, start: Int, end: Int) -> Bool {
  every at in start + 1..end {
    if is_tone_at(text, at) { has_picture(text, start, at) }
  }
}

// Where the first skin tone after `start` is, or the text's size if there's none.
spec fn tone_after(text: Str, start: Int) -> Int {
  require 0 <= start < text.size
  claim is_first_tone_after(text, start, result) and text.is_boundary(result)
  decreases text.size - start

  next = start + 1
  if next == text.size or is_tone_at(text, next) { next } else { tone_after(text, next) }
}

spec fn is_first_tone_after(text: Str, start: Int, tone: Int) -> Bool {
  start < tone <= text.size
    and (tone == text.size or is_tone_at(text, tone))
    and every at in start + 1..tone { not is_tone_at(text, at) }
}

// Where the grapheme at `start` ends, with the marks and invisible characters that follow it, if
// the text stops at `limit`.
spec fn marked_end(text: Str, start: Int, limit: Int) -> Int {
  require 0 <= start < limit <= text.size <= Size.max_items()
  require text.is_boundary(start) and text.is_boundary(limit)
  claim start < result <= limit and text.is_boundary(result)
  claim result == limit or not is_mark_next(text, result)
  decreases limit - start

  end = start + unicode.first_grapheme_size(text[start..limit])
  continues = end < limit and (is_mark_at(text, end) or is_invisible_at(text, end))
  if continues { marked_end(text, end, limit) } else { end }
}

// Where a letter that begins at `start` ends.
spec fn end_of(text: Str, start: Int) -> Int {
  require 0 <= start < text.size <= Size.max_items() and text.is_boundary(start)
  claim start < result <= text.size and text.is_boundary(result) and not is_mark_next(text, result)
  claim has_no_stray_tone(text, start, result)

  tone = tone_after(text, start)
  end = marked_end(text, start, tone)
  if end == tone < text.size and has_picture(text, start, tone) {
    marked_end(text, start, text.size)
  } else {
    end
  }
}

spec fn cuts_from(text: Str, start: Int) -> [Int] {
  require 0 <= start <= text.size <= Size.max_items() and text.is_boundary(start)
  claim 0 < result.size <= text.size - start + 1
  claim result[0] == start and result[result.size - 1] == text.size
  claim every cut in result { start <= cut <= text.size and text.is_boundary(cut) }
  claim every at in 0..result.size - 1 {
    result[at] < text.size and result[at + 1] == end_of(text, result[at])
  }

  claim every later in 0..result.size {
    every earlier in 0..later { result[earlier] < result[later] }
  }

  decreases text.size - start

  if start == text.size { [start] } else { [start] + cuts_from(text, end_of(text, start)) }
}

// The byte offset at which each letter begins, and then the text's size.
pub spec fn cuts(text: Str) -> [Int] {
  opaque

  claim 0 < result.size <= text.size + 1
  claim result[0] == 0 and result[result.size - 1] == text.size
  claim every cut in result { 0 <= cut <= text.size and text.is_boundary(cut) }
  claim every later in 0..result.size {
    every earlier in 0..later { result[earlier] < result[later] }
  }

  // No mark is ever cut off from what's before it.
  claim every at in 1..result.size { not is_mark_next(text, result[at]) }

  // An ordinary letter never has to share its font with a skin tone.
  claim every at in 0..result.size - 1 { has_no_stray_tone(text, result[at], result[at + 1]) }

  // Only a proof can make a text that's too long for the Unicode library.
  if text.size <= Size.max_items() { cuts_from(text, 0) } else { [0, text.size] }
}

pub spec fn are_ends(offsets: [Size], text: Str) -> Bool {
  offsets.size == cuts(text).size - 1 and every at, end in offsets { end == cuts(text)[at + 1] }
}
