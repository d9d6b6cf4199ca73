// Cuts text into letters, which are the smallest things that may be given a font of their own: a
// character with its marks, a Hangul syllable, a flag or a joined emoji.
//
// A letter is one of Unicode's graphemes, except that it also keeps any marks that follow. Unicode
// lets a few marks begin a grapheme, such as the Burmese vowel sign U+102C, but one that's drawn
// apart from its letter gets a dotted circle. It keeps the invisible characters that follow too,
// since a renderer attaches a mark across them.
//
// Unicode joins a skin tone to whatever is before it, but hardly any font has both letters and
// tones. So a tone begins a new letter, unless the one that it would join already has a picture.

part letter_rules

import unicode
import ./emoji
import ./invisibles

// Returns where each of the text's letters ends.
pub fn ends(text: Str) -> List<Size> {
  claim never panics
  claim terminates
  claim are_ends(result, text)

  var found = List<Size>(), cutter = Cutter(text)
  while cutter.start < text.size {
    invariant found.size < cuts(text).size and cutter.start == cuts(text)[found.size]
    decreases text.size - cutter.start

    found.push(cutter.next_cut())
  }

  found
}

// Goes through a text's letters in order.
pub type Cutter {
  pub readonly text: Str,
  pub readonly start: Size = 0,  // Where the next letter begins.

  // Where the next skin tone is, or the text's size if there's none. It's kept so that each letter
  // needn't search the rest of the text, and is out of date once `start` has reached it.
  tone: Size = 0,
}
  claim @start <= @text.size and @text.is_boundary(@start)
  claim @tone <= @start or is_first_tone_after(@text, @start, @tone)

pub fn Cutter.new(text: Str) -> Cutter {
  claim result.text == text and result.start == 0

  Cutter { text }
}

// Passes the next letter, and returns where it ends.
pub inline fn Cutter.next_cut(edit self) -> Size {
  require @start < @text.size
  claim never panics
  claim terminates
  claim @text == old @text and @start == result
  claim old @start < result <= @text.size and @text.is_boundary(result)
  claim every at in 0..cuts(@text).size - 1 {
    if cuts(@text)[at] == old @start { result == cuts(@text)[at + 1] }
  }

  if @tone <= @start { @tone = find_tone_after(@text, @start) }
  @start = find_end(@text, @start, @tone)
  @start
}

// Returns where the letter at `start` ends, given where the next skin tone is.
inline fn find_end(text: Str, start: Size, tone: Size) -> Size {
  proved require start < text.size and text.is_boundary(start)
  proved require is_first_tone_after(text, start, tone)
  claim never panics
  claim terminates
  claim result == end_of(text, start)

  // Unicode's grapheme runs on through any number of tones. If this search did too, a title of
  // stray tones would be read to its end once for each of them.
  end = find_marked_end(text, start, tone)
  may_take_tone = end == tone < text.size and contains_picture(text, start, tone)
  if not may_take_tone { return end }

  // No tone is stray after a picture, so now there's no limit. This search can't carry on from the
  // tone, since Unicode's rule for joined emoji looks back to the picture. It stops where the
  // letter does, so the time is still in proportion to the text's length.
  find_marked_end(text, start, text.size)
}

// Returns where the grapheme at `start` ends, with the marks and invisible characters that follow
// it, as if the text stopped at `limit`.
inline fn find_marked_end(text: Str, start: Size, limit: Size) -> Size {
  proved require start < limit <= text.size and text.is_boundary(start) and text.is_boundary(limit)
  claim never panics
  claim terminates
  claim result == marked_end(text, start, limit)

  var end = start
  loop {
    invariant start <= end < limit
      and text.is_boundary(end)
      and marked_end(text, end, limit) == marked_end(text, start, limit)
    decreases limit - end

    end += unicode.first_graphemes(text[end..limit], 1).size
    if end == limit or not continues_at(text, end) { return end }
  }
}

inline fn continues_at(text: Str, at: Int) -> Bool {
  claim result == (is_mark_at(text, at) or is_invisible_at(text, at))

  // No ASCII character is a mark or is invisible, so most letters need no lookup.
  if text.bytes.get(at) is some(0..=0x7f) { return false }
  (char, _) = text.bytes.decode_char(at) else return false
  invisibles.has(char)
    or unicode.category(char) is :nonspacing_mark | :spacing_mark | :enclosing_mark
}

// In UTF-8, every skin tone begins with this byte, which few titles have.
const tone_lead_byte = 0xf0

fn find_tone_after(text: Str, start: Size) -> Size {
  proved require start < text.size
  claim never panics
  claim terminates
  claim is_first_tone_after(text, start, result)

  var at = start
  while text.bytes[at + 1..].find(tone_lead_byte) is some(skipped) {
    invariant start <= at < text.size
      and every passed in start + 1..=at { not is_tone_at(text, passed) }
    decreases text.size - at

    at += 1 + skipped
    if text.bytes.decode_char(at) is some(('\u{1f3fb}'..='\u{1f3ff}', _)) { return at }
  }

  text.size
}

fn contains_picture(text: Str, start: Size, end: Size) -> Bool {
  claim never panics
  claim result == has_picture(text, start, end)

  for at in start..end {
    if text.bytes.decode_char(at) is some((char, _)) and emoji.pictures.has(char) { return true }
  }

  false
}
