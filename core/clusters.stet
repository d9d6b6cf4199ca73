// Cuts text into clusters, which are the smallest pieces that may be given a font of their own: a
// letter with its marks, a Hangul syllable, a flag or a joined emoji.
//
// A cluster is one of Unicode's graphemes, except that it also keeps any marks that follow. Unicode
// lets a few marks begin a grapheme, such as the Burmese vowel sign U+102C, but one that's drawn
// apart from its letter gets a dotted circle.

import unicode

// Calls `visit` with each cluster of `text` in order, and the byte offset of its end.
pub fn each_cluster(text: Str, visit: fn(Str, Size)) {
  var start = 0, end = 0
  for grapheme in unicode.graphemes(text) {
    if end > 0 and not starts_with_mark(grapheme) {
      visit(text[start..end], end)
      start = end
    }

    end += grapheme.size
  }

  if not text.is_empty() { visit(text[start..], text.size) }
}

fn starts_with_mark(text: Str) -> Bool {
  text.bytes.decode_char(0) is some((char, _))
    and unicode.category(char) is :nonspacing_mark | :spacing_mark | :enclosing_mark
}
