// Finds the fonts that can draw a text, for both splits and scans.

part of fontcover

// Returns whether any of the app's fonts has `char`.
inline fn Index.has_char(self, char: Char) -> Bool {
  claim never panics
  claim result == not is_missing(@fonts, Int(char))

  bit_sets.overlap(@coverage.members_with(char), @installed)
}

// Returns the most preferred font that can draw the whole of `text`.
inline fn Index.best_font_for(self, text: Str) -> FontId? {
  claim never panics
  claim if result is some(best) { can_draw(@fonts, best, text) }
  claim every id: FontId {
    if can_draw(@fonts, id, text) { result is some(best) and best <= id }
  }

  @coverage.first_with_all(@installed, text)
}

// Keeps the fonts of `set` that have all of `letter`. A split begins with the app's fonts, and a
// scan with the optional ones too.
inline fn Index.keep_having(self, edit set: [u64], letter: Str) {
  proved require set.size == @coverage.width and letter.size > 0
  claim never panics
  claim every id: FontId {
    holds(set, id) == (holds(old set, id) and id < @fonts.size and @fonts[id].has_all(letter))
  }

  // A letter has a first character, so an id that names no font is always removed.
  prove utf8_chars(letter).first() is not none
  @coverage.narrow(edit set, letter)
}

// Puts the set of fonts that can draw `letter` at the end of `sets`.
inline fn Index.push_able(self, edit sets: List<u64>, letter: Str) {
  proved require letter.size > 0
  claim never panics
  claim sets.size == old sets.size + @coverage.width and sets[..old sets.size] == old sets
  claim are_able(sets[old sets.size..], @fonts, letter)

  known = sets.size
  sets.extend(@installed)
  @keep_having(edit sets[known..], letter)
}

// Returns the set of fonts that can draw each letter, with the sets end to end.
inline fn Index.able_fonts(self, title: Str, ends: [Size]) -> List<u64> {
  proved require are_ends(ends, title)
  claim never panics
  claim terminates
  claim are_able_sets(result, @coverage.width, @fonts, title)

  width = @coverage.width
  var options = bit_sets.room_for(ends.size, width), start: Size = 0
  spec var sets: [List<u64>] = []
  for done, end in ends {
    invariant start == cuts(title)[done]
    invariant sets.size == done and options == sets.flat_map(set => set)
    invariant every at, set in sets {
      set.size == width and are_able(set, @fonts, letter(title, at))
    }

    spec known = options.size
    @push_able(edit options, title[start..end])
    spec sets = sets + [options[known..]]
    start = end
  }

  proof bit_sets.joined_sets(sets, width)
  options
}
