// Narrows the fonts that can draw a letter to those that the designers allow it.

part of fontcover

// What the designers have asked for, beyond their order of preference.
type Policy {
  emoji_fonts: List<u64>,
  text_fonts: List<u64>,  // These are all the others.
  pins: Pins,
  avoiding: Coverage?,  // The fonts that avoid each character, or none if no font avoids any.
}

spec fn Policy.is_of(self, fonts: [Font], width: Int) -> Bool {
  @emoji_fonts.size == @text_fonts.size == width
    and @pins.are_of(fonts)
    and (if @avoiding is some(avoiding) {
      avoiding.width == width and avoiding.members == fonts.map(font => font.avoids)
    } else {
      avoid_nothing(fonts)
    })
    and every id, font in fonts {
      holds(@emoji_fonts, id) == font.is_emoji and holds(@text_fonts, id) == not font.is_emoji
    }
}

fn Policy.new(fonts: [Font], width: Width) -> Policy {
  proved require width == bit_sets.width_for(fonts.size)
  claim never panics
  claim terminates
  claim result.is_of(fonts, width)

  var emoji_fonts = bit_sets.empty(width), text_fonts = bit_sets.empty(width)
  for id, font in fonts {
    invariant every other, given in fonts {
      holds(emoji_fonts, other) == (other < id and given.is_emoji)
        and holds(text_fonts, other) == (other < id and not given.is_emoji)
    }

    if font.is_emoji {
      bit_sets.add(edit emoji_fonts, id)
    } else {
      bit_sets.add(edit text_fonts, id)
    }
  }

  has_avoided = fonts.any(font => not font.is_optional and not font.avoids.is_empty())
  Policy {
    emoji_fonts,
    text_fonts,
    pins: Pins(fonts),
    avoiding: if has_avoided { Coverage(fonts.map(font => font.avoids)) } else { none },
  }
}

// The size of its packed tables. Languages are left out, as the fonts' names are.
fn Policy.bytes(self) -> Int {
  8 * (@emoji_fonts.size + @text_fonts.size)
    + @pins.coverage.footprint().bytes
    + (@avoiding?.footprint().bytes else 0)
}

// Returns the set of fonts that each letter is allowed, with the sets end to end.
inline fn Index.allowed_fonts(self, title: Str, ends: [Size], language: Str) -> List<u64> {
  proved require are_ends(ends, title)
  claim never panics
  claim terminates
  claim are_allowed_sets(result, @coverage.width, @fonts, title, language)

  if @policy is some(policy) { return policy.allowed_fonts(self, title, ends, language) }

  able = @able_fonts(title, ends)
  proof able_sets_are_allowed(able, @coverage.width, @fonts, title, language)
  able
}

// This narrows each set as soon as it's made, while it's in the cache. A second pass over the
// result of `able_fonts` would be slower for a long title in many fonts.
inline fn Policy.allowed_fonts(
  self,
  index: Index,
  title: Str,
  ends: [Size],
  language: Str,
) -> List<u64> {
  spec fonts = index.fonts

  proved require @is_of(fonts, index.coverage.width) and are_ends(ends, title)
  claim never panics
  claim terminates
  claim are_allowed_sets(result, index.coverage.width, fonts, title, language)

  width = index.coverage.width
  held = @pins.holding(index, title, ends, language)
  var options = bit_sets.room_for(ends.size, width), start: Size = 0
  spec var sets: [List<u64>] = []
  for done, end in ends {
    invariant start == cuts(title)[done]
    invariant sets.size == done and options == sets.flat_map(set => set)
    invariant every at, set in sets {
      set.size == width and are_allowed(set, fonts, title, language, letter(title, at))
    }

    known = options.size
    text = title[start..end]
    index.push_able(edit options, text)
    spec able = options[known..]
    @keep_allowed(edit options[known..], text, held)
    proof kept_fonts_are_allowed(self, fonts, title, language, done, held, able, options[known..])
    spec sets = sets + [options[known..]]
    start = end
  }

  proof bit_sets.joined_sets(sets, width)
  options
}

// Takes the fonts that can draw `letter`, and keeps those that it's allowed. `held` is the set
// of pins that hold for its title.
fn Policy.keep_allowed(self, edit options: [u64], letter: Str, held: [u64]) {
  proved require options.size == @emoji_fonts.size == @text_fonts.size
  proved require held.size == @pins.coverage.width and @pins.fit(options.size)
  proved require if @avoiding is some(avoiding) { avoiding.width == options.size }
  claim never panics
  claim terminates
  claim @keeps(options, old options, letter, held)

  // A pin can hold even though it covers an undrawable letter, and mustn't give that one a font.
  if bit_sets.is_empty(options) { return }
  match letter_kinds.kind_of(letter) {
    :invisible => {}
    :emoji(first) => {
      @drop_avoiding(edit options, first)
      prefer(edit options, @emoji_fonts)
    }
    :plain(first) => {
      if @pins.apply(edit options, held, first) { return }
      @drop_avoiding(edit options, first)
      prefer(edit options, @text_fonts)
    }
  }
}

// Removes the fonts that avoid `first`, unless that would leave none. A letter that's drawn badly
// is better than one that's called undrawable.
fn Policy.drop_avoiding(self, edit options: [u64], first: Char) {
  proved require if @avoiding is some(avoiding) { avoiding.width == options.size }
  claim never panics
  claim every id: FontId { holds(options, id) == @leaves(id, old options, Int(first)) }

  avoiding = (@avoiding else return).members_with(first)
  if not bit_sets.is_subset(options, avoiding) { bit_sets.subtract(edit options, avoiding) }
}

// Keeps just the fonts that are in `wanted`, unless that would leave none.
fn prefer(edit options: [u64], wanted: [u64]) {
  proved require options.size == wanted.size
  claim never panics
  claim every id: FontId {
    holds(options, id)
      == (holds(old options, id)
        and (holds(wanted, id)
          or every other: FontId { not (holds(old options, other) and holds(wanted, other)) }))
  }

  if bit_sets.overlap(options, wanted) { bit_sets.intersect(edit options, wanted) }
}
