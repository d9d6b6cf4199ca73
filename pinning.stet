// Finds the pins that hold for a title, and the fonts that they give a letter.

part of fontcover

// Keeps the letters that begin with these characters in one font, apart from emoji and wholly
// invisible letters. It's ignored for a title if the font lacks one that another font can draw.
pub data Pin {
  ranges: List<Range>,  // These may be in any order, and may overlap.
  language: Text = "",  // "zh" also applies to titles in "zh-Hant", and "" to every title.
}

// The pins of the fonts that aren't optional. They're numbered, and packed as the fonts are, so a
// set of pins has the same form as a set of fonts.
type Pins { entries: List<PinEntry>, coverage: Coverage }

type PinEntry { font: FontId, language: Text }

fn Pins.new(fonts: [Font]) -> Pins {
  var entries = List<PinEntry>(), covered = List<List<Range>>()
  for id, font in fonts {
    if font.is_optional { continue }
    for pin in font.pins {
      entries.push(PinEntry { font: id, language: pin.language })
      covered.push(pin.ranges)
    }
  }

  Pins { entries, coverage: Coverage(covered) }
}

// Returns the set of pins that match a title's language.
fn Pins.matching(self, language: Str) -> List<u64> {
  var found = font_sets.empty(@coverage.width)
  for number, entry in @entries {
    if languages.matches(entry.language, language) { font_sets.add(edit found, number) }
  }

  found
}

// Returns the set of pins that hold for a title, given where each of its letters ends.
fn Pins.holding(self, index: Index, title: Str, ends: [Size], language: Str) -> List<u64> {
  var held = @matching(language), having = font_sets.empty(index.coverage.width)
  var start: Size = 0
  for end in ends {
    cluster = title[start..end]
    start = end
    :plain(first) = letter_kinds.kind_of(cluster) else continue
    covering = @coverage.fonts_for(first)
    if font_sets.overlap(held, covering) and index.can_draw_with(edit having, cluster) {
      @drop_unable(edit held, covering, having)
    }
  }

  held
}

// Removes from `held` each of the `covering` pins whose font isn't in `having`.
fn Pins.drop_unable(self, edit held: [u64], covering: [u64], having: [u64]) {
  var from: Size = 0
  while font_sets.next_shared(held, covering, from) is some(number) {
    if not font_sets.has(having, @entries[number].font) { font_sets.remove(edit held, number) }
    from = number + 1
  }
}

// Sets `options` to the fonts of the `held` pins that have `first` and the longest language. If no
// such pin has it, this returns false and changes nothing.
fn Pins.apply(self, edit options: [u64], held: [u64], first: Char) -> Bool {
  covering = @coverage.fonts_for(first)
  var from: Size = 0, longest = -1
  while font_sets.next_shared(held, covering, from) is some(number) {
    entry = @entries[number]
    if entry.language.size > longest {
      font_sets.clear(edit options)
      longest = entry.language.size
    }

    if entry.language.size == longest { font_sets.add(edit options, entry.font) }
    from = number + 1
  }

  longest >= 0
}
