// Finds the pins that hold for a title, and the fonts that they give a letter.

part of fontcover

// Keeps the letters that begin with these characters in one font, apart from emoji and wholly
// invisible letters. It's ignored for a title if the font lacks one that another font can draw.
pub data Pin {
  ranges: List<Range>,  // These may be in any order, and may overlap.
  language: Text = "",  // "zh" also applies to titles in "zh-Hant", and "" to every title.
}

// The pins of the fonts that aren't optional.
type Pins {
  entries: List<PinEntry>,  // A pin's number is its position here.
  coverage: Coverage,       // The pins whose ranges have each character.
}
  claim are_copies(@entries, @coverage.members)

type PinEntry { font: FontId, language: Text, pin: ProofOnly<Pin> }

spec fn are_copies(entries: [PinEntry], covered: [List<Range>]) -> Bool {
  entries.size == covered.size and every number, entry in entries {
    entry.language == entry.pin.language and covered[number] == entry.pin.ranges
  }
}

spec fn Pins.are_of(self, fonts: [Font]) -> Bool {
  are_from(@entries, fonts)
    and every id, font in fonts { font.is_optional or have_all(@entries, id, font.pins) }
}

spec fn are_from(entries: [PinEntry], fonts: [Font]) -> Bool {
  every entry in entries {
    entry.font < fonts.size
      and not fonts[entry.font].is_optional
      and fonts[entry.font].pins.has(entry.pin)
  }
}

spec fn have_all(entries: [PinEntry], id: Int, pins: [Pin]) -> Bool {
  every pin in pins {
    any entry in entries { entry.font == id and entry.pin == pin }
  }
}

// A set of this width has room for each pin's font.
spec fn Pins.fit(self, width: Int) -> Bool {
  every entry in @entries { entry.font < 64 * width }
}

fn Pins.new(fonts: [Font]) -> Pins {
  claim never panics
  claim terminates
  claim result.are_of(fonts)

  var entries = List<PinEntry>(), covered = List<List<Range>>()
  for id, font in fonts {
    if font.is_optional { continue }
    for pin in font.pins {
      invariant are_copies(entries, covered) and are_from(entries, fonts)
      invariant every done in 0..id {
        fonts[done].is_optional or have_all(entries, done, fonts[done].pins)
      }

      entries.push(PinEntry { font: id, language: pin.language, pin: proof_only(pin) })
      covered.push(pin.ranges)
    }
  }

  Pins { entries, coverage: Coverage(covered) }
}

// Returns the set of pins that match a title's language.
fn Pins.matching(self, language: Str) -> List<u64> {
  claim never panics
  claim result.size == @coverage.width
  claim every number, entry in @entries {
    holds(result, number) == languages.is_match(entry.pin.language, language)
  }

  var found = bit_sets.empty(@coverage.width)
  for number, entry in @entries {
    if languages.matches(entry.language, language) { bit_sets.add(edit found, number) }
  }

  found
}

// Returns the set of pins that hold for a title, given where each of its letters ends.
fn Pins.holding(self, index: Index, title: Str, ends: [Size], language: Str) -> List<u64> {
  proved require @are_of(index.fonts) and are_ends(ends, title)
  claim never panics
  claim terminates
  claim result.size == @coverage.width and @are_held(result, index.fonts, title, language)

  var held = @matching(language), able = List<u64>(), start: Size = 0
  for done, end in ends {
    invariant start == cuts(title)[done] and held.size == @coverage.width
    invariant every number, entry in @entries {
      holds(held, number)
        == (languages.is_match(entry.pin.language, language) and every at in 0..done {
          not entry.pin.is_stopped_by(index.fonts, entry.font, letter(title, at))
        })
    }

    @drop_stopped(edit held, index, title[start..end], edit able)
    start = end
  }

  held
}

// Removes from `held` each pin that covers `letter`, if some font can draw that and the pin's
// can't. `able` is room for a set of fonts, to save allocating one for each letter.
fn Pins.drop_stopped(self, edit held: [u64], index: Index, letter: Str, edit able: List<u64>) {
  proved require are_from(@entries, index.fonts) and held.size == @coverage.width
  claim never panics
  claim terminates
  claim every number, entry in @entries {
    holds(held, number)
      == (holds(old held, number) and not entry.pin.is_stopped_by(index.fonts, entry.font, letter))
  }

  // These tests are in order of cost.
  covering = @coverage.members_with(letter.chars.first() else return)
  if not bit_sets.overlap(held, covering) { return }
  if letter_kinds.kind_of(letter) is not :plain(_) { return }
  prove every number, entry in @entries { holds(covering, number) == entry.pin.covers(letter) }

  able.clear()
  index.push_able(edit able, letter)
  if bit_sets.is_empty(able) { return }

  var from: Size = 0
  while bit_sets.next_shared(held, covering, from) is some(number) {
    invariant every other, entry in @entries {
      holds(held, other)
        == (holds(old held, other)
          and not (other < from and holds(covering, other) and not holds(able, entry.font)))
    }

    decreases @entries.size - from

    if not bit_sets.has(able, @entries[number].font) { bit_sets.remove(edit held, number) }
    from = number + 1
  }
}

// Sets `options` to the fonts of the `held` pins that have `first` and the longest language. If no
// such pin has it, this returns false and changes nothing.
fn Pins.apply(self, edit options: [u64], held: [u64], first: Char) -> Bool {
  proved require held.size == @coverage.width and @fit(options.size)
  claim never panics
  claim terminates
  claim result == any number: Size { @applies(number, held, Int(first)) }
  claim if result {
    any longest: Size { @give(options, held, Int(first), longest, @entries.size) }
  } else {
    options == old options
  }

  covering = @coverage.members_with(first)
  prove every number: Size {
    @applies(number, held, Int(first)) == (holds(held, number) and holds(covering, number))
  }

  var from: Size = 0, longest = -1
  while bit_sets.next_shared(held, covering, from) is some(number) {
    invariant if longest >= 0 {
      @give(options, held, Int(first), longest, from)
    } else {
      from == 0 and options == old options
    }

    decreases @entries.size - from

    entry = @entries[number]
    if entry.language.size > longest {
      bit_sets.clear(edit options)
      longest = entry.language.size
    }

    if entry.language.size == longest { bit_sets.add(edit options, entry.font) }
    from = number + 1
  }

  longest >= 0
}
