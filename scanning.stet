// Scans a catalog for what can't be drawn, and for the optional font that would help the most.

part of fontcover

pub type Missing<T> = tally.Missing<T>

// How many more titles could be drawn in full if this font alone were added.
pub data Gain { font: FontId, titles: Int }

pub data Report {
  titles: Int,
  incomplete_titles: Int,  // These have at least one undrawable run.

  // The characters that none of the app's fonts has, with those in the most titles first.
  missing_chars: List<Missing<Char>>,

  // The letters with marks, and the like, whose characters the app's fonts have, but not in any one
  // font. They're in the same order.
  missing_combinations: List<Missing<Text>>,

  // Every optional font, with the greatest gain first, and ties in order of preference.
  gains: List<Gain>,
}

// Returns the optional font that would complete the most titles, or none if none would complete
// any.
pub fn Report.best_gain(self) -> Gain? {
  claim never panics
  claim (result is none) == every gain in @gains { gain.titles <= 0 }
  claim if result is some(best) {
    best.titles > 0
      and @gains.has(best)
      and every gain in @gains { gain == best or best.beats(gain) }
  }

  @gains.filter(gain => gain.titles > 0).min_by(gain => (-gain.titles, gain.font))
}

// Scans a catalog that's all in memory. For one that isn't, use a Scanner.
pub fn Index.scan(self, titles: [Str]) -> Report {
  claim never panics
  claim terminates
  claim result.has_right_counts(@fonts, titles)
  claim result.lists_what_is_missing(@fonts, titles)

  var scanner = Scanner(self)
  for done, title in titles {
    invariant scanner.fonts() == @fonts and scanner.added == titles[..done]

    scanner.count(title)
  }

  scanner.report()
}

// Scans a catalog one title at a time, and keeps none of the titles.
pub type Scanner {
  index: read Index,
  titles: Int = 0,
  incomplete_titles: Int = 0,
  completed_by: List<Int>,  // A count of titles for each font.
  checker: Checker,

  // The titles so far. Only claims can read this, and it takes no room.
  pub readonly added: ProofOnly<List<Text>> = proof_only([]),
}
  claim @checker.fits(@index) and @completed_by.size == @index.fonts.size
  claim @titles == @added.size and @incomplete_titles == count_incomplete(@index.fonts, @added)
  claim every id, count in @completed_by { count == count_completed(@index.fonts, id, @added) }
  claim @checker.gaps.are_of(@index.fonts, @added)

pub spec fn Scanner.fonts(self) -> [Font] { @index.fonts }

pub fn Scanner.new(index: Index) -> Scanner {
  claim never panics
  claim result.fonts() == index.fonts and result.added.size == 0

  Scanner {
    index,
    completed_by: List.filled(index.names.size, 0),
    checker: Checker {
      gaps: Gaps { chars: Tally<Char>.new(), combinations: Tally<Text>.new() },
      letter_fonts: bit_sets.empty(index.coverage.width),
      completing_fonts: bit_sets.empty(index.coverage.width),
    },
  }
}

pub fn Scanner.add(edit self, title: Str) {
  claim never panics except [too_many_titles]
  claim terminates
  claim @added == old @added + [title] and @fonts() == (old self).fonts()

  if @titles == Int.max_value() { too_many_titles() }
  @count(title)
}

// At a billion titles a second, this takes three centuries.
fn too_many_titles() -> never { panic("a Scanner can't count more than 2^63 - 1 titles") }

fn Scanner.count(edit self, title: Str) {
  proved require @titles < Int.max_value()
  claim never panics
  claim terminates
  claim @added == old @added + [title] and @fonts() == (old self).fonts()

  if @index.best_font_for(title) is some(_font) {
    proof one_font_completes(@index.fonts, _font, title)
  } else if not @checker.check(@index, title, @titles) {
    @incomplete_titles += 1
    count_each(edit @completed_by, @checker.completing_fonts)
  }

  proof title_is_noted(old @checker.gaps, @checker.gaps, @index.fonts, @added, title)
  @titles += 1
  @added = proof_only(@added + [title])
}

// Adds one to the count of each font in the set.
fn count_each(edit counts: [Int], fonts: [u64]) {
  proved require every id: FontId {
    if holds(fonts, id) { id < counts.size and counts[id] < Int.max_value() }
  }

  claim never panics
  claim every id, count in counts { count == (old counts)[id] + Int(holds(fonts, id)) }

  listed = bit_sets.list(fonts)
  for done, font in listed {
    invariant every id, count in counts { count == (old counts)[id] + Int(listed[..done].has(id)) }

    counts[font] += 1
  }
}

// Goes through the letters of the titles that no one font can draw, and tallies what's missing.
type Checker {
  gaps: Gaps,

  // These two sets are kept from one title to the next, to save allocating them.
  letter_fonts: List<u64>,
  completing_fonts: List<u64>,
}

spec fn Checker.fits(self, index: Index) -> Bool {
  @letter_fonts.size == @completing_fonts.size == index.coverage.width
}

// Returns whether the title is complete. If it isn't, this leaves the fonts that would complete it
// in `completing_fonts`. `position` is the title's in the catalog.
fn Checker.check(edit self, index: Index, title: Str, position: Int) -> Bool {
  proved require @fits(index) and @gaps.are_at(position)
  claim never panics
  claim terminates
  claim @gaps.follow(old @gaps, index.fonts, title, letter_count(title), position)
  claim @fits(index) and result == is_complete(index.fonts, title)
  claim result or every id: FontId {
    holds(@completing_fonts, id) == (id < index.fonts.size and completes(index.fonts, id, title))
  }

  // A font completes the title if it can draw the whole of every letter that's undrawable now.
  var has_gap = false, cutter = letters.Cutter(title)
  bit_sets.add_all(edit @completing_fonts)
  spec var done = 0
  while cutter.start < title.size {
    invariant @fits(index) and 0 <= done <= letter_count(title)
    invariant cutter.text == title and cutter.start == cuts(title)[done]
    invariant has_gap == any at in 0..done { not is_drawable(index.fonts, letter(title, at)) }
    invariant every id: FontId {
      holds(@completing_fonts, id)
        == (id < 64 * index.coverage.width and fills_gaps(index.fonts, id, title, done))
    }

    decreases title.size - cutter.start

    start = cutter.start
    text = title[start..cutter.next_cut()]
    spec before = @gaps
    bit_sets.add_all(edit @letter_fonts)
    index.keep_having(edit @letter_fonts, text)
    if not bit_sets.overlap(@letter_fonts, index.installed) {
      has_gap = true
      bit_sets.intersect(edit @completing_fonts, @letter_fonts)
      @gaps.note_undrawable(index, text, position)
    } else {
      proof drawable_text_adds_nothing(@gaps, index.fonts, text, position)
    }

    proof next_letter_is_noted(old @gaps, before, @gaps, index.fonts, title, done, position)
    spec done += 1
  }

  proof if has_gap {
    prove every id: FontId {
      fills_gaps(index.fonts, id, title, done)
        == (id < index.fonts.size and completes(index.fonts, id, title))
    } by {
      filling_gaps_completes(index.fonts, id, title)
    }
  }

  not has_gap
}

// What the titles so far are missing.
type Gaps { chars: Tally<Char>, combinations: Tally<Text> }

spec fn Gaps.are_of(self, fonts: [Font], titles: [Text]) -> Bool {
  (every char: Char {
    @chars.positions(char) == titles_with_char(fonts, titles, char)
  })
    and every text: Text {
      @combinations.positions(text) == titles_with_combination(fonts, titles, text)
    }
}

spec fn Gaps.are_at(self, position: Int) -> Bool {
  0 <= position < Int.max_value() and @chars.is_at(position) and @combinations.is_at(position)
}

fn Gaps.note_undrawable(edit self, index: Index, letter: Str, position: Int) {
  proved require @are_at(position) and not is_drawable(index.fonts, letter)
  claim never panics
  claim @are_at(position) and @add_to(old self, index.fonts, letter, position)

  var lacks_a_char = false
  spec var codes: [Int] = []
  for char in letter.chars {
    invariant @are_at(position) and codes + utf8_chars(_rest) == utf8_chars(letter)
    invariant lacks_a_char == any code in codes { is_missing(index.fonts, code) }
    invariant every other: Char {
      @chars.positions(other) == tally.with_title(
        (old @chars).positions(other),
        position,
        codes.has(Int(other)) and is_missing(index.fonts, Int(other)),
      )
    }

    spec codes = codes + [Int(char)]
    if index.has_char(char) { continue }
    lacks_a_char = true
    @chars.note(char, position)
  }

  if not lacks_a_char { @combinations.note(letter, position) }
}

// Reports on the titles that have been added so far.
pub fn Scanner.report(self) -> Report {
  claim never panics
  claim terminates
  claim result.has_right_counts(@fonts(), @added)
  claim result.lists_what_is_missing(@fonts(), @added)

  var gains = List<Gain>()
  for font, titles in @completed_by {
    invariant every gain in gains { gain.font < font and gain.titles == @completed_by[gain.font] }
    invariant every id in 0..font {
      @index.fonts[id].is_optional == gains.any(gain => gain.font == id)
    }

    invariant gains.all_distinct(gain => gain.font)

    if not bit_sets.has(@index.installed, font) { gains.push(Gain { font, titles }) }
  }

  Report {
    titles: @titles,
    incomplete_titles: @incomplete_titles,
    missing_chars: @checker.gaps.chars.worst_first(),
    missing_combinations: @checker.gaps.combinations.worst_first(),
    gains: gains.sorted_by(gain => (-gain.titles, gain.font)),
  }
}
