// Which characters a font has, where that isn't plain from its ranges.
import fontcover { Font, Gain, Index, Range }
import ./model
import ./samples { app_index, avoiding, font, optional_font, pinned, shown }

test "every font can draw an invisible character" {
  expect app_index().fonts_for(each('\u{200d}', '\u{200f}', '\u{fe0f}', '\u{e0100}')).size == 7
}

test "a font is credited with a character that it lacks just if a renderer would hide it" {
  index = Index([font("Empty", "")])
  var wrong = List<Text>()
  for code in 0..=0x10_ffff {
    char = Char.of(u32(code)) else continue
    if index.fonts_for(char).has(0) != model.needs_no_glyph(char) { wrong.push(code.hex(4)) }
  }

  expect wrong == []
}

test "a Hangul filler needs a font that has it" {
  latin = font("Latin", "20-7e")
  title = "a\u{3164}b"
  expect shown(Index([latin, font("Korean", "20-7e 3131-318e")]), title) == "Korean[{title}]"
  expect shown(Index([latin]), title) == "Latin[a] ?[\u{3164}] Latin[b]"
  expect Index([latin]).scan([title]).missing_chars.map(missing => missing.what) == ['\u{3164}']
}

test "a tab or a line break needs a font that has it" {
  index = Index([font("Brand", "20-7e")])
  title = "a\tb\r\n"
  expect shown(index, title) == "Brand[a] ?[\t] Brand[b] ?[\r\n]"
  expect index.scan([title]).missing_chars.map(missing => missing.what) == ['\t', '\n', '\r']
}

test "a composed letter doesn't stand in for its parts" {
  expect shown(Index([font("Latin", "20-7e e9")]), "ée\u{301}") == "Latin[é] ?[e\u{301}]"
}

// It lists both the Thai and the Lao "am", but lacks U+0E4D and U+0ECD, which are their first
// parts.
fn trimmed() -> Font { font("Brand", "20-7e e01-e3a e40-e4c e81-ec4") }

fn with_whole_fonts(first: Font) -> Index {
  Index([first, font("Thai", "e01-e5b"), font("Lao", "e81-edf")])
}

test "an am goes to a font that has its parts" {
  index = with_whole_fonts(trimmed())
  expect shown(index, "\u{e04}\u{e33}") == "Thai[\u{e04}\u{e33}]"
  expect shown(index, "\u{e84}\u{eb3}") == "Lao[\u{e84}\u{eb3}]"
  expect shown(index, "รัก") == "Brand[รัก]"
  expect index.fonts_for('\u{e33}') == [1]
}

test "a pin doesn't hold for a title with an am whose part its font lacks" {
  index = with_whole_fonts(pinned(trimmed(), "e01-e5b"))
  expect shown(index, "รัก\u{e04}\u{e33}") == "Thai[รัก\u{e04}\u{e33}]"
}

test "an am is missing if no font has its parts, and only a font with both completes it" {
  index =
    Index([trimmed(), optional_font("Trim", "e01-e31 e33-e5b"), optional_font("Thai", "e01-e5b")])

  expect shown(index, "\u{e04}\u{e33}") == "?[\u{e04}\u{e33}]"
  report = index.scan(["\u{e04}\u{e33}", "รัก"])
  expect report.incomplete_titles == 1
  expect report.missing_chars.map(missing => missing.what) == ['\u{e33}']
  expect report.missing_combinations.is_empty()
  expect report.gains == [Gain { font: 2, titles: 1 }, Gain { font: 1, titles: 0 }]
}

test "an am is missing if it's in one font and its ring is in another" {
  index = Index([font("Vowels", "e81-eb3"), font("Ring", "ecd"), optional_font("Lao", "e81-edf")])
  title = "\u{e84}\u{eb3}"
  expect shown(index, title) == "?[{title}]"
  expect index.fonts_for('\u{eb3}') == [2]

  report = index.scan([title])
  expect report.missing_chars.map(missing => missing.what) == ['\u{eb3}']
  expect report.missing_combinations.is_empty()
  expect report.gains == [Gain { font: 2, titles: 1 }]
}

test "an am can be pinned or avoided without its parts" {
  first = font("First", "e01-e5b")
  second = font("Second", "e01-e5b")
  expect shown(Index([first, pinned(second, "e33")]), "\u{e33}") == "Second[\u{e33}]"
  expect shown(Index([avoiding(first, "e33"), second]), "\u{e33}") == "Second[\u{e33}]"
}

test "whichever am or part of one a font lacks, it has just what the model says" {
  // These are all of Thai and Lao, apart from the holes.
  var ranges = List<Range>(), first = 0xe00
  for hole in [0xe32, 0xe33, 0xe4d, 0xeb2, 0xeb3, 0xecd] {
    if each(false, true) { continue }
    if first < hole { ranges.push(Range(first, hole - 1)) }
    first = hole + 1
  }

  ranges.push(Range(first, 0xeff))

  // Ranges may be in any order, and may overlap.
  given = Font { name: "Holes", ranges: ranges.reversed() + ranges }
  index = Index([given])
  for code in 0xdff..=0xf00 {
    char = try Char.of(u32(code))
    expect index.fonts_for(char).has(0) == model.has_char(given, char)
  }
}
