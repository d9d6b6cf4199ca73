test "the longest first run doesn't win a tie" {
  expect choose_fonts([0b011, 0b110, 0b100], 1) == [some(0), some(2), some(2)]
}

test "a font carries on past a letter that nothing can draw" {
  expect choose_fonts([0b11, 0, 0b10], 1) == [some(1), none, some(1)]
}

// Lists every way to give each letter one of its fonts, and takes the best.
fn best_by_trying_all(letters: [List<Size>]) -> List<Size> {
  var ways: List<List<Size>> = [[]]
  for fonts in letters { ways = ways.flat_map(way => fonts.map(font => way + [font])) }
  ways.min_by(way => (way.chunks_by(font => font).size, way)) else panic("a letter has no font")
}

test "every title of up to five letters in three fonts gets the best of all answers" {
  fonts: List<Size> = [5, 63, 64]  // These are in two words.
  for count in 0..=5 {
    for pattern in 0..1 << (3 * count) {
      var letters = List.filled(count, List<Size>()), options = List.filled(2 * count, u64(0))
      for bit in 0..3 * count {
        if ((pattern >> bit) & 1) == 0 { continue }
        letters[bit / 3].push(fonts[bit % 3])
        bit_sets.add(edit options.chunk(bit / 3, 2), fonts[bit % 3])
      }

      chosen = choose_fonts(options, 2)
      expect chosen.map(font => font is none) == letters.map(letter => letter.is_empty())
      expect chosen.filter_map(font => font)
        == best_by_trying_all(letters.filter(letter => not letter.is_empty()))
    }
  }
}
