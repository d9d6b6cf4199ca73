import ./letters { Cutter }

// `kind_of` is only ever given one letter, so each case has to be one.
fn kind_of_letter(letter: Str) -> Kind {
  var cutter = Cutter(letter)
  expect cutter.next_cut() == letter.size
  kind_of(letter)
}

test kind_of_letter {
  "a"                 => :plain('a')
  "e\u{301}"          => :plain('e')
  "🎉"                => :emoji('🎉')
  "🎉\u{fe0e}"        => :plain('🎉')
  "❤"                 => :plain('❤')
  "❤\u{fe0f}"         => :emoji('❤')
  "❤\u{fe0f}\u{fe0e}" => :plain('❤')
  "❤\u{200e}\u{fe0f}" => :emoji('❤')
  "1"                 => :plain('1')
  "1\u{20e3}"         => :emoji('1')
  "☝🏽"                => :emoji('☝')
  "🇯🇵"                => :emoji('🇯')
  "a\u{fe0f}"         => :plain('a')
  "a\u{20e3}"         => :plain('a')
  "🏽"                => :emoji('🏽')
  "\u{600}☝🏽"         => :plain('\u{600}')
  "\u{600}🎉"         => :plain('\u{600}')
  "\u{fe0f}"          => :invisible
  "\u{200e}\u{ad}"    => :invisible
  "\u{200e}\u{301}"   => :plain('\u{200e}')
  "\u{3164}"          => :plain('\u{3164}')
}
