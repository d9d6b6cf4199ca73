test kind_of {
  "a"                 => :plain('a')
  "e\u{301}"          => :plain('e')
  "🎉"                => :emoji('🎉')
  "🎉\u{fe0e}"        => :plain('🎉')
  "❤"                 => :plain('❤')
  "❤\u{fe0f}"         => :emoji('❤')
  "❤\u{fe0f}\u{fe0e}" => :plain('❤')
  "❤\u{200e}\u{fe0f}" => :emoji('❤')
  "1"                 => :plain('1')
  "1\u{20e3}"         => :emoji('1')
  "☝🏽"                => :emoji('☝')
  "🇯🇵"                => :emoji('🇯')
  "a\u{fe0f}"         => :plain('a')
  "a\u{20e3}"         => :plain('a')
  "a🏽"               => :plain('a')
  "\u{600}🎉"         => :plain('\u{600}')
  "\u{fe0f}"          => :invisible
  "\u{200e}\u{ad}"    => :invisible
  "\u{200e}\u{301}"   => :plain('\u{200e}')
  "\u{3164}"          => :plain('\u{3164}')
}
