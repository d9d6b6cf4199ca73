// Narrows the fonts that can draw a letter to those that the designers allow it.

part of fontcover

// What the designers have asked for, beyond their order of preference.
type Policy {
  emoji_fonts: List<u64>,
  text_fonts: List<u64>,  // These are all the others.
} where text_fonts.size == emoji_fonts.size

fn Policy.new(fonts: [Font], width: Width) -> Policy {
  proved require fonts.size <= 64 * width

  var emoji_fonts = font_sets.empty(width), text_fonts = font_sets.empty(width)
  for id, font in fonts {
    if font.is_emoji {
      font_sets.add(edit emoji_fonts, id)
    } else {
      font_sets.add(edit text_fonts, id)
    }
  }

  Policy { emoji_fonts, text_fonts }
}

// Takes the fonts that can draw `cluster`, and keeps those that it's allowed.
fn Policy.keep_allowed(self, edit options: [u64], cluster: Str) {
  proved require options.size == @emoji_fonts.size

  match letter_kinds.kind_of(cluster) {
    :invisible => {}
    :emoji => prefer(edit options, @emoji_fonts)
    :plain(_) => prefer(edit options, @text_fonts)
  }
}

// Keeps just the fonts that are in `wanted`, unless that would leave none.
fn prefer(edit options: [u64], wanted: [u64]) {
  proved require options.size == wanted.size

  if font_sets.overlap(options, wanted) { font_sets.intersect(edit options, wanted) }
}
