// Chooses a font for each piece of a title, given the set of fonts that can draw each one.
//
// Making every run as long as it can be gives the fewest changes, but doesn't follow the order of
// preference. For the sets {A, B}, {B, C}, {C} it gives B B C, where A C C is as short and begins
// with a better font. So one pass goes backward to find how many changes each piece has ahead of
// it, and another goes forward and takes the best font that costs no more than that.

import ./font_sets { Width }

// A font for a piece, with the fewest changes that the rest of the title then needs.
type Choice { font: Size, changes: Int }

// `options` has one set for each piece, end to end. The answer has the fewest changes, and of all
// such answers, has the more preferred font at the first piece where they differ. A piece whose set
// is empty gets none, and has no effect on the others.
pub fn choose_fonts(options: [u64], width: Width) -> List<Size?> {
  require options.size % width == 0
  claim result.size == options.size / width

  // A piece never gets a font that can't draw it, and never goes without if it has one.
  tested claim every piece, choice in result {
    fonts = options.chunk(piece, width)
    if choice is some(font) { font_sets.has(fonts, font) } else { font_sets.is_empty(fonts) }
  }

  starts = best_starts(options, width)
  var chosen = List<Size?>.filled(starts.size, none), current: Choice? = none
  for piece, start in starts {
    best = start else continue
    fonts = options.chunk(piece, width)
    choice = if current is some(held) and should_keep(held, best, fonts) { held } else { best }
    chosen[piece] = choice.font
    current = choice
  }

  chosen
}

// With no change to spare, the font that's held has to go on, and is known to be able to. With one
// to spare, it goes on for as long as it can draw and is preferred.
fn should_keep(held: Choice, best: Choice, fonts: [u64]) -> Bool {
  held.changes == best.changes or (held.font < best.font and font_sets.has(fonts, held.font))
}

// Returns the choice that each piece would get if the title began there.
fn best_starts(options: [u64], width: Width) -> List<Choice?> {
  var starts = List<Choice?>.filled(options.size / width, none)

  // The leaders are the fonts that need only `changes` changes. Any other font that can draw the
  // piece needs exactly one more, so there's no need to keep a count for each font.
  var leaders = List.filled(width, u64.max_value()), changes = 0
  for piece in reverse 0..starts.size {
    fonts = options.chunk(piece, width)
    if font_sets.is_empty(fonts) { continue }
    font_sets.intersect(edit leaders, fonts)
    if font_sets.is_empty(leaders) {
      leaders.copy_from(fonts)
      changes += 1
    }

    starts[piece] = font_sets.most_preferred(leaders).map(font => Choice { font, changes })
  }

  starts
}
