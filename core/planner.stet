// Chooses a font for each piece of a title, given the set of fonts that can draw each one.
//
// Making every run as long as it can be gives the fewest changes, but doesn't follow the order of
// preference. For the sets {A, B}, {B, C}, {C} it gives B B C, where A C C is as short and begins
// with a better font. So one pass goes backward to find how many changes each piece has ahead of
// it, and another goes forward and takes the best font that costs no more than that.

part proofs/planner

import ./font_sets { Width, holds }
import ./plans

// A font for a piece, with the fewest changes that the rest of the title then needs.
type Choice { font: Size, changes: Int }

// The planner's input, as claims see it.
pub spec data Pieces { options: List<u64>, width: Int, count: Int }

pub spec fn Pieces.of(options: [u64], width: Width) -> Pieces {
  Pieces { options, width, count: options.size / width }
}

pub spec fn Pieces.allows(self, at: Int, font: Int) -> Bool {
  opaque

  claim if result { 0 <= font < 64 * @width }

  holds(font_sets.nth(@options, @width, at), font)
}

pub spec fn Pieces.is_undrawable(self, at: Int) -> Bool {
  every font: Size { not @allows(at, font) }
}

// A piece never gets a font that can't draw it, and never goes without if it has one.
pub spec fn Pieces.fits(self, plan: [Size?]) -> Bool {
  plan.size == @count and every at, choice in plan {
    if choice is some(font) { @allows(at, font) } else { @is_undrawable(at) }
  }
}

pub spec fn Pieces.is_best(self, plan: [Size?]) -> Bool {
  @fits(plan) and every other: List<Size?> {
    if @fits(other) { plans.is_as_good(plan, other) }
  }
}

// `options` has one set for each piece, end to end. The answer has the fewest changes, and of all
// such answers, has the more preferred font at the first piece where they differ. A piece whose set
// is empty gets none, and has no effect on the others.
pub fn choose_fonts(options: [u64], width: Width) -> List<Size?> {
  spec pieces = Pieces.of(options, width)

  require options.size % width == 0
  claim never panics
  claim terminates
  claim result.size == options.size / width
  claim pieces.is_best(result)

  starts = best_starts(options, width)
  var chosen = List<Size?>.filled(starts.size, none), current: Choice? = none
  spec var held_before: [Size?] = [none]
  for piece, start in starts {
    // Each choice so far was the best, given the font before it.
    invariant pieces.are_best_steps(chosen, held_before, piece)
    invariant held_before[piece] == current?.font and pieces.is_in_range(current?.font)
    invariant if current is some(held) { held.changes == pieces.least_cost(piece, held.font) }

    if start is some(best) {
      fonts = options_for(options, width, piece)
      choice = if current is some(held) and should_keep(held, best, fonts) { held } else { best }
      proof step_is_best(pieces, piece, current?.font, best, choice.font)
      chosen[piece] = choice.font
      current = choice
    }

    spec held_before = held_before + [current?.font]
  }

  proof best_steps_make_best_plan(pieces, chosen, held_before)
  chosen
}

inline fn options_for(options: [u64], width: Width, piece: Size) -> [u64] {
  proved require piece < options.size / width
  claim never panics
  claim result.size == width
  claim every font: Size {
    holds(result, font) == Pieces.of(options, width).allows(piece, font)
  }

  options.chunk(piece, width)
}

// With no change to spare, the font that's held has to go on, and is known to be able to. With one
// to spare, it goes on for as long as it can draw and is preferred.
fn should_keep(held: Choice, best: Choice, fonts: [u64]) -> Bool {
  held.changes == best.changes or (held.font < best.font and font_sets.has(fonts, held.font))
}

// Returns the choice that each piece would get if the title began there.
fn best_starts(options: [u64], width: Width) -> List<Choice?> {
  spec pieces = Pieces.of(options, width)

  claim never panics
  claim terminates
  claim result.size == pieces.count
    and every at, start in result { pieces.is_best_start(at, start) }

  var starts = List<Choice?>.filled(options.size / width, none)

  // The leaders are the fonts that need only `changes` changes. Any other font that can draw the
  // piece needs exactly one more, so there's no need to keep a count for each font.
  var leaders = font_sets.empty(width), changes = 0
  font_sets.add_all(edit leaders)
  for piece in reverse 0..starts.size {
    invariant starts.size == pieces.count and leaders.size == width
    invariant changes == pieces.fewest(piece) and 0 <= changes <= starts.size - piece
    invariant every font: Size { holds(leaders, font) == pieces.leads(piece, font) }
    invariant every at, start in starts {
      if at < piece { start is none } else { pieces.is_best_start(at, start) }
    }

    fonts = options_for(options, width, piece)
    if font_sets.is_empty(fonts) { continue }

    prove not pieces.is_undrawable(piece)
    font_sets.intersect(edit leaders, fonts)
    if font_sets.is_empty(leaders) {
      // No font that leads at the next piece can draw this one.
      prove pieces.forces_change(piece)
      leaders.copy_from(fonts)
      changes += 1
    }

    starts[piece] = font_sets.most_preferred(leaders).map(font => Choice { font, changes })
  }

  starts
}
