// Chooses a font for each letter of a title, given the set of fonts that can draw each one.
//
// Making every run as long as it can be gives the fewest changes, but doesn't follow the order of
// preference. For the sets {A, B}, {B, C}, {C} it gives B B C, where A C C is as short and begins
// with a better font. So one pass goes backward to find how many changes each letter has ahead of
// it, and another goes forward and takes the best font that costs no more than that.

part proofs/planner

import ./bit_sets { Width, holds }
import ./plans

// A font for a letter, with the fewest changes that the rest of the title then needs.
type Choice { font: Size, changes: Int }

// The planner's input, as claims see it.
pub spec data Letters { options: List<u64>, width: Int, count: Int }

pub spec fn Letters.of(options: [u64], width: Width) -> Letters {
  Letters { options, width, count: options.size / width }
}

pub spec fn Letters.allows(self, at: Int, font: Int) -> Bool {
  opaque

  claim if result { 0 <= font < 64 * @width }

  holds(bit_sets.nth(@options, @width, at), font)
}

pub spec fn Letters.is_undrawable(self, at: Int) -> Bool {
  every font: Size { not @allows(at, font) }
}

// A letter never gets a font that can't draw it, and never goes without if it has one.
pub spec fn Letters.fits(self, plan: [Size?]) -> Bool {
  plan.size == @count and every at, choice in plan {
    if choice is some(font) { @allows(at, font) } else { @is_undrawable(at) }
  }
}

pub spec fn Letters.is_best(self, plan: [Size?]) -> Bool {
  @fits(plan) and every other: List<Size?> {
    if @fits(other) { plans.is_as_good(plan, other) }
  }
}

// `options` has one set for each letter, end to end. The answer has the fewest changes, and of all
// such answers, has the more preferred font at the first letter where they differ. A letter whose
// set is empty gets none, and has no effect on the others.
pub fn choose_fonts(options: [u64], width: Width) -> List<Size?> {
  spec letters = Letters.of(options, width)

  require options.size % width == 0
  claim never panics
  claim terminates
  claim result.size == options.size / width
  claim letters.is_best(result)

  starts = best_starts(options, width)
  var chosen = List<Size?>.filled(starts.size, none), current: Choice? = none
  spec var held_before: [Size?] = [none]
  for letter, start in starts {
    // Each choice so far was the best, given the font before it.
    invariant letters.are_best_steps(chosen, held_before, letter)
    invariant held_before[letter] == current?.font and letters.is_in_range(current?.font)
    invariant if current is some(held) { held.changes == letters.least_cost(letter, held.font) }

    if start is some(best) {
      fonts = options_for(options, width, letter)
      choice = if current is some(held) and should_keep(held, best, fonts) { held } else { best }
      proof step_is_best(letters, letter, current?.font, best, choice.font)
      chosen[letter] = choice.font
      current = choice
    }

    spec held_before = held_before + [current?.font]
  }

  proof best_steps_make_best_plan(letters, chosen, held_before)
  chosen
}

inline fn options_for(options: [u64], width: Width, letter: Size) -> [u64] {
  proved require letter < options.size / width
  claim never panics
  claim result.size == width
  claim every font: Size {
    holds(result, font) == Letters.of(options, width).allows(letter, font)
  }

  options.chunk(letter, width)
}

// With no change to spare, the font that's held has to go on, and is known to be able to. With one
// to spare, it goes on for as long as it can draw and is preferred.
fn should_keep(held: Choice, best: Choice, fonts: [u64]) -> Bool {
  held.changes == best.changes or (held.font < best.font and bit_sets.has(fonts, held.font))
}

// Returns the choice that each letter would get if the title began there.
fn best_starts(options: [u64], width: Width) -> List<Choice?> {
  spec letters = Letters.of(options, width)

  claim never panics
  claim terminates
  claim result.size == letters.count
    and every at, start in result { letters.is_best_start(at, start) }

  var starts = List<Choice?>.filled(options.size / width, none)

  // The leaders are the fonts that need only `changes` changes. Any other font that can draw the
  // letter needs exactly one more, so there's no need to keep a count for each font.
  var leaders = bit_sets.empty(width), changes = 0
  bit_sets.add_all(edit leaders)
  for letter in reverse 0..starts.size {
    invariant starts.size == letters.count and leaders.size == width
    invariant changes == letters.fewest(letter) and 0 <= changes <= starts.size - letter
    invariant every font: Size { holds(leaders, font) == letters.leads(letter, font) }

    // The letters that have been passed have their answers.
    invariant every at, start in starts {
      if at < letter { start is none } else { letters.is_best_start(at, start) }
    }

    fonts = options_for(options, width, letter)
    if bit_sets.is_empty(fonts) { continue }

    // So this letter counts toward the changes.
    prove not letters.is_undrawable(letter)
    bit_sets.intersect(edit leaders, fonts)
    if bit_sets.is_empty(leaders) {
      // No font that leads at the next letter can draw this one.
      prove letters.forces_change(letter)
      leaders.copy_from(fonts)
      changes += 1
    }

    starts[letter] = bit_sets.lowest(leaders).map(font => Choice { font, changes })
  }

  starts
}
