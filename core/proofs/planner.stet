// Why the planner's answer is the best one.
//
// `least_cost` is shown to be a lower bound on the changes of any plan. Each of the planner's steps
// keeps to that bound, and a more preferred font at that step would go over it.

part of planner

// Holding `font` on reaching the letter at `at` costs no more than a free choice there would.
spec fn Letters.leads(self, at: Int, font: Int) -> Bool {
  decreases @count - at

  if at >= @count { return 0 <= font < 64 * @width }
  if @is_undrawable(at) { return @leads(at + 1, font) }
  @allows(at, font)
    and (@leads(at + 1, font)
      or every other: Size { not (@allows(at, other) and @leads(at + 1, other)) })
}

// A letter can be drawn, but not in any font that leads at the next one.
spec fn Letters.forces_change(self, at: Int) -> Bool {
  not @is_undrawable(at) and every font: Size { not (@allows(at, font) and @leads(at + 1, font)) }
}

spec fn Letters.fewest(self, at: Int) -> Int {
  decreases @count - at

  if at >= @count { 0 } else { @fewest(at + 1) + Int(@forces_change(at)) }
}

// The fewest changes that the letters from `at` on need, if the font before them is `held`.
spec fn Letters.least_cost(self, at: Int, held: Size?) -> Int {
  @fewest(at) + Int(at < @count and held is some(font) and not @leads(at, font))
}

// The same, if the letter at `at` is given `font`.
spec fn Letters.cost_with(self, at: Int, held: Size?, font: Size) -> Int {
  Int(plans.is_change(held, font)) + @least_cost(at + 1, font)
}

spec fn Letters.is_best_start(self, at: Int, start: Choice?) -> Bool {
  best = start else return @is_undrawable(at)
  best.changes == @fewest(at)
    and @allows(at, best.font)
    and @leads(at, best.font)
    and every font: Size {
      if font < best.font { not @leads(at, font) }
    }
}

spec fn Letters.is_best_step(self, at: Int, held: Size?, choice: Size?) -> Bool {
  opaque

  font = choice else return @is_undrawable(at)
  @allows(at, font) and @cost_with(at, held, font) == @least_cost(at, held) and every other: Size {
    if other < font and @allows(at, other) { @cost_with(at, held, other) > @least_cost(at, held) }
  }
}

// The first `end` steps of `plan` are the best, where `held` lists the font before each letter.
spec fn Letters.are_best_steps(self, plan: [Size?], held: [Size?], end: Int) -> Bool {
  0 <= end <= plan.size and held.size == end + 1 and held[0] is none and every at in 0..end {
    @is_best_step(at, held[at], plan[at]) and held[at + 1] == (plan[at] else held[at])
  }
}

spec fn Letters.is_in_range(self, held: Size?) -> Bool { (held else 0) < 64 * @width }

// A font that can draw a letter needs one more change than the fewest, unless it leads.
proof fn cost_after_letter(letters: Letters, at: Int, font: Size) {
  require 0 <= at < letters.count and letters.allows(at, font)
  claim letters.least_cost(at + 1, font) == letters.least_cost(at, font)
}

proof fn step_is_best(letters: Letters, at: Int, held: Size?, best: Choice, font: Size) {
  require 0 <= at < letters.count and letters.is_best_start(at, best)
  require font
    == if held is some(kept)
        and (letters.leads(at, kept) or (kept < best.font and letters.allows(at, kept))) {
          kept
        } else {
          best.font
        }

  claim letters.is_best_step(at, held, font)
  claim letters.allows(at, font)
    and letters.least_cost(at + 1, font) == letters.least_cost(at, font)
}

proof fn no_plan_costs_less(letters: Letters, plan: [Size?], at: Int, held: Size?) {
  require letters.fits(plan) and 0 <= at <= letters.count and letters.is_in_range(held)
  claim plans.changes(plan[at..], held) >= letters.least_cost(at, held)
  decreases letters.count - at

  if at == letters.count { return }
  no_plan_costs_less(letters, plan, at + 1, plan[at] else held)

  // Keeping the held font costs what was counted for it, and changing costs at least as much.
  if plan[at] is some(font) { cost_after_letter(letters, at, font) }
}

proof fn best_steps_win(letters: Letters, plan: [Size?], held: [Size?], other: [Size?], at: Int) {
  require plan.size == letters.count and letters.are_best_steps(plan, held, plan.size)
  require letters.fits(other) and 0 <= at <= plan.size and letters.is_in_range(held[at])
  claim plans.changes(plan[at..], held[at]) == letters.least_cost(at, held[at])
  claim if plans.changes(other[at..], held[at]) <= letters.least_cost(at, held[at]) {
    plans.wins_tie(plan[at..], other[at..])
  }

  decreases plan.size - at

  if at == plan.size { return }
  prove letters.is_best_step(at, held[at], plan[at])
  best_steps_win(letters, plan, held, other, at + 1)
  no_plan_costs_less(letters, other, at + 1, other[at] else held[at])
}

proof fn best_steps_make_best_plan(letters: Letters, plan: [Size?], held: [Size?]) {
  require plan.size == letters.count
    and letters.width > 0
    and letters.are_best_steps(plan, held, plan.size)
  claim letters.is_best(plan)

  prove every other: List<Size?> {
    if letters.fits(other) { plans.is_as_good(plan, other) }
  } by {
    best_steps_win(letters, plan, held, other, 0)
    no_plan_costs_less(letters, other, 0, none)
  }
}
