// Why the planner's answer is the best one.
//
// `least_cost` is shown to be a lower bound on the changes of any plan. Each of the planner's steps
// keeps to that bound, and a more preferred font at that step would go over it.

part of planner

// Holding `font` on reaching the piece at `at` costs no more than a free choice there would.
spec fn Pieces.leads(self, at: Int, font: Int) -> Bool {
  decreases @count - at

  if at >= @count { return 0 <= font < 64 * @width }
  if @is_undrawable(at) { return @leads(at + 1, font) }
  @allows(at, font)
    and (@leads(at + 1, font)
      or every other: Size { not (@allows(at, other) and @leads(at + 1, other)) })
}

// A piece can be drawn, but not in any font that leads at the next one.
spec fn Pieces.forces_change(self, at: Int) -> Bool {
  not @is_undrawable(at) and every font: Size { not (@allows(at, font) and @leads(at + 1, font)) }
}

spec fn Pieces.fewest(self, at: Int) -> Int {
  decreases @count - at

  if at >= @count { 0 } else { @fewest(at + 1) + Int(@forces_change(at)) }
}

// The fewest changes that the pieces from `at` on need, if the font before them is `held`.
spec fn Pieces.least_cost(self, at: Int, held: Size?) -> Int {
  @fewest(at) + Int(at < @count and held is some(font) and not @leads(at, font))
}

// The same, if the piece at `at` is given `font`.
spec fn Pieces.cost_with(self, at: Int, held: Size?, font: Size) -> Int {
  Int(plans.is_change(held, font)) + @least_cost(at + 1, font)
}

spec fn Pieces.is_best_start(self, at: Int, start: Choice?) -> Bool {
  best = start else return @is_undrawable(at)
  best.changes == @fewest(at)
    and @allows(at, best.font)
    and @leads(at, best.font)
    and every font: Size {
      if font < best.font { not @leads(at, font) }
    }
}

spec fn Pieces.is_best_step(self, at: Int, held: Size?, choice: Size?) -> Bool {
  opaque

  font = choice else return @is_undrawable(at)
  @allows(at, font) and @cost_with(at, held, font) == @least_cost(at, held) and every other: Size {
    if other < font and @allows(at, other) { @cost_with(at, held, other) > @least_cost(at, held) }
  }
}

// The first `end` steps of `plan` are the best, where `held` lists the font before each piece.
spec fn Pieces.are_best_steps(self, plan: [Size?], held: [Size?], end: Int) -> Bool {
  0 <= end <= plan.size and held.size == end + 1 and held[0] is none and every at in 0..end {
    @is_best_step(at, held[at], plan[at]) and held[at + 1] == (plan[at] else held[at])
  }
}

spec fn Pieces.is_in_range(self, held: Size?) -> Bool { (held else 0) < 64 * @width }

// A font that can draw a piece needs one more change than the fewest, unless it leads.
proof fn cost_after_piece(pieces: Pieces, at: Int, font: Size) {
  require 0 <= at < pieces.count and pieces.allows(at, font)
  claim pieces.least_cost(at + 1, font) == pieces.least_cost(at, font)
}

proof fn step_is_best(pieces: Pieces, at: Int, held: Size?, best: Choice, font: Size) {
  require 0 <= at < pieces.count and pieces.is_best_start(at, best)
  require font
    == if held is some(kept)
        and (pieces.leads(at, kept) or (kept < best.font and pieces.allows(at, kept))) {
          kept
        } else {
          best.font
        }

  claim pieces.is_best_step(at, held, font)
  claim pieces.allows(at, font) and pieces.least_cost(at + 1, font) == pieces.least_cost(at, font)
}

proof fn no_plan_costs_less(pieces: Pieces, plan: [Size?], at: Int, held: Size?) {
  require pieces.fits(plan) and 0 <= at <= pieces.count and pieces.is_in_range(held)
  claim plans.changes(plan[at..], held) >= pieces.least_cost(at, held)
  decreases pieces.count - at

  if at == pieces.count { return }
  no_plan_costs_less(pieces, plan, at + 1, plan[at] else held)

  // Keeping the held font costs what was counted for it, and changing costs at least as much.
  if plan[at] is some(font) { cost_after_piece(pieces, at, font) }
}

proof fn best_steps_win(pieces: Pieces, plan: [Size?], held: [Size?], other: [Size?], at: Int) {
  require plan.size == pieces.count and pieces.are_best_steps(plan, held, plan.size)
  require pieces.fits(other) and 0 <= at <= plan.size and pieces.is_in_range(held[at])
  claim plans.changes(plan[at..], held[at]) == pieces.least_cost(at, held[at])
  claim if plans.changes(other[at..], held[at]) <= pieces.least_cost(at, held[at]) {
    plans.wins_tie(plan[at..], other[at..])
  }

  decreases plan.size - at

  if at == plan.size { return }
  prove pieces.is_best_step(at, held[at], plan[at])
  best_steps_win(pieces, plan, held, other, at + 1)
  no_plan_costs_less(pieces, other, at + 1, other[at] else held[at])
}

proof fn best_steps_make_best_plan(pieces: Pieces, plan: [Size?], held: [Size?]) {
  require plan.size == pieces.count
    and pieces.width > 0
    and pieces.are_best_steps(plan, held, plan.size)
  claim pieces.is_best(plan)

  prove every other: List<Size?> {
    if pieces.fits(other) { plans.is_as_good(plan, other) }
  } by {
    best_steps_win(pieces, plan, held, other, 0)
    no_plan_costs_less(pieces, other, 0, none)
  }
}
