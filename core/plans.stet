// What makes one plan better than another. A plan gives each letter of a title a font, or none if
// it's undrawable. These words are only for claims, and share nothing with the planner's code.

// The number of font changes in `plan`, if the font before it is `held`. A letter with no font
// isn't a change, and the letters on its two sides count as neighbors.
pub spec fn changes(plan: [Size?], held: Size?) -> Int {
  claim result >= 0

  if plan.size == 0 { return 0 }
  Int(is_change(held, plan[0])) + changes(plan[1..], plan[0] else held)
}

pub spec fn is_change(held: Size?, next: Size?) -> Bool {
  held is not none and next is not none and held != next
}

// `plan` has the more preferred font at the first letter where the two differ, if there is one.
pub spec fn wins_tie(plan: [Size?], other: [Size?]) -> Bool {
  if plan.size == 0 or other.size == 0 { return true }
  if plan[0] == other[0] { return wins_tie(plan[1..], other[1..]) }
  plan[0] is some(font) and other[0] is some(rival) and font < rival
}

// `plan` has fewer changes than `other`, or has as many and wins the tie.
pub spec fn is_as_good(plan: [Size?], other: [Size?]) -> Bool {
  changes(plan, none) < changes(other, none)
    or (changes(plan, none) == changes(other, none) and wins_tie(plan, other))
}

// A plan that begins with `font`, and has no gaps, is free of changes just if it keeps that font.
pub proof fn steady_plan(plan: [Size?], font: Size) {
  require plan.size > 0 and plan[0] == font and every choice in plan { choice is not none }
  claim changes(plan, none) == changes(plan, font)
  claim (changes(plan, font) == 0) == every choice in plan { choice == font }
  decreases plan.size

  if plan.size > 1 and plan[1] == font { steady_plan(plan[1..], font) }
}

// Each of two plans wins the tie against the other just if they're the same.
pub proof fn equal_plans_tie(plan: [Size?], other: [Size?]) {
  require plan.size == other.size
  claim (wins_tie(plan, other) and wins_tie(other, plan)) == (plan == other)
  decreases plan.size

  if plan.size > 0 { equal_plans_tie(plan[1..], other[1..]) }
}
