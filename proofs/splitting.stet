// The lemmas behind the claims in splitting.stet.

part of fontcover

// If some font can draw the whole title, the best plan is the most preferred such font throughout.
proof fn one_font_is_best(fonts: [Font], title: Str, language: Str, plan: [FontId?], best: FontId) {
  require have_no_policy(fonts) and title.size > 0 and can_draw(fonts, best, title)
  require every id: FontId {
    if can_draw(fonts, id, title) { best <= id }
  }

  require plan.size == letter_count(title) and every font in plan { font == best }
  claim is_best_plan(fonts, title, plan, language)

  // A font that can draw the title can draw each of its letters.
  can_draw_by_letters(fonts, best, title)
  prove every at in 0..letter_count(title) {
    is_allowed(fonts, best, title, language, letter(title, at))
  } by {
    // This is why the shortcut is only for fonts with no policy.
    no_policy_allows_all(fonts, title, language, letter(title, at))
  }

  plans.steady_plan(plan, best)
  prove every other: List<FontId?> {
    if is_plan(fonts, title, other, language) { plans.is_as_good(plan, other) }
  } by {
    if other[0] is some(rival) {
      plans.steady_plan(other, rival)
      can_draw_by_letters(fonts, rival, title)
      plans.equal_plans_tie(plan, other)
    }
  }
}

// The planner was given just the fonts that each letter is allowed, so its best plan is the
// title's.
proof fn best_for_options_is_best(
  options: [u64],
  width: Width,
  fonts: [Font],
  title: Str,
  language: Str,
  plan: [FontId?],
) {
  spec planned = planner.Letters.of(options, width)

  require are_allowed_sets(options, width, fonts, title, language)
  require planned.is_best(plan) and fonts.size <= Size.max_items()

  claim is_best_plan(fonts, title, plan, language)

  prove planned.count == letter_count(title)
  prove every at in 0..planned.count {
    every id: FontId {
      planned.allows(at, id) == is_allowed(fonts, id, title, language, letter(title, at))
    }
  }

  prove every at in 0..planned.count {
    planned.is_undrawable(at) == not is_drawable(fonts, letter(title, at))
  }
}

// A byte that's inside a run has that run's font.
proof fn font_inside_run(runs: [Run], title: Str, end: Int, at: Int, offset: Int) {
  require are_runs_of(runs, title, end)
    and 0 <= at < runs.size
    and runs[at].start <= offset < runs[at].end()
  claim font_at(runs, offset) == runs[at].font and offset < end
  decreases runs.size

  if at < runs.size - 1 {
    font_inside_run(runs[..runs.size - 1], title, runs[runs.size - 1].start, at, offset)
  }
}

proof fn run_is_sound(runs: [Run], fonts: [Font], title: Str, language: Str, at: Int) {
  require is_best_split(runs, fonts, title, language) and 0 <= at < runs.size
  claim if runs[at].font is some(id) {
    can_draw(fonts, id, runs[at].text)
  } else {
    not is_drawable(fonts, runs[at].text)
  }

  run = runs[at]
  from = cuts(title).find_where(cut => cut == run.start) else 0
  to = cuts(title).find_where(cut => cut == run.end()) else 0
  prove from < to and cuts(title)[from] == run.start and cuts(title)[to] == run.end()
  prove every inside in from..to { plan_of(runs, title)[inside] == run.font } by {
    font_inside_run(runs, title, title.size, at, cuts(title)[inside])
  }

  prove plan_of(runs, title)[from] == run.font
  prove every id in 0..fonts.size {
    fonts[id].has_all(run.text)
      == every inside in from..to { fonts[id].has_all(letter(title, inside)) }
  } by {
    has_all_by_letters(fonts[id], title, from, to)
  }
}

// The rules allow only one split of a title.
proof fn best_split_is_unique(runs: [Run], other: [Run], fonts: [Font], title: Str, language: Str) {
  require is_best_split(runs, fonts, title, language)
    and is_best_split(other, fonts, title, language)
  claim runs == other

  plans.equal_plans_tie(plan_of(runs, title), plan_of(other, title))
  same_plan_gives_same_runs(runs, other, title, 0)
}

proof fn same_plan_gives_same_runs(runs: [Run], other: [Run], title: Str, at: Int) {
  require are_runs_of(runs, title, title.size) and are_runs_of(other, title, title.size)
  require plan_of(runs, title) == plan_of(other, title)
  require 0 <= at <= runs.size and at <= other.size and runs[..at] == other[..at]
  claim runs == other
  decreases runs.size - at

  if at == runs.size { return }
  run_is_no_shorter(runs, other, title, at)
  same_plan_gives_same_runs(runs, other, title, at + 1)
}

proof fn run_is_no_shorter(runs: [Run], other: [Run], title: Str, at: Int) {
  require are_runs_of(runs, title, title.size) and are_runs_of(other, title, title.size)
  require plan_of(runs, title) == plan_of(other, title)
  require 0 <= at < runs.size and at < other.size and runs[at].start == other[at].start
  claim runs[at].font == other[at].font and runs[at].end() >= other[at].end()

  prove every cut in cuts(title) {
    if cut < title.size { font_at(runs, cut) == font_at(other, cut) }
  }

  font_inside_run(runs, title, title.size, at, runs[at].start)
  font_inside_run(other, title, title.size, at, runs[at].start)
  if runs[at].end() < other[at].end() {
    font_inside_run(runs, title, title.size, at + 1, runs[at].end())
    font_inside_run(other, title, title.size, at, runs[at].end())
  }
}

// A letter has no font just if it's in a run that has none.
proof fn gaps_are_undrawable_letters(runs: [Run], fonts: [Font], title: Str, language: Str) {
  require is_best_split(runs, fonts, title, language)
  claim runs.any(run => run.font is none) == not is_complete(fonts, title)

  if runs.find_where(run => run.font is none) is some(at) {
    font_inside_run(runs, title, title.size, at, runs[at].start)
  } else {
    prove every at in 0..letter_count(title) { plan_of(runs, title)[at] is not none } by {
      no_gap_at(runs, cuts(title)[at])
    }
  }
}

proof fn no_gap_at(runs: [Run], offset: Int) {
  require runs.size > 0 and runs[0].start <= offset and every run in runs { run.font is not none }
  claim font_at(runs, offset) is not none
  decreases runs.size

  if runs.size > 1 { no_gap_at(runs[..runs.size - 1], offset) }
}
