// Splits a title into runs that each have one font.

part of fontcover

pub data Run {
  text: Str,      // This borrows the title.
  start: Size,    // Where the text begins in the title, in bytes.
  font: FontId?,  // This is none if the text is undrawable.
}

// Splits `title` with the fewest font changes, giving each letter a font that the pins, avoided
// ranges and emoji fonts allow it, and never an optional one. Of two splits that tie, the winner
// has the more preferred font at the first letter where they differ. `language` is the title's,
// such as "ja" or "zh-Hant", and decides which pins apply.
//
// A letter and its marks are never parted. If no one font has them all, they go in a run with no
// font, which doesn't count as a change.
pub fn Index.split(self, title: Str, language: Str = "") -> List<Run> {
  from title
  claim never panics
  claim terminates
  claim joined(result) == title.bytes
  claim is_best_split(result, @fonts, title, language)

  // A title has an undrawable run just if a scan would count it as incomplete.
  claim result.any(run => run.font is none) == not is_complete(@fonts, title)

  // The shortcut never changes the answer.
  claim if @split_by_letter(title, language) returns long_way { result == long_way }

  // No run gets a font that would show a box for a missing glyph, or goes without if one would do.
  claim every run in result {
    if run.font is some(id) {
      can_draw(@fonts, id, run.text)
    } else {
      not is_drawable(@fonts, run.text)
    }
  }

  // Nobody sees an accent that has come off its letter.
  claim every run in result { run.start == 0 or not letters.is_mark_next(title, run.start) }

  runs = @split_in_one_font(title, language) else @split_by_letter(title, language)
  proof gaps_are_undrawable_letters(runs, @fonts, title, language)
  prove every other: List<Run> {
    if is_best_split(other, @fonts, title, language) { runs == other }
  } by {
    best_split_is_unique(runs, other, @fonts, title, language)
  }

  prove every at, run in runs {
    if run.font is some(id) {
      can_draw(@fonts, id, run.text)
    } else {
      not is_drawable(@fonts, run.text)
    }
  } by {
    run_is_sound(runs, @fonts, title, language, at)
  }

  runs
}

// Most titles fit one font, and then it doesn't matter where their letters are, unless
// there's a policy that may not allow one of them that font.
inline fn Index.split_in_one_font(self, title: Str, language: Str) -> List<Run>? {
  from title
  claim never panics
  claim if result is some(runs) {
    joined(runs) == title.bytes and is_best_split(runs, @fonts, title, language)
  }

  if title.is_empty() { return some([]) }
  if @policy is not none { return none }
  font = try @best_font_for(title)
  runs: List<Run> = [Run { text: title, start: 0, font }]
  proof one_font_is_best(@fonts, title, language, plan_of(runs, title), font)
  runs
}

// Finds the title's letters and the fonts that each is allowed, and chooses among those.
fn Index.split_by_letter(self, title: Str, language: Str) -> List<Run> {
  from title
  claim never panics
  claim terminates
  claim joined(result) == title.bytes and is_best_split(result, @fonts, title, language)

  ends = letters.ends(title)
  options = @allowed_fonts(title, ends, language)
  plan = planner.choose_fonts(options, @coverage.width)
  proof best_for_options_is_best(options, @coverage.width, @fonts, title, language, plan)
  join_runs(title, ends, plan)
}

// Takes where each letter of the title ends and its font, and joins neighbors that have the same
// one.
fn join_runs(title: Str, ends: [Size], fonts: [FontId?]) -> List<Run> {
  from title
  proved require are_ends(ends, title) and fonts.size == ends.size
  claim never panics
  claim joined(result) == title.bytes and are_runs_of(result, title, title.size)
  claim plan_of(result, title) == fonts

  var runs = List<Run>(), start = 0
  spec var first = 0  // The first letter that isn't in a run yet.
  for done, font in fonts {
    invariant 0 <= first <= done and start == cuts(title)[first]
    invariant joined(runs) == title.bytes[..start] and are_runs_of(runs, title, start)
    invariant every at in 0..first { font_at(runs, cuts(title)[at]) == fonts[at] }
    invariant if done == fonts.size {
      first == done
    } else {
      (every at in first..done { fonts[at] == fonts[done] })
        and (runs.size == 0 or runs[runs.size - 1].font != fonts[done])
    }

    if done + 1 < fonts.size and fonts[done + 1] == font { continue }
    runs.push(Run { text: title[start..ends[done]], start, font })
    start = ends[done]
    spec first = done + 1
  }

  runs
}
