// The promises to users that tie several of the package's calls together. Their lemmas are in
// proofs/proved.stet.

part proofs/proved

import ./fontcover {
  Font, Gain, Index, can_draw, completes, count_completed, count_incomplete, is_complete,
  is_allowed, is_drawable, is_left, is_missing, is_willing, letter, plan_of, titles_with_char,
  titles_with_combination, with_added,
}
import ./core/letter_kinds

// If a scan says that a font would complete some number of titles, then once that font is added,
// exactly that many fewer titles are split with an undrawable run.
pub fn scan_keeps_its_promise(fonts: [Font], titles: [Str], rank: Size) -> Bool {
  claim result

  index = Index(fonts)
  report = index.scan(titles)
  if count_with_gaps(index, titles) != report.incomplete_titles { return false }

  gain = report.gains.get(rank) else return true
  var added = copy fonts
  added[gain.font].is_optional = false
  proof gain_is_the_difference(fonts, gain.font, titles)
  count_with_gaps(Index(added), titles) == report.incomplete_titles - gain.titles
}

fn count_with_gaps(index: Index, titles: [Str]) -> Int {
  claim result == count_incomplete(index.fonts, titles)

  var count = 0
  for title in titles {
    if index.split(title).any(run => run.font is none) { count += 1 }
  }

  count
}

// The two lists may differ in their pins, their avoided ranges and their emoji fonts.
spec fn are_same_fonts(fonts: [Font], others: [Font]) -> Bool {
  fonts.size == others.size and every id, font in fonts {
    font.ranges == others[id].ranges and font.is_optional == others[id].is_optional
  }
}

// Pins, languages, avoided ranges and emoji fonts never change which letters are undrawable.
pub proof fn policy_changes_no_gap(
  fonts: [Font],
  others: [Font],
  title: Str,
  language: Str,
  other_language: Str,
) {
  require are_same_fonts(fonts, others)
  claim have_same_gaps(
    plan_of(Index(fonts).split(title, language), title),
    plan_of(Index(others).split(title, other_language), title),
  )

  same_fonts_draw_alike(fonts, others, title)
}

spec fn have_same_gaps(plan: [Size?], other: [Size?]) -> Bool {
  plan.size == other.size and every at, font in plan { (font is none) == (other[at] is none) }
}

// Nor do they change a scan: all of its report is just as right for the other fonts.
pub proof fn policy_changes_no_scan(fonts: [Font], others: [Font], titles: [Str]) {
  require are_same_fonts(fonts, others)
  claim Index(fonts).scan(titles).has_right_counts(others, titles)
  claim Index(fonts).scan(titles).lists_what_is_missing(others, titles)

  same_fonts_count_alike(fonts, others, titles)
  prove every id in 0..fonts.size {
    count_completed(fonts, id, titles) == count_completed(others, id, titles)
  } by {
    same_fonts_gain_alike(fonts, others, id, titles)
  }

  same_fonts_miss_same_chars(fonts, others, titles)
  same_fonts_miss_same_combinations(fonts, others, titles)
}

// Whatever is pinned, nobody sees a text font's black heart if an emoji font has the red one,
// unless that font avoids it and another doesn't.
pub proof fn emoji_keep_their_color(
  fonts: [Font],
  title: Str,
  language: Str,
  at: Size,
  color: Size,
) {
  require letter_kinds.is_emoji(letter(title, at))
  require can_draw(fonts, color, letter(title, at)) and fonts[color].is_emoji
  require is_willing(fonts, color, letter(title, at))
    or every id in 0..fonts.size { not is_willing(fonts, id, letter(title, at)) }
  claim plan_of(Index(fonts).split(title, language), title)[at] is some(id) and fonts[id].is_emoji

  emoji_are_allowed_color(fonts, title, language, letter(title, at), color)
}

// Nobody sees a letter in a font that avoids it, if another font would draw it, unless it's pinned
// to that font.
pub proof fn avoided_letters_go_elsewhere(
  fonts: [Font],
  title: Str,
  language: Str,
  at: Size,
  bad: Size,
  good: Size,
) {
  spec text = letter(title, at)

  require bad < fonts.size and fonts[bad].avoids_letter(text)
  require can_draw(fonts, good, text) and not fonts[good].avoids_letter(text)
  require every pin in fonts[bad].pins {
    not (pin.covers(text) and pin.holds_for(fonts, bad, title, language))
  }

  claim plan_of(Index(fonts).split(title, language), title)[at] is some(id) and id != bad

  prove not is_allowed(fonts, bad, title, language, text)
}

// Nobody sees a box for half of a Thai or Lao "am", whatever is pinned or avoided.
pub proof fn am_is_drawn_whole(fonts: [Font], title: Str, language: Str) {
  claim every run in Index(fonts).split(title, language) {
    if run.font is some(id) and utf8_chars(run.text).has(0xe33) {
      fonts[id].lists(0xe33) and fonts[id].lists(0xe4d) and fonts[id].lists(0xe32)
    }
  }

  claim every run in Index(fonts).split(title, language) {
    if run.font is some(id) and utf8_chars(run.text).has(0xeb3) {
      fonts[id].lists(0xeb3) and fonts[id].lists(0xecd) and fonts[id].lists(0xeb2)
    }
  }
}
