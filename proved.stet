// Rules that tie several of the package's calls together.

import ./fontcover { Font, Gain, Index, count_completed, count_incomplete, is_complete, with_added }

// If a scan says that a font would complete some number of titles, then once that font is added,
// exactly that many fewer titles are split with an undrawable run.
pub fn scan_keeps_its_promise(fonts: [Font], titles: [Str], rank: Size) -> Bool {
  claim result

  index = Index(fonts)
  report = index.scan(titles)
  if count_with_gaps(index, titles) != report.incomplete_titles { return false }

  gain = report.gains.get(rank) else return true
  var added = copy fonts
  added[gain.font].is_optional = false
  proof gain_is_the_difference(fonts, gain.font, titles)
  count_with_gaps(Index(added), titles) == report.incomplete_titles - gain.titles
}

fn count_with_gaps(index: Index, titles: [Str]) -> Int {
  claim result == count_incomplete(index.fonts, titles)

  var count = 0
  for title in titles {
    if index.split(title).any(run => run.font is none) { count += 1 }
  }

  count
}

proof fn gain_is_the_difference(fonts: [Font], id: Int, titles: [Text]) {
  require 0 <= id < fonts.size
  claim count_completed(fonts, id, titles)
    == count_incomplete(fonts, titles) - count_incomplete(with_added(fonts, id), titles)

  prove every title in titles {
    if is_complete(fonts, title) { is_complete(with_added(fonts, id), title) }
  }
}
