// Scans a catalog for what can't be drawn, and for the optional font that would help the most.

part of fontcover

pub type Missing<T> = tally.Missing<T>

// How many more titles could be drawn in full if this font alone were added.
pub data Gain { font: FontId, titles: Int }

pub data Report {
  titles: Int,
  incomplete_titles: Int,  // These have at least one undrawable run.

  // The characters that none of the app's fonts has, with those in the most titles first.
  missing_chars: List<Missing<Char>>,

  // The letters with marks, and the like, whose characters the app's fonts have, but not in any one
  // font. They're in the same order.
  missing_combinations: List<Missing<Text>>,

  // Every optional font, with the greatest gain first, and ties in order of preference.
  gains: List<Gain>,
}

// Returns the optional font that would complete the most titles, or none if none would complete
// any.
pub fn Report.best_gain(self) -> Gain? { @gains.first_where(gain => gain.titles > 0) }

// Scans a catalog that's all in memory. For one that isn't, use a Scanner.
pub fn Index.scan(self, titles: [Str]) -> Report {
  var scanner = Scanner(self)
  for title in titles { scanner.add(title) }
  scanner.report()
}

// Scans a catalog one title at a time, and keeps none of the titles.
pub type Scanner {
  index: read Index,
  titles: Int = 0,
  incomplete_titles: Int = 0,
  missing_chars: Tally<Char>,
  missing_combinations: Tally<Text>,
  completed_by: List<Int>,  // A count of titles for each font.

  // These two sets are scratch space for `check_clusters`.
  cluster_fonts: List<u64>,
  completing_fonts: List<u64>,
}
  claim @cluster_fonts.size == @completing_fonts.size == @index.coverage.width

pub fn Scanner.new(index: Index) -> Scanner {
  Scanner {
    index,
    missing_chars: Tally<Char>.new(),
    missing_combinations: Tally<Text>.new(),
    completed_by: List.filled(index.names.size, 0),
    cluster_fonts: font_sets.empty(index.coverage.width),
    completing_fonts: font_sets.empty(index.coverage.width),
  }
}

pub fn Scanner.add(edit self, title: Str) {
  if @index.coverage.best_for_all(@index.installed, title) is none { @check_clusters(title) }
  @titles += 1
}

fn Scanner.check_clusters(edit self, title: Str) {
  // A font completes the title if it can draw the whole of every cluster that's undrawable now.
  var is_complete = true
  font_sets.add_all(edit @completing_fonts)
  var rest: Size = 0
  while rest < title.size {
    invariant title.is_boundary(rest)

    cluster = title[rest..clusters.next_cut(title, rest)]
    rest += cluster.size
    font_sets.add_all(edit @cluster_fonts)
    @index.coverage.narrow(edit @cluster_fonts, cluster)
    if font_sets.overlap(@cluster_fonts, @index.installed) { continue }
    is_complete = false
    font_sets.intersect(edit @completing_fonts, @cluster_fonts)
    @note_undrawable(cluster)
  }

  if not is_complete {
    @incomplete_titles += 1
    for font in font_sets.list(@completing_fonts) { @completed_by[font] += 1 }
  }
}

fn Scanner.note_undrawable(edit self, cluster: Str) {
  var has_missing_char = false
  for char in cluster.chars {
    if font_sets.overlap(@index.coverage.fonts_for(char), @index.installed) { continue }
    has_missing_char = true
    @missing_chars.note(char, @titles)
  }

  if not has_missing_char { @missing_combinations.note(cluster, @titles) }
}

// Reports on the titles that have been added so far.
pub fn Scanner.report(self) -> Report {
  var gains = List<Gain>()
  for font, titles in @completed_by {
    if not font_sets.has(@index.installed, font) { gains.push(Gain { font, titles }) }
  }

  Report {
    titles: @titles,
    incomplete_titles: @incomplete_titles,
    missing_chars: @missing_chars.worst_first(),
    missing_combinations: @missing_combinations.worst_first(),
    gains: gains.sorted_by(gain => (-gain.titles, gain.font)),
  }
}
