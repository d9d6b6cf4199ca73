// Splits a title into runs that each have one font.

part of fontcover

pub data Run {
  text: Str,      // This borrows the title.
  start: Size,    // Where the text begins in the title, in bytes.
  font: FontId?,  // This is none if the text is undrawable.
}

// Splits `title` with the fewest font changes, using only the fonts that aren't optional. Of two
// splits that tie, the winner has the more preferred font at the first letter where they differ.
//
// A letter and its marks are never parted. If no one font has them all, they go in a run with no
// font, which doesn't count as a change.
pub fn Index.split(self, title: Str) -> List<Run> {
  from title
  claim joined(result) == title.bytes

  if title.is_empty() { return [] }

  // Most titles fit one font, and then it doesn't matter where their clusters are.
  if @coverage.best_for_all(@installed, title) is some(font) {
    return [Run { text: title, start: 0, font }]
  }

  @split_by_cluster(title)
}

fn Index.split_by_cluster(self, title: Str) -> List<Run> {
  from title
  claim joined(result) == title.bytes

  var ends = List<Size>(), options = List<u64>()
  most_clusters = title.char_count()
  ends.reserve(most_clusters)
  options.reserve(most_clusters * @coverage.width)
  var start: Size = 0
  while start < title.size {
    invariant start == (ends.last() else 0) and title.is_boundary(start)
    invariant options.size == ends.size * @coverage.width

    end = clusters.next_cut(title, start)
    ends.push(end)
    options.extend(@installed)
    @coverage.narrow(edit options.last_items(@coverage.width), title[start..end])
    start = end
  }

  join_runs(title, ends, planner.choose_fonts(options, @coverage.width))
}

// Takes where each piece of the title ends and its font, and joins neighbors that have the same
// one.
fn join_runs(title: Str, ends: [Size], fonts: [FontId?]) -> List<Run> {
  from title
  proved require ends.size == fonts.size and (ends.last() else 0) == title.size
  claim joined(result) == title.bytes

  var runs = List<Run>(), start = 0
  for piece, font in fonts {
    invariant 0 <= start <= title.size and joined(runs) == title.bytes[..start]

    if piece + 1 < fonts.size and fonts[piece + 1] == font { continue }
    runs.push(Run { text: title[start..ends[piece]], start, font })
    start = ends[piece]
  }

  runs
}

// The runs' texts, end to end.
pub spec fn joined(runs: [Run]) -> [u8] {
  last = runs.last() else return []
  joined(runs[..runs.size - 1]) + last.text.bytes
}
