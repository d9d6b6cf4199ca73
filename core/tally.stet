// Counts how many titles each missing thing appears in.

pub data Missing<T> {
  what: T,
  titles: Int,       // A title counts once, however often it has this.
  first_title: Int,  // The position in the catalog of the first of them, from 0.
}

type Sightings { titles: Int, first_title: Int, last_title: Int }

pub type Tally<T: Key + Copy + Ordered + Owned> { seen: Map<T, Sightings> }

pub fn Tally.new() -> Tally<T> { Tally { seen: Map() } }

// Everything in one title has to be noted before anything in the next.
pub fn Tally.note(edit self, what: T, title: Int) {
  edit seen =
    @seen.get_or_insert(what, Sightings { titles: 1, first_title: title, last_title: title })
  if seen.last_title != title { seen.titles += 1 }
  seen.last_title = title
}

// Lists what spoils the most titles first, and settles ties by code point.
pub fn Tally.worst_first(self) -> List<Missing<T>> {
  @seen
    .map((what, seen) => Missing { what, titles: seen.titles, first_title: seen.first_title })
    .sorted_by(missing => (-missing.titles, missing.what))
}
