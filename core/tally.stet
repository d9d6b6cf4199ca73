// Counts how many titles each missing thing appears in.

pub data Missing<T> {
  what: T,
  titles: Int,       // A title counts once, however often it has this.
  first_title: Int,  // The position in the catalog of the first of them, from 0.
}

// Those in the most titles are first, and ties are in order of code point.
pub spec fn are_worst_first<T: Ordered>(listed: [Missing<T>]) -> Bool {
  every later in 0..listed.size {
    every earlier in 0..later {
      listed[earlier].titles > listed[later].titles
        or (listed[earlier].titles == listed[later].titles
          and listed[earlier].what < listed[later].what)
    }
  }
}

// `positions` are those of the titles that have `what`, in order. It's listed with their number and
// the first of them, or isn't listed if there are none.
pub spec fn lists<T: Equal>(listed: [Missing<T>], what: T, positions: [Int]) -> Bool {
  (any missing in listed { missing.what == what }) == (positions.size > 0)
    and every missing in listed {
      if missing.what == what {
        missing.titles == positions.size and positions.first() == missing.first_title
      }
    }
}

type Sightings { titles: Int, first_title: Int, last_title: Int }

spec data Positions { titles: List<Int> }

pub type Tally<T: Key + Copy + Ordered + Owned> {
  seen: Map<T, Sightings>,
  noted: ProofOnly<SpecMap<T, Positions>>,  // Every title that each was noted in, for claims.
}
  claim every what: T {
    positions = @noted.get(what)?.titles else []
    if @seen.get(what) is some(seen) {
      positions.size == seen.titles
        and 0 < seen.titles <= seen.last_title + 1
        and seen.first_title == positions[0]
        and seen.last_title == positions[positions.size - 1]
    } else {
      positions.size == 0
    }
  }

// The titles that `what` has been noted in.
pub spec fn Tally.positions(self, what: T) -> [Int] { @noted.get(what)?.titles else [] }

// Nothing has been noted in a title after this one.
pub spec fn Tally.is_at(self, title: Int) -> Bool {
  every what: T { (@positions(what).last() else title) <= title }
}

// Adds `title` to `positions` if `is_noted`, unless it's already the last of them.
pub spec fn with_title(positions: [Int], title: Int, is_noted: Bool) -> [Int] {
  if is_noted and positions.last() != title { positions + [title] } else { positions }
}

pub fn Tally.new() -> Tally<T> {
  claim every what: T { result.positions(what).size == 0 }

  Tally { seen: Map(), noted: proof_only(SpecMap<T, Positions>()) }
}

// Everything in one title has to be noted before anything in the next.
pub fn Tally.note(edit self, what: T, title: Int) {
  proved require 0 <= title < Int.max_value() and @is_at(title)
  claim never panics
  claim @is_at(title)
  claim every other: T {
    @positions(other) == with_title((old self).positions(other), title, other == what)
  }

  @noted = proof_only(
    @noted.with_entry(what, Positions { titles: with_title(@positions(what), title, true) })
  )
  edit seen =
    @seen.get_or_insert(what, Sightings { titles: 1, first_title: title, last_title: title })
  if seen.last_title != title { seen.titles += 1 }
  seen.last_title = title
}

// Lists what spoils the most titles first, and settles ties by code point.
pub fn Tally.worst_first(self) -> List<Missing<T>> {
  claim never panics
  claim are_worst_first(result)
  claim every what: T { lists(result, what, @positions(what)) }

  @seen
    .map((what, seen) => Missing { what, titles: seen.titles, first_title: seen.first_title })
    .sorted_by(missing => (-missing.titles, missing.what))
}
