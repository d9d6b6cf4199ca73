// Reads Unicode's properties as ranges, for the tables that are made when the package is built.

import unicode
import ./ranges { Range }

// Returns the characters that have the property, or none if Unicode's table of it can't be read.
pub fn ranges_of(name: Str) -> List<Range>? {
  claim if result is some(listed) {
    every later in 0..listed.size {
      every earlier in 0..later { listed[earlier].last < listed[later].first }
    }
  }

  ends = try unicode.property_ranges(name)
  var found = List<Range>()
  for pair in ends.chunks(2) {
    [first, last] = pair else return none
    if found.any(earlier => earlier.last >= first) { return none }
    found.push(Range(first, last) catch _ { return none })
  }

  found
}
