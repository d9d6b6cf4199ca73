// The three of Unicode's emoji properties that the package uses.

import ./properties
import ./ranges { Range }

// The characters that have a property.
pub type Property { ranges: List<Range> }
  where every later in 0..ranges.size {
    every earlier in 0..later { ranges[earlier].last < ranges[later].first }
  }

// These can be drawn as emoji, though many usually aren't, such as the digits and ©.
pub const possible: Property = find("Emoji") else panic("Unicode's emoji can't be read")

// These are drawn as emoji unless U+FE0E follows.
pub const by_default: Property =
  find("Emoji_Presentation") else panic("Unicode's emoji can't be read")

// These are pictures, such as 🎤 and ©, but not the digits, the halves of flags or the skin tones.
pub const pictures: Property =
  find("Extended_Pictographic") else panic("Unicode's emoji can't be read")

pub spec fn Property.has_code(self, code: Int) -> Bool {
  opaque

  ranges.has_code(@ranges, code)
}

pub fn Property.has(self, char: Char) -> Bool {
  claim never panics
  claim result == @has_code(Int(char))

  passed = @ranges.partition_point(range => range.last < Int(char))
  @ranges.get(passed) is some(range) and range.first <= Int(char)
}

fn find(name: Str) -> Property? { Property { ranges: try properties.ranges_of(name) } }
