// Ranges of code points, which are how a font says what it can draw.

pub const last_code_point = 0x10_ffff

pub type CodePoint = Int where 0 <= it <= last_code_point

// The code points from `first` to `last`, including both.
pub data Range { first: CodePoint, last: CodePoint } where first <= last

pub spec fn has_code(ranges: [Range], code: Int) -> Bool {
  any range in ranges { range.first <= code <= range.last }
}

pub fn has(ranges: [Range], code: CodePoint) -> Bool {
  claim result == has_code(ranges, code)

  ranges.any(range => range.first <= code <= range.last)
}

// Returns ranges with the same code points, apart from `hole`.
pub fn without(ranges: [Range], hole: CodePoint) -> List<Range> {
  claim never panics
  claim every code: Int {
    has_code(result, code) == (has_code(ranges, code) and code != hole)
  }

  var kept = List<Range>()
  for range in ranges {
    if range.first < hole {
      kept.push(Range { ..range, last: min(range.last, hole - 1) })
    }

    if range.last > hole {
      kept.push(Range { ..range, first: max(range.first, hole + 1) })
    }
  }

  kept
}

// `written` is the range that was refused, as it was given.
pub data InvalidRange { written: Text }

InvalidRange is Shown {
  fn text(self) -> Text { "{@written} isn't a range of code points" }
}

// Makes a range from numbers that haven't been checked, such as those in a font file.
pub fn Range.new(first: Int, last: Int) -> Range fails InvalidRange {
  claim never panics
  claim succeeds == (0 <= first <= last <= 0x10_ffff)
  claim if succeeds { result.first == first and result.last == last }

  if not 0 <= first <= last <= last_code_point {
    fail InvalidRange { written: "{first} to {last}" }
  }

  Range { first, last }
}

// Reads ranges as fontconfig prints them: in hexadecimal, with whitespace between them, as in
// "20-7e a0-17f 20ac".
pub fn Range.parse_all(text: Str) -> List<Range> fails InvalidRange {
  claim never panics
  claim terminates

  text.words().map(word => parse_range(word) else fail InvalidRange { written: word })
}

fn parse_range(word: Str) -> Range? {
  (before, after) = word.cut('-')
  first = try before.parse_digits(16)
  last = try (after else before).parse_digits(16)
  if first <= last <= last_code_point { Range { first: Int(first), last: Int(last) } } else { none }
}
