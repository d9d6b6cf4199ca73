test "ranges and single code points are read" {
  expect Range.parse_all(" 20-7e\n20AC 0-10ffff\n")
    == [Range(0x20, 0x7e), Range(0x20ac, 0x20ac), Range(0, 0x10_ffff)]
  expect Range.parse_all("").is_empty()
}

test "a bad range is refused by name" {
  word = each("7e-20", "110000", "0-110000", "20-", "-20", "1-2-3", "U+20", "1ffffffffffffffff")
  _ = Range.parse_all("20-7e {word}") catch problem {
    expect "{problem}" == "{word} isn't a range of code points"
    return
  }

  panic("the range was accepted")
}

test "what's written reads back" (ranges: List<Range>) {
  text = ranges.map(range => "{range.first.hex(1)}-{range.last.hex(1)}").join(" ")
  expect Range.parse_all(text) == ranges
}

expect Range(9, 3) fails InvalidRange { written: "9 to 3" }

test "the start and the end of what fc-query prints for DejaVu Sans ExtraLight" {
  printed = "20-7e a0-1a9 1ab-1b9 1c0-1f5 1f8-21b 21e-21f 224-233 237-239 "
    + "f400-f425 f6c5 fb00-fb04 fb29 fe00-fe0f fffd\n"
  expect Range.parse_all(printed).map(range => (range.first, range.last)) == [
    (0x20, 0x7e),
    (0xa0, 0x1a9),
    (0x1ab, 0x1b9),
    (0x1c0, 0x1f5),
    (0x1f8, 0x21b),
    (0x21e, 0x21f),
    (0x224, 0x233),
    (0x237, 0x239),
    (0xf400, 0xf425),
    (0xf6c5, 0xf6c5),
    (0xfb00, 0xfb04),
    (0xfb29, 0xfb29),
    (0xfe00, 0xfe0f),
    (0xfffd, 0xfffd),
  ]
}

// Reads a word one byte at a time.
fn read_plainly(word: Str) -> Range? {
  var ends: List<Int?> = [none]
  for byte in word.bytes {
    if byte == '-' {
      ends.push(none)
    } else {
      digit = try "0123456789abcdef".find(byte.lower_ascii())
      ends[ends.size - 1] = 16 * (ends[ends.size - 1] else 0) + digit
    }
  }

  if ends.size > 2 { return none }
  Range(try ends[0], try ends[ends.size - 1]) catch _ { return none }
}

test "every short word is read or refused as it is by a plain reader" {
  var words: List<Text> = [""]
  for _ in 0..6 {
    words = words.flat_map(word => "01F-+x".char_list().map(char => "{word}{char}"))
    for word in words {
      ranges = Range.parse_all(word) catch _ { [] }
      expect ranges == [word].filter_map(written => read_plainly(written))
    }
  }
}
