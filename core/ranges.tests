test "ranges and single code points are read" {
  expect Range.parse_all(" 20-7e\n20AC 0-10ffff\n")
    == [Range(0x20, 0x7e), Range(0x20ac, 0x20ac), Range(0, 0x10_ffff)]
  expect Range.parse_all("").is_empty()
}

test "a bad range is refused by name" {
  word = each("7e-20", "110000", "0-110000", "20-", "-20", "1-2-3", "U+20", "1ffffffffffffffff")
  _ = Range.parse_all("20-7e {word}") catch problem {
    expect "{problem}" == "{word} isn't a range of code points"
    return
  }

  panic("the range was accepted")
}

test "what's written reads back" (ranges: List<Range>) {
  text = ranges.map(range => "{range.first.hex(1)}-{range.last.hex(1)}").join(" ")
  expect Range.parse_all(text) == ranges
}

expect Range(9, 3) fails InvalidRange { written: "9 to 3" }
