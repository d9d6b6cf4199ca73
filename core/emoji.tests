import unicode

fn expect_same_as_unicode(property: Property, name: Str) {
  ends = unicode.property_ranges(name) else panic("Unicode has no property {name}")
  var expected = List<Int>(), found = List<Int>()
  for pair in ends.chunks(2) {
    for code in pair[0]..=pair[1] { expected.push(code) }
  }

  for code in 0..=0x10_ffff {
    if Char.of(u32(code)) is some(char) and property.has(char) { found.push(code) }
  }

  expect found == expected
}

test "each property has just the characters that Unicode gives it" {
  expect_same_as_unicode(possible, "Emoji")
  expect_same_as_unicode(by_default, "Emoji_Presentation")
  expect_same_as_unicode(pictures, "Extended_Pictographic")
}
