fn expect_right_members(coverage: Coverage, members: [List<Range>], code: Int) {
  char = Char.of(u32.of(code) else return) else return
  var expected = List<Size>()
  for member, covered in members {
    if covered.any(range => range.first <= code <= range.last) { expected.push(member) }
  }

  expect bit_sets.list(coverage.members_with(char)) == expected
}

test "a lookup agrees with the ranges, on both sides of each end" (
  members: List<List<Range>>,
  code: CodePoint,
) {
  coverage = Coverage(members)
  expect_right_members(coverage, members, code)
  for range in members.flatten() {
    for near in [range.first - 1, range.first, range.last, range.last + 1] {
      expect_right_members(coverage, members, near)
    }
  }
}

test "every code point is right when ranges end at the edges of pages" {
  members = ["0-7ff 1000 10ffff", "7ff-800 fff 1001-2ffff", "", "10f800-10fffe 7f-80"].map(
    text => Range.parse_all(text)
  )
  coverage = Coverage(members)
  for code in 0..=last_code_point { expect_right_members(coverage, members, code) }
}

test "hundreds of members can make thousands of sets" {
  members = List.filled_by(300, member => {
    List.filled_by(20, n => Range(n * 400 + member, n * 400 + member + n))
  })

  coverage = Coverage(members)
  expect coverage.footprint().font_sets > 5000
  for code in 0..8000 by 7 { expect_right_members(coverage, members, code) }
}

test "ranges that touch or overlap become one stretch, and equal sets are shared" {
  footprint = Coverage([Range.parse_all("50-5a 41-4f 45-55 61-7a")]).footprint()
  expect footprint.stretches == 5 and footprint.font_sets == 2
}

test "the footprint counts the bytes of all four tables" {
  // There are 65 members, so a set takes two words. Unicode has 2,176 pages.
  footprint = Coverage(List.filled(65, Range.parse_all("41-5a"))).footprint()
  expect footprint
    == Footprint { stretches: 3, font_sets: 2, bytes: 3 * 4 + 2 * 16 + 2177 * 4 + 128 * 4 }
}
