// The list of a character's fonts, and the size of an index.
import fontcover { Font, Footprint, Index, Pin, Range }
import ./samples { app_index, font, optional_font }

test "a character's fonts are listed in order of preference" {
  index = app_index()
  expect index.fonts_for('a').map(font => index.names[font])
    == ["Brand", "Sans", "Japanese", "Korean"]
  expect index.fonts_for('Ж') == [1]
  expect index.fonts_for('ሀ').is_empty()
}

test "an index may have no fonts" (char: Char) { expect Index([]).fonts_for(char).is_empty() }

test "fonts with the same ranges share their stretches and sets" {
  latin = font("Latin", "20-7e a0-17f")
  footprint = Index(List.filled(64, latin)).footprint()
  expect footprint == Index([latin]).footprint()
  expect footprint.font_sets == 2 and footprint.bytes < 10_000
}

test "the footprint's bytes include the tables for pins and emoji fonts" {
  latin = font("Latin", "20-7e")
  plain = Index([latin]).footprint()
  pinned = Index([Font { ..latin, pins: [Pin { ranges: Range.parse_all("41-5a") }] }]).footprint()

  // The pin makes three stretches and two sets, with their own page directory and ASCII table.
  for_pins = 3 * 4 + 2 * 8 + 2177 * 4 + 128 * 4
  expect pinned == Footprint { ..plain, bytes: plain.bytes + for_pins + 2 * 8 }
}

test "the footprint's bytes include a table of avoided ranges, if the app's fonts have any" {
  emoji = Font { ..font("Emoji", "20-7e"), is_emoji: true }
  later = optional_font("Later", "20-7e")
  avoids = Range.parse_all("41-5a")
  plain = Index([emoji, later]).footprint()
  expect Index([emoji, Font { ..later, avoids }]).footprint() == plain

  for_avoided = 3 * 4 + 2 * 8 + 2177 * 4 + 128 * 4
  expect Index([Font { ..emoji, avoids }, later]).footprint()
    == Footprint { ..plain, bytes: plain.bytes + for_avoided }
}
