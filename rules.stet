// The words that the package's claims use. They speak of the caller's fonts and titles, and never
// of the index's tables. None of this is compiled.

part of fontcover

// Every font is credited with the invisible characters.
pub spec fn Font.has(self, code: Int) -> Bool {
  ranges.has_code(@ranges, code) or unicode.is_default_ignorable_spec(code)
}

pub spec fn Font.has_all(self, text: [u8]) -> Bool {
  every code in utf8_chars(text) { @has(code) }
}

// `id` is one of `fonts`, isn't optional, and has every character of `text`.
pub spec fn can_draw(fonts: [Font], id: Int, text: [u8]) -> Bool {
  0 <= id < fonts.size and not fonts[id].is_optional and fonts[id].has_all(text)
}
