// Fonts for the other tests to share.
import fontcover { Font, Index, Range }

pub fn font(name: Str, ranges: Str) -> Font { Font { name, ranges: Range.parse_all(ranges) } }

pub fn optional_font(name: Str, ranges: Str) -> Font {
  Font { ..font(name, ranges), is_optional: true }
}

pub fn app_index() -> Index {
  Index([
    font("Brand", "20-7e a0-ff"),
    font("Sans", "20-7e a0-24f 300-36f 400-4ff"),
    font("Japanese", "20-7e 3000-30ff 4e00-9fff"),
    font("Arabic", "20 600-6ff"),
    font("Emoji", "23 30-39 20e3 2764 1f1e6-1f1ff 1f300-1f64f"),
    optional_font("Thai", "20 e01-e5b"),
    optional_font("Korean", "20-7e ac00-d7a3"),
  ])
}
