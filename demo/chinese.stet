// Gives each kind of Chinese its own font. DESIGNING.md shows this example.
import fontcover { Font, Index, Pin, Range }
import ./runs { show }

fn app_fonts() -> List<Font> {
  han = Range.parse_all("4e00-9fff")
  traditional =
    ["zh-Hant", "zh-TW", "zh-HK", "zh-MO"].map(language => Pin { ranges: han, language })
  [
    Font { name: "Simplified", ranges: han, pins: [Pin { ranges: han, language: "zh" }] },
    Font { name: "Traditional", ranges: han, pins: traditional },
  ]
}

fn main() {
  index = Index(app_fonts())
  for language in ["zh-CN", "zh-TW", "zh_HK"] { show(index, "直骨", language) }
}
