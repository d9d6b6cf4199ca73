// Keeps two fonts from drawing their full-width letters. DESIGNING.md shows this example.
import fontcover { Font, Index, Pin, Range }
import ./runs { show }

fn main() {
  quotes = Range.parse_all("2018-201d")
  index = Index([
    Font { name: "Sans", ranges: Range.parse_all("20-7e 400-4ff 2018-201d") },
    Font {
      name: "Chinese",
      ranges: Range.parse_all("20-7e 2018-201d 4e00-9fff"),
      avoids: quotes,
      pins: [Pin { ranges: quotes, language: "zh" }],
    },
    Font {
      name: "Japanese",
      ranges: Range.parse_all("20-7e 391-3c9 401-451 3040-30ff 4e00-9fff"),
      avoids: Range.parse_all("370-52f"),  // These are Greek and Cyrillic.
    },
  ])

  show(index, "Кино の歌")
  show(index, "“东京”")
  show(index, "“东京”", "zh-Hans")
  show(index, "Ω の歌")  // No other font has Ω, so Japanese still draws it.
}
