// Pins letters to fonts, by language, and names an emoji font. DESIGNING.md shows this example.
import fontcover { Font, Index, Pin, Range }
import ./runs { show }

fn app_fonts() -> List<Font> {
  // This has the Latin letters that Brand lacks too, and leaves out the space.
  latin = Pin { ranges: Range.parse_all("41-5a 61-7a c0-2ff 1e00-1eff") }
  kanji = Pin { ranges: Range.parse_all("4e00-9fff"), language: "ja" }
  [
    Font { name: "Brand", ranges: Range.parse_all("20-7e a0-17f"), pins: [latin] },
    Font { name: "Sans", ranges: Range.parse_all("20-7e a0-36f 1e00-1eff 2764") },
    Font { name: "Chinese", ranges: Range.parse_all("20-7e 4e00-9fff") },
    Font { name: "Japanese", ranges: Range.parse_all("20-7e 3040-30ff 4e00-9fff"), pins: [kanji] },
    Font { name: "Emoji", ranges: Range.parse_all("20 30-39 2764 1f389"), is_emoji: true },
  ]
}

fn main() {
  index = Index(app_fonts())
  show(index, "東京 (Live)")
  show(index, "東京 (Live)", "ja-JP")
  show(index, "I ❤\u{fe0f} NY")
  show(index, "22 🎉")
  show(index, "Sơn Tùng")  // Brand lacks ơ, so its pin is ignored for this title.
  show(index, "Việt Nam")  // It lacks ệ too.
}
