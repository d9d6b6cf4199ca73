// Keeps a tie from changing the font inside a word. DESIGNING.md shows this example.
import fontcover { Font, Index, Pin, Range }
import ./runs { show }

fn latin_fonts() -> List<Font> {
  script = Pin { ranges: Range.parse_all("41-5a 61-7a c0-2ff 1e00-1eff") }
  [
    Font { name: "Japanese", ranges: Range.parse_all("20-7e a0-ff 4e00-9fff"), pins: [script] },
    Font { name: "Sans", ranges: Range.parse_all("20-7e a0-24f"), pins: [script] },
  ]
}

fn arabic_fonts() -> List<Font> {
  script = Pin { ranges: Range.parse_all("600-6ff") }
  [
    Font { name: "Arabic", ranges: Range.parse_all("20-7e 621-652"), pins: [script] },
    Font { name: "Persian", ranges: Range.parse_all("20 600-6ff"), pins: [script] },
  ]
}

fn main() {
  latin = Index(latin_fonts())
  show(latin, "東京 Dvořák")
  show(latin, "東京 Live")

  arabic = Index(arabic_fonts())
  show(arabic, "Live عشقی")  // Only Persian has this word's last letter.
  show(arabic, "Live عشق")
}
