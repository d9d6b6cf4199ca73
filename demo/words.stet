// Keeps a tie from changing the font inside a word. README.md shows this example.
import fontcover { Font, Index, Range }

fn show(index: Index, title: Str, language: Str = "") {
  runs = index.split(title, language).map(run => {
    name: Str = if run.font is some(font) { index.names[font] } else { "undrawable" }
    "{name}[{run.text}]"
  })

  Console.print(runs.join(" "))
}

fn latin_fonts() -> List<Font> {
  [
    Font { name: "Japanese", ranges: Range.parse_all("20-7e a0-ff 4e00-9fff") },
    Font { name: "Sans", ranges: Range.parse_all("20-7e a0-24f") },
  ]
}

fn arabic_fonts() -> List<Font> {
  [
    Font { name: "Arabic", ranges: Range.parse_all("20-7e 621-652") },
    Font { name: "Persian", ranges: Range.parse_all("20 600-6ff") },
  ]
}

fn main() {
  latin = Index(latin_fonts())
  show(latin, "東京 Dvořák")
  show(latin, "東京 Live")

  arabic = Index(arabic_fonts())
  show(arabic, "Live عشقی")  // Only Persian has this word's last letter.
  show(arabic, "Live عشق")
}
