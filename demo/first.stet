// Splits a title and scans a catalog. README.md shows this example.
import fontcover { Font, Index, Range }

fn main() {
  // List the fonts in order of preference.
  index = Index([
    Font { name: "Brand", ranges: Range.parse_all("20-7e a0-ff") },
    Font { name: "Sans", ranges: Range.parse_all("20-7e a0-24f 300-36f 400-4ff") },
    Font { name: "Japanese", ranges: Range.parse_all("20-7e 3000-30ff 4e00-9fff") },
    Font { name: "Korean", ranges: [Range(0xac00, 0xd7a3)], is_optional: true },
  ])

  for run in index.split("東京 to Москва 봄") {
    name: Str = if run.font is some(font) { index.names[font] } else { "undrawable" }
    Console.print("{name}: '{run.text}'")
  }

  report = index.scan(["Déjà Vu", "봄날", "봄", "รัก"])
  if report.best_gain() is some(gain) {
    Console.print("{index.names[gain.font]} would complete {gain.titles} titles")
  }
}
