// Splits some song titles into runs, and then asks which font the app should add next.
import fontcover { Font, Index, Range, Report }
import ./runs { show }

const catalog: List<Text> = [
  "Déjà Vu",
  "Dvořák: Humoresque",
  "Cafe\u{301} del Mar",
  "東京 to Москва",
  "Encore 👩\u{200d}🎤",
  "봄날 (Spring Day)",
  "봄",
  "รัก",
]

// The fonts are in the designers' order of preference.
fn app_fonts() -> List<Font> {
  [
    Font { name: "Brand", ranges: Range.parse_all("20-7e a0-ff") },
    Font { name: "Sans", ranges: Range.parse_all("20-7e a0-24f 300-36f 400-4ff") },
    Font { name: "Japanese", ranges: Range.parse_all("20-7e 3000-30ff 4e00-9fff") },
    Font { name: "Emoji", ranges: Range.parse_all("1f300-1f64f") },
    Font { name: "Thai", ranges: Range.parse_all("20 e01-e5b"), is_optional: true },
    Font { name: "Korean", ranges: Range.parse_all("20-7e ac00-d7a3"), is_optional: true },
  ]
}

fn print_report(index: Index, report: Report) {
  Console.print("\n{report.incomplete_titles} of {report.titles} titles are incomplete.")
  for missing in report.missing_chars {
    Console.print("U+{Int(missing.what).hex(4).upper_ascii()} is missing from {missing.titles}.")
  }

  for missing in report.missing_combinations {
    Console.print("No one font has all of {missing.what}, which is in {missing.titles}.")
  }

  if report.best_gain() is some(gain) {
    Console.print("Adding {index.names[gain.font]} would complete {gain.titles}.")
  }
}

fn main() {
  index = Index(app_fonts())
  for title in catalog { show(index, title) }
  print_report(index, index.scan(catalog))
}
