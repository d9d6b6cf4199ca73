// How the demos print a title's runs.
import fontcover { Index }

// Splits the title, and prints each run as Font[text].
pub fn show(index: Index, title: Str, language: Str = "") {
  runs = index.split(title, language).map(run => {
    name: Str = if run.font is some(font) { index.names[font] } else { "UNDRAWABLE" }
    "{name}[{run.text}]"
  })

  Console.print(runs.join(" "))
}
