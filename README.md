# fontcover
A compact index of which fonts can draw which characters. It splits a song title into runs with the fewest font changes, and never parts a letter from its accents. It also scans a catalog for missing characters, and says which optional font would complete the most titles.

Add it to a program with `stet add DIR music/fontcover`, where DIR is this folder.

```stet
import music/fontcover { Font, Index, Range }

fn main() {
  // List the fonts in order of preference.
  index = Index([
    Font { name: "Brand", ranges: Range.parse_all("20-7e a0-ff") },
    Font { name: "Sans", ranges: Range.parse_all("20-7e a0-24f 300-36f 400-4ff") },
    Font { name: "Japanese", ranges: Range.parse_all("20-7e 3000-30ff 4e00-9fff") },
    Font { name: "Korean", ranges: [Range(0xac00, 0xd7a3)], is_optional: true },
  ])

  for run in index.split("東京 to Москва 봄") {
    name: Str = if run.font is some(font) { index.names[font] } else { "undrawable" }
    Console.print("{name}: '{run.text}'")
  }

  report = index.scan(["Déjà Vu", "봄날", "봄", "รัก"])
  if report.best_gain() is some(gain) {
    Console.print("{index.names[gain.font]} would complete {gain.titles} titles")
  }
}
```
```text
Japanese: '東京'
Sans: ' to Москва '
undrawable: '봄'
Korean would complete 2 titles
```

demo/main.stet is a longer example. To run it: `stet build demo/main.stet -o tmp/demo && tmp/demo`.

## Calls
| Call | What it does |
|-|-|
| `Range(first, last)` | Makes a range of code points that includes both ends, or fails with `InvalidRange`. |
| `Range.parse_all(text)` | Reads a font's ranges as `fc-query -f '%{charset}' font.ttf` prints them, or fails with `InvalidRange`. |
| `Index(fonts)` | Builds the index, for any number of fonts. A font's id is its position in this list. |
| `index.split(title)` | Returns the runs. Each has its `text`, its `start` in bytes, and its `font`, which is none if it's undrawable. |
| `index.scan(titles)` | Returns a `Report` of the missing characters, the letters whose marks are only in other fonts, and how many titles each optional font would complete. |
| `Scanner(index)` | Does the same for a catalog that isn't all in memory, with `add(title)` and `report()`. |
| `index.fonts_for(char)` | Lists the fonts that can draw a character, including optional ones. |
| `index.footprint()` | Says how large the index's tables are. |

A split never uses an optional font. If two splits tie, the winner has the more preferred font at the first letter where they differ. NOTES.md has the finer rules.

## Size and speed
The index is one sorted list of 4-byte boundaries. Each begins a stretch of code points and names a set of fonts, and each distinct set is stored once, at a bit for each font. There's also a fixed 9 KB to speed up lookups. Splitting takes time in proportion to the title's length.

bench/main.stet times a million made-up titles, of which 60% are ASCII and 10% mix scripts. On one core:

| Fonts | Ranges | Index | Build | Split all | Scan all |
|-:|-:|-:|-:|-:|-:|
| 12 | 27,000 | 44 KB | 3 ms | 0.33 s | 0.27 s |
| 200 | 524,000 | 718 KB | 130 ms | 0.44 s | 0.37 s |

## What's proved and what's tested
Proved, for every call that returns:
- A title's runs, joined together, are exactly the title.
- `Range(first, last)` accepts just the ranges that are in order and within Unicode.

Only tested:
- **Fewest changes, and ties by preference.** The choice is compared with trying every answer, for every title of up to five letters in three fonts. Whole splits are compared with a plain model, on random fonts and titles.
- **A letter stays with its marks, in a font that has them all.** The same model checks this, and each of Unicode's marks is tried after a letter. The model and the package share Stet's Unicode library.
- **The index names the right fonts.** It's compared with the ranges themselves, in one test for every character.
- **A scan's counts are right.** They're compared with the model, and with adding each optional font and splitting the catalog again.
- **Reading ranges from text,** and very large inputs: titles of two million letters, and 10,000 fonts.

Indexes and arithmetic that the compiler can't prove safe are checked at run time.
