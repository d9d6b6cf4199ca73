# fontcover
A compact index of which fonts can draw which characters. It splits a song title into runs with the fewest font changes, and never parts a letter from its accents. Designers can pin letters to fonts, by language, keep a font from the letters that it draws badly, and name their emoji fonts. It also scans a catalog for missing characters, and says which optional font would complete the most titles.

Add it to a program with `stet add DIR music/fontcover`, where DIR is this folder.

```stet
import music/fontcover { Font, Index, Range }

fn main() {
  // List the fonts in order of preference.
  index = Index([
    Font { name: "Brand", ranges: Range.parse_all("20-7e a0-ff") },
    Font { name: "Sans", ranges: Range.parse_all("20-7e a0-24f 300-36f 400-4ff") },
    Font { name: "Japanese", ranges: Range.parse_all("20-7e 3000-30ff 4e00-9fff") },
    Font { name: "Korean", ranges: [Range(0xac00, 0xd7a3)], is_optional: true },
  ])

  for run in index.split("東京 to Москва 봄") {
    name: Str = if run.font is some(font) { index.names[font] } else { "undrawable" }
    Console.print("{name}: '{run.text}'")
  }

  report = index.scan(["Déjà Vu", "봄날", "봄", "รัก"])
  if report.best_gain() is some(gain) {
    Console.print("{index.names[gain.font]} would complete {gain.titles} titles")
  }
}
```
```text
Japanese: '東京'
Sans: ' to Москва '
undrawable: '봄'
Korean would complete 2 titles
```

demo/main.stet is a longer example. To run it: `stet build demo/main.stet -o tmp/demo && tmp/demo`.

## Controlling the choice of fonts
The fewest changes alone can give a title a black heart, an emoji font's digits or the wrong country's letter shapes. To prevent that, designers can pin letters to a font, by language, keep a font from the letters that it draws badly, and name their emoji fonts. [DESIGNING.md](DESIGNING.md) shows how.

## Calls
| Call | What it does |
|-|-|
| `Range(first, last)` | Makes a range of code points that includes both ends, or fails with `InvalidRange`. |
| `Range.parse_all(text)` | Reads a font's ranges as `fc-query -i 0 -f '%{charset}\n' font.ttf` prints them, or fails with `InvalidRange`. Keep the `-i`, which picks one face, and the `\n`. Without them, a file's faces are run together, which can read as a much larger range. |
| `Index(fonts)` | Builds the index, for any number of fonts. A font's id is its position in this list. |
| `index.split(title, language)` | Returns the runs. The language may be left out. Each run has its `text`, its `start` in bytes, and its `font`, which is none if it's undrawable. |
| `index.scan(titles)` | Returns a `Report` of the missing characters, the letters whose marks are only in other fonts, and how many titles each optional font would complete. |
| `Scanner(index)` | Does the same for a catalog that isn't all in memory, with `add(title)` and `report()`. |
| `index.fonts_for(char)` | Lists the fonts that can draw a character, including optional ones. |
| `index.footprint()` | Says how large the index's tables are. Its `bytes` include the tables for pins, avoided ranges and emoji fonts, and its two counts don't. |

A split never uses an optional font. It has the fewest changes that the pins, avoided ranges and emoji fonts allow. If two splits tie, the winner has the more preferred font at the first letter where they differ. NOTES.md has the finer rules.

## Size and speed
The index is one sorted list of 4-byte boundaries. Each begins a stretch of code points and names a set of fonts, and each distinct set is stored once, at a bit for each font. There's also a fixed 9 KB to speed up lookups. Splitting takes time in proportion to the title's length.

bench/main.stet times a million made-up titles, of which 60% are ASCII and 10% mix scripts. On one core:

| Fonts | Ranges | Index | Build | Split all | Scan all |
|-:|-:|-:|-:|-:|-:|
| 12 | 27,000 | 44 KB | 1 ms | 0.18 s | 0.15 s |
| 200 | 524,000 | 718 KB | 31 ms | 0.26 s | 0.22 s |

Those fonts have no pins, avoided ranges or emoji fonts, so a title that fits one font takes a shortcut. With any of those, every title is split letter by letter, and the benchmark's splits take five to seven times as long.

Pins have a second table like the fonts', with its own 9 KB and a bit for each pin in each distinct set. So a thousand pins of one character each take 0.15 MB, 10,000 take 13 MB, and 50,000 take 313 MB. A letter also takes about 10 ns for each matching pin that covers it.

Avoided ranges have a table of their own too, if there are any, with 9 KB and a bit for each font in each distinct set. 10,000 fonts that each avoid something different take 13 MB.

## What's proved and what's tested
These are proved for any fonts, pins, avoided ranges, titles and languages. rules.stet defines the words that the claims use, in terms of the fonts that you gave, and `stet prove --list-claims` prints the claims.

A *letter* is what a reader sees as one character, with any marks and invisible characters that follow it. A font *can draw* a letter if the font isn't optional and has all of the letter's characters. It *has* those in its ranges, with two exceptions. Every font has the invisible ones, such as joiners and direction marks. And a font has the Thai vowel "am", U+0E33, only if its ranges also have U+0E4D and U+0E32, which a renderer draws in its place. The same goes for Lao U+0EB3, with U+0ECD and U+0EB2.

**The index**
- `fonts_for` lists exactly the fonts that have a character, including optional ones, in order of preference.
- `Range(first, last)` accepts just the ranges that are in order and within Unicode.

**A split**
- The runs, joined together, are exactly the title. Each run's text is what the title has at its `start`. No run is empty, and neighbors never have the same font.
- Every run begins with a whole letter, so a letter and its marks share a font or are undrawable together. No run after the first begins with a mark, even behind invisible characters.
- A skin tone is either the first character of its letter, or comes after a picture in it, such as ✌ or ©. So an ordinary letter never needs a font that has the tone after it. That a picture keeps its tone is only tested.
- A run's font can draw all of its letters. A letter is undrawable if no font can draw it, and never otherwise.
- No font is given a Thai or Lao "am" unless its ranges have that character and both its parts.
- Every drawable letter gets a font that it's allowed, by the rules for pins, languages, avoided ranges and emoji in NOTES.md. In particular, an emoji gets an emoji font if one can draw it and doesn't avoid it. A symbol that's text by default, such as ❤ with no U+FE0F after it, doesn't count as an emoji.
- No font draws a letter that it avoids, unless the letter is pinned to it, or every font that can draw the letter avoids it.
- No other choice of allowed fonts for the letters has fewer changes. Of those that have as few, this one has the more preferred font at the first letter where they differ.
- These rules allow only one answer, so the shortcut for a title that fits one font gives the same runs as the long way.
- Pins, languages, avoided ranges and emoji fonts never change which letters are undrawable.
- If you give no pins, avoided ranges or emoji fonts, a letter is allowed every font that can draw it, whatever the language.

**A scan,** by `index.scan` or a `Scanner`
- It counts as incomplete exactly the titles whose split has an undrawable run.
- It gives each optional font a *gain*, which is exactly how many more titles would be complete if you added that font alone.
- It lists each optional font once, with the greatest gain first and ties in order of preference. `best_gain` gives the best of them even if you reorder the list, or none if every gain is 0.
- It lists exactly the missing characters and combinations. A character is missing if no font has it, apart from optional ones. A missing *combination* is an undrawable letter with no missing character, as when one font has the letter and only another has its accent. Each comes with how many titles have it and the first of those, and the ones in the most titles come first.
- Pins, avoided ranges and emoji fonts change none of those counts and lists.

**No panics**
- No fonts, ranges, pins, languages or titles can make one of the calls above panic, and building, splitting and scanning always finish. The one exception is that a `Scanner` panics after 2^63 - 1 titles.
- Even so, `stet release` rejects an app that says `must not panic` and builds an index, splits or scans. Write `must only panic explicitly` instead, and put `claim never panics` on your functions that split or scan.

### Where the proofs stop
- **Memory and time.** Running out of memory isn't covered. While a title is being split letter by letter, it takes about 32 bytes for each letter, and 8 more for every 64 fonts, as well as its runs. A million letters, each in its own run, took 60 MB with 12 fonts, and 1.2 GB with 10,000. So limit the size of a title from outside, as you would any input. A `Scanner` keeps each distinct missing character and combination, and a million of them took 150 MB, with the report.
- **What a font really draws.** The proofs go by the ranges that you give. Those don't say whether a font has one picture for a flag or a joined emoji. A renderer can also draw some letters that are called undrawable, as by using `é` for `e` and a combining accent.
- **The renderer.** Which characters need no glyph, that a mark attaches across them, and that "am" is drawn in two parts, is how HarfBuzz 6.0 behaves. A test compares every character with a list of invisible ones that was measured there. No other renderer has been tried.
- **Unicode.** What's a grapheme, a mark or a default ignorable, and which characters are emoji or pictures, is whatever Stet's Unicode library says. The proofs take that library's claims and std's as given, including a few that their authors only assume.

### Only tested
- **Which ranges `Range.parse_all` reads** from a text, and which texts it refuses.
- **That a skin tone stays with the picture that it directly follows.** A test puts a tone after each of Unicode's characters.
- **That the three tables of emoji properties are the Unicode library's.** A test compares them at every character.
- **The numbers in `index.footprint()`,** and that equal sets and touching ranges are stored once.
- **That time grows in proportion to the input.** test/large.stet runs titles of millions of characters, including single letters of that size, a million stray skin tones, 10,000 fonts, 10,000 pins and a million avoided ranges.

Splits and scans are also compared with a plain model, on random fonts, pins, avoided ranges, languages and titles, which would catch a slip in the claims' own definitions. Each of Unicode's marks is tried after a letter.

An app that claims `never panics` of its calls to this package proves the claims that it relies on again when it's released. slow/importer.sh tries those proofs, so run it after changing one.
