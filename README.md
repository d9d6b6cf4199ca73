# fontcover
A compact index of which fonts can draw which characters. It splits a song title into runs with the fewest font changes, and never parts a letter from its accents. Designers can pin letters to fonts, by language, keep a font from the letters that it draws badly, and name their emoji fonts. It also scans a catalog for missing characters, and says which optional font would complete the most titles.

Add it to a program with `stet add DIR music/fontcover`, where DIR is this folder.

```stet
import music/fontcover { Font, Index, Range }

fn main() {
  // List the fonts in order of preference.
  index = Index([
    Font { name: "Brand", ranges: Range.parse_all("20-7e a0-ff") },
    Font { name: "Sans", ranges: Range.parse_all("20-7e a0-24f 300-36f 400-4ff") },
    Font { name: "Japanese", ranges: Range.parse_all("20-7e 3000-30ff 4e00-9fff") },
    Font { name: "Korean", ranges: [Range(0xac00, 0xd7a3)], is_optional: true },
  ])

  for run in index.split("東京 to Москва 봄") {
    name: Str = if run.font is some(font) { index.names[font] } else { "undrawable" }
    Console.print("{name}: '{run.text}'")
  }

  report = index.scan(["Déjà Vu", "봄날", "봄", "รัก"])
  if report.best_gain() is some(gain) {
    Console.print("{index.names[gain.font]} would complete {gain.titles} titles")
  }
}
```
```text
Japanese: '東京'
Sans: ' to Москва '
undrawable: '봄'
Korean would complete 2 titles
```

demo/main.stet is a longer example. To run it: `stet build demo/main.stet -o tmp/demo && tmp/demo`.

## Pins, languages and emoji fonts
The fewest changes alone can give a title a black heart, an emoji font's digits or the wrong country's letter shapes. To prevent that, mark your emoji fonts, pin letters to the fonts that should draw them, and give `split` the title's language.

```stet
import music/fontcover { Font, Index, Pin, Range }

fn show(index: Index, title: Str, language: Str = "") {
  runs = index.split(title, language).map(run => {
    name: Str = if run.font is some(font) { index.names[font] } else { "undrawable" }
    "{name}[{run.text}]"
  })

  Console.print(runs.join(" "))
}

fn app_fonts() -> List<Font> {
  // This has the Latin letters that Brand lacks too, and leaves out the space.
  latin = Pin { ranges: Range.parse_all("41-5a 61-7a c0-2ff 1e00-1eff") }
  kanji = Pin { ranges: Range.parse_all("4e00-9fff"), language: "ja" }
  [
    Font { name: "Brand", ranges: Range.parse_all("20-7e a0-17f"), pins: [latin] },
    Font { name: "Sans", ranges: Range.parse_all("20-7e a0-36f 1e00-1eff 2764") },
    Font { name: "Chinese", ranges: Range.parse_all("20-7e 4e00-9fff") },
    Font { name: "Japanese", ranges: Range.parse_all("20-7e 3040-30ff 4e00-9fff"), pins: [kanji] },
    Font { name: "Emoji", ranges: Range.parse_all("20 30-39 2764 1f389"), is_emoji: true },
  ]
}

fn main() {
  index = Index(app_fonts())
  show(index, "東京 (Live)")
  show(index, "東京 (Live)", "ja-JP")
  show(index, "I ❤\u{fe0f} NY")
  show(index, "22 🎉")
  show(index, "Sơn Tùng")  // Brand lacks ơ, so its pin is ignored for this title.
  show(index, "Việt Nam")  // It lacks ệ too.
}
```
```text
Chinese[東京] Brand[ (Live)]
Japanese[東京] Brand[ (Live)]
Brand[I ] Emoji[❤️] Brand[ NY]
Brand[22 ] Emoji[🎉]
Sans[Sơn Tùng]
Sans[Việt Nam]
```

To run it: `stet run demo/pins.stet`.

- **A pin should cover its whole script, including the letters that its font lacks.** It's only ignored for a title if it covers the letter that the font can't draw. So a Latin pin that stopped at `24f` would give Brand[Vi] Sans[ệ] Brand[t Nam]. The one above has Vietnamese and Azerbaijani. If your titles use rarer Latin letters, such as `2c60-2c7f` or `a720-a7ff`, add those.
- **Leave spaces out of a pin.** A pin that has the space takes it from other scripts' phrases too, so a Latin pin of `20-7e` would change font on both sides of every space in an Arabic title.
- **A pin holds for a whole title or not at all.** If its font lacks a letter that it covers, and another font can draw that letter, the pin is ignored for that title. Each pin is judged alone, and an optional font's pins do nothing.
- **The longest language wins.** A pin for "zh" applies to titles in "zh" and "zh-Hant", but gives way to one for "zh-Hant". A Traditional font needs more pins than that, as the next section shows. A pin with no language applies to every title. ASCII case is ignored, and "_" is read as "-".
- **Emoji go to the emoji fonts,** whatever is pinned, and other letters stay out of those fonts unless they're pinned there. If no font of the right kind can draw a letter, it gets one that can.

None of this changes which letters are undrawable, or what a scan reports. `is_emoji`, `pins`, `avoids` and the language may all be left out, but a pattern that takes a `Font` apart has to name the three fields or end with `..`.

## Simplified and Traditional Chinese
**A region doesn't imply a script.** Languages are matched by their spelling, so a pin for "zh-Hant" doesn't apply to a title in "zh-TW", which would get the font for "zh". A Traditional font needs pins for "zh-Hant", "zh-TW", "zh-HK" and "zh-MO". This has the same imports and `show` as the last example.

```stet
fn app_fonts() -> List<Font> {
  han = Range.parse_all("4e00-9fff")
  traditional =
    ["zh-Hant", "zh-TW", "zh-HK", "zh-MO"].map(language => Pin { ranges: han, language })
  [
    Font { name: "Simplified", ranges: han, pins: [Pin { ranges: han, language: "zh" }] },
    Font { name: "Traditional", ranges: han, pins: traditional },
  ]
}

fn main() {
  index = Index(app_fonts())
  for language in ["zh-CN", "zh-TW", "zh_HK"] { show(index, "直骨", language) }
}
```
```text
Simplified[直骨]
Traditional[直骨]
Traditional[直骨]
```

To run it: `stet run demo/chinese.stet`.

## Keeping a word in one font
A split knows nothing of words. The order of preference settles a tie, even if that changes the font inside a word where a space would cost no more. So with no pins, the fonts below give Japanese[東京 Dvo] Sans[řák], and part a Persian word from its last letter, which should be joined to it.

To prevent that, **pin the script to every font that should draw it.** A font that lacks one of the title's letters in that script then gives up all of them. This has the same imports and `show` as the last example.

```stet
fn latin_fonts() -> List<Font> {
  script = Pin { ranges: Range.parse_all("41-5a 61-7a c0-2ff 1e00-1eff") }
  [
    Font { name: "Japanese", ranges: Range.parse_all("20-7e a0-ff 4e00-9fff"), pins: [script] },
    Font { name: "Sans", ranges: Range.parse_all("20-7e a0-24f"), pins: [script] },
  ]
}

fn arabic_fonts() -> List<Font> {
  script = Pin { ranges: Range.parse_all("600-6ff") }
  [
    Font { name: "Arabic", ranges: Range.parse_all("20-7e 621-652"), pins: [script] },
    Font { name: "Persian", ranges: Range.parse_all("20 600-6ff"), pins: [script] },
  ]
}

fn main() {
  latin = Index(latin_fonts())
  show(latin, "東京 Dvořák")
  show(latin, "東京 Live")

  arabic = Index(arabic_fonts())
  show(arabic, "Live عشقی")  // Only Persian has this word's last letter.
  show(arabic, "Live عشق")
}
```
```text
Japanese[東京 ] Sans[Dvořák]
Japanese[東京 Live]
Arabic[Live ] Persian[عشقی]
Arabic[Live عشق]
```

To run it: `stet run demo/words.stet`.

A word can still be cut if none of those fonts has all of the title's letters in the script, or at a character that the pin leaves out, such as an apostrophe.

## Letters that a font draws badly
Japanese and Chinese fonts carry full-width Cyrillic, Greek and curly quotes, and using those saves a font change. A font's `avoids` rules it out for such letters, and leaves the choice among the other fonts open. This has the same imports and `show` as the last example.

```stet
fn main() {
  quotes = Range.parse_all("2018-201d")
  index = Index([
    Font { name: "Sans", ranges: Range.parse_all("20-7e 400-4ff 2018-201d") },
    Font {
      name: "Chinese",
      ranges: Range.parse_all("20-7e 2018-201d 4e00-9fff"),
      avoids: quotes,
      pins: [Pin { ranges: quotes, language: "zh" }],
    },
    Font {
      name: "Japanese",
      ranges: Range.parse_all("20-7e 391-3c9 401-451 3040-30ff 4e00-9fff"),
      avoids: Range.parse_all("370-52f"),  // These are Greek and Cyrillic.
    },
  ])

  show(index, "Кино の歌")
  show(index, "“东京”")
  show(index, "“东京”", "zh-Hans")
  show(index, "Ω の歌")  // No other font has Ω, so Japanese still draws it.
}
```
```text
Sans[Кино ] Japanese[の歌]
Sans[“] Chinese[东京] Sans[”]
Chinese[“东京”]
Japanese[Ω の歌]
```

To run it: `stet run demo/avoids.stet`.

- **A letter's first character decides.** Avoiding an accent doesn't avoid the letters that carry it, and a wholly invisible letter is never avoided. The ranges may be in any order, may overlap, and may include characters that the font lacks.
- **Pins come first.** A letter that's covered by pins that hold gets their fonts, whatever those avoid.
- **The rule for emoji fonts comes last,** and chooses among the fonts that are left. So an emoji that its emoji fonts avoid goes to a text font, and a digit that its text fonts avoid goes to an emoji font that has it.
- **Avoiding a letter never makes it undrawable.** If every font that can draw it avoids it, they all keep it, and an optional font doesn't count. To stop a font from ever drawing a character, leave it out of the font's `ranges`.

Avoided ranges don't change a scan or `fonts_for` either.

## Calls
| Call | What it does |
|-|-|
| `Range(first, last)` | Makes a range of code points that includes both ends, or fails with `InvalidRange`. |
| `Range.parse_all(text)` | Reads a font's ranges as `fc-query -i 0 -f '%{charset}\n' font.ttf` prints them, or fails with `InvalidRange`. Keep the `-i`, which picks one face, and the `\n`. Without them, a file's faces are run together, which can read as a much larger range. |
| `Index(fonts)` | Builds the index, for any number of fonts. A font's id is its position in this list. |
| `index.split(title, language)` | Returns the runs. The language may be left out. Each run has its `text`, its `start` in bytes, and its `font`, which is none if it's undrawable. |
| `index.scan(titles)` | Returns a `Report` of the missing characters, the letters whose marks are only in other fonts, and how many titles each optional font would complete. |
| `Scanner(index)` | Does the same for a catalog that isn't all in memory, with `add(title)` and `report()`. |
| `index.fonts_for(char)` | Lists the fonts that can draw a character, including optional ones. |
| `index.footprint()` | Says how large the index's tables are. Its `bytes` include the tables for pins, avoided ranges and emoji fonts, and its two counts don't. |

A split never uses an optional font. It has the fewest changes that the pins, avoided ranges and emoji fonts allow. If two splits tie, the winner has the more preferred font at the first letter where they differ. NOTES.md has the finer rules.

## Size and speed
The index is one sorted list of 4-byte boundaries. Each begins a stretch of code points and names a set of fonts, and each distinct set is stored once, at a bit for each font. There's also a fixed 9 KB to speed up lookups. Splitting takes time in proportion to the title's length.

bench/main.stet times a million made-up titles, of which 60% are ASCII and 10% mix scripts. On one core:

| Fonts | Ranges | Index | Build | Split all | Scan all |
|-:|-:|-:|-:|-:|-:|
| 12 | 27,000 | 44 KB | 1 ms | 0.18 s | 0.15 s |
| 200 | 524,000 | 718 KB | 31 ms | 0.26 s | 0.22 s |

Those fonts have no pins, avoided ranges or emoji fonts, so a title that fits one font takes a shortcut. With any of those, every title is split letter by letter, and the benchmark's splits take five to seven times as long.

Pins have a second table like the fonts', with its own 9 KB and a bit for each pin in each distinct set. So a thousand pins of one character each take 0.15 MB, 10,000 take 13 MB, and 50,000 take 313 MB. A letter also takes about 10 ns for each matching pin that covers it.

Avoided ranges have a table of their own too, if there are any, with 9 KB and a bit for each font in each distinct set. 10,000 fonts that each avoid something different take 13 MB.

## What's proved and what's tested
These are proved for any fonts, pins, avoided ranges, titles and languages. rules.stet defines the words that the claims use, in terms of the fonts that you gave, and `stet prove --list-claims` prints the claims.

A *letter* is what a reader sees as one character, with any marks and invisible characters that follow it. A font *can draw* a letter if the font isn't optional and has all of the letter's characters. It *has* those in its ranges, with two exceptions. Every font has the invisible ones, such as joiners and direction marks. And a font has the Thai vowel "am", U+0E33, only if its ranges also have U+0E4D and U+0E32, which a renderer draws in its place. The same goes for Lao U+0EB3, with U+0ECD and U+0EB2.

**The index**
- `fonts_for` lists exactly the fonts that have a character, including optional ones, in order of preference.
- `Range(first, last)` accepts just the ranges that are in order and within Unicode.

**A split**
- The runs, joined together, are exactly the title. Each run's text is what the title has at its `start`. No run is empty, and neighbors never have the same font.
- Every run begins with a whole letter, so a letter and its marks share a font or are undrawable together. No run after the first begins with a mark, even behind invisible characters.
- A skin tone is either the first character of its letter, or comes after a picture in it, such as ✌ or ©. So an ordinary letter never needs a font that has the tone after it. That a picture keeps its tone is only tested.
- A run's font can draw all of its letters. A letter is undrawable if no font can draw it, and never otherwise.
- No font is given a Thai or Lao "am" unless its ranges have that character and both its parts.
- Every drawable letter gets a font that it's allowed, by the rules for pins, languages, avoided ranges and emoji in NOTES.md. In particular, an emoji gets an emoji font if one can draw it and doesn't avoid it. A symbol that's text by default, such as ❤ with no U+FE0F after it, doesn't count as an emoji.
- No font draws a letter that it avoids, unless the letter is pinned to it, or every font that can draw the letter avoids it.
- No other choice of allowed fonts for the letters has fewer changes. Of those that have as few, this one has the more preferred font at the first letter where they differ.
- These rules allow only one answer, so the shortcut for a title that fits one font gives the same runs as the long way.
- Pins, languages, avoided ranges and emoji fonts never change which letters are undrawable.
- If you give no pins, avoided ranges or emoji fonts, a letter is allowed every font that can draw it, whatever the language.

**A scan,** by `index.scan` or a `Scanner`
- It counts as incomplete exactly the titles whose split has an undrawable run.
- It gives each optional font a *gain*, which is exactly how many more titles would be complete if you added that font alone.
- It lists each optional font once, with the greatest gain first and ties in order of preference. `best_gain` gives the best of them even if you reorder the list, or none if every gain is 0.
- It lists exactly the missing characters and combinations. A character is missing if no font has it, apart from optional ones. A missing *combination* is an undrawable letter with no missing character, as when one font has the letter and only another has its accent. Each comes with how many titles have it and the first of those, and the ones in the most titles come first.
- Pins, avoided ranges and emoji fonts change none of those counts and lists.

**No panics**
- No fonts, ranges, pins, languages or titles can make one of the calls above panic, and building, splitting and scanning always finish. The one exception is that a `Scanner` panics after 2^63 - 1 titles.
- Even so, `stet release` rejects an app that says `must not panic` and builds an index, splits or scans. Write `must only panic explicitly` instead, and put `claim never panics` on your functions that split or scan.

### Where the proofs stop
- **Memory and time.** Running out of memory isn't covered. While a title is being split letter by letter, it takes about 32 bytes for each letter, and 8 more for every 64 fonts, as well as its runs. A million letters, each in its own run, took 60 MB with 12 fonts, and 1.2 GB with 10,000. So limit the size of a title from outside, as you would any input. A `Scanner` keeps each distinct missing character and combination, and a million of them took 150 MB, with the report.
- **What a font really draws.** The proofs go by the ranges that you give. Those don't say whether a font has one picture for a flag or a joined emoji. A renderer can also draw some letters that are called undrawable, as by using `é` for `e` and a combining accent.
- **The renderer.** Which characters need no glyph, that a mark attaches across them, and that "am" is drawn in two parts, is how HarfBuzz 6.0 behaves. A test compares every character with a list of invisible ones that was measured there. No other renderer has been tried.
- **Unicode.** What's a grapheme, a mark or a default ignorable, and which characters are emoji or pictures, is whatever Stet's Unicode library says. The proofs take that library's claims and std's as given, including a few that their authors only assume.

### Only tested
- **Which ranges `Range.parse_all` reads** from a text, and which texts it refuses.
- **That a skin tone stays with the picture that it directly follows.** A test puts a tone after each of Unicode's characters.
- **That the three tables of emoji properties are the Unicode library's.** A test compares them at every character.
- **The numbers in `index.footprint()`,** and that equal sets and touching ranges are stored once.
- **That time grows in proportion to the input.** test/large.stet runs titles of millions of characters, including single letters of that size, a million stray skin tones, 10,000 fonts, 10,000 pins and a million avoided ranges.

Splits and scans are also compared with a plain model, on random fonts, pins, avoided ranges, languages and titles, which would catch a slip in the claims' own definitions. Each of Unicode's marks is tried after a letter.

An app that claims `never panics` of its calls to this package proves the claims that it relies on again when it's released. slow/importer.sh tries those proofs, so run it after changing one.
