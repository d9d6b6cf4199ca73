# fontcover
This package chooses the fonts for a song title in any script, so that it doesn't look like a ransom note. You tell it which characters each of your fonts has. It splits each title into runs with the fewest font changes, and never parts a letter from its accents. It can also scan a whole catalog for the characters that you lack, and say which font would be the best one to add.

## Splitting a title and scanning a catalog
Add the package to a program with `stet add DIR music/fontcover`, where DIR is this folder.

```stet
import music/fontcover { Font, Index, Range }

fn main() {
  // List the fonts in order of preference.
  index = Index([
    Font { name: "Brand", ranges: Range.parse_all("20-7e a0-ff") },
    Font { name: "Sans", ranges: Range.parse_all("20-7e a0-24f 300-36f 400-4ff") },
    Font { name: "Japanese", ranges: Range.parse_all("20-7e 3000-30ff 4e00-9fff") },
    Font { name: "Korean", ranges: [Range(0xac00, 0xd7a3)], is_optional: true },
  ])

  for run in index.split("東京 to Москва 봄") {
    name: Str = if run.font is some(font) { index.names[font] } else { "undrawable" }
    Console.print("{name}: '{run.text}'")
  }

  report = index.scan(["Déjà Vu", "봄날", "봄", "รัก"])
  if report.best_gain() is some(gain) {
    Console.print("{index.names[gain.font]} would complete {gain.titles} titles")
  }
}
```
```text
Japanese: '東京'
Sans: ' to Москва '
undrawable: '봄'
Korean would complete 2 titles
```

Build one `Index` from your fonts, and keep it. `split` returns a title's runs, and you draw each in its font. A run has no font if none of yours can draw it.

A font that's marked `is_optional` is one that the app could add. A split never uses it, but `scan` counts how many more titles it would complete.

To run this example here, use `stet run demo/first.stet`. For a longer one that prints a whole report, run demo/main.stet.

The fewest changes alone can give a title a black heart, an emoji font's digits or the wrong country's letter shapes. To prevent that, designers can pin letters to a font, by language, keep a font from the letters that it draws badly, and name their emoji fonts. [DESIGNING.md](DESIGNING.md) shows how.

## Calls
| Call | What it does |
|-|-|
| `Range(first, last)` | Makes a range of code points that includes both ends, or fails with `InvalidRange`. |
| `Range.parse_all(text)` | Reads a font's ranges as `fc-query -i 0 -f '%{charset}\n' font.ttf` prints them, or fails with `InvalidRange`. |
| `Font { name, ranges }` | Describes a font. You may also set `is_optional`, `is_emoji`, `pins` and `avoids`, so end a pattern that takes a `Font` apart with `..`. Any list of ranges may be in any order, and may overlap. |
| `Pin { ranges, language }` | Keeps those letters in the font that has this among its `pins`. The language may be left out. |
| `Index(fonts)` | Builds the index, for any number of fonts. A font's id is its position in this list, and `index.names[id]` is its name. |
| `index.split(title, language)` | Returns the runs. The language may be left out. Each run has its `text`, its `start` in bytes, and its `font`, which is none if it's undrawable. |
| `index.scan(titles)` | Returns a `Report` of what's missing, and of each optional font's gain. Its `best_gain()` says which font to add. |
| `Scanner(index)` | Does the same for a catalog that isn't all in memory, with `add(title)` and `report()`. |
| `index.fonts_for(char)` | Lists the fonts that have a character. |
| `index.footprint()` | Says how large the index's tables are. Its `bytes` include the tables for pins, avoided ranges and emoji fonts, and its two counts don't. |

## What's proved and what's tested
These are proved for any fonts, titles and languages, and `stet prove --list-claims` prints the claims. Here a *letter* is what a reader sees as one character, and a *policy* is the fonts' pins, avoided ranges and emoji settings. The next section says exactly what a letter is, and when a font can draw one.

**A split**
- The runs, joined together, are exactly the title. Each run's text is what the title has at its `start`. No run is empty, and neighbors never have the same font.
- Every run begins with a whole letter, so a letter and its marks share a font or are undrawable together. No run after the first begins with a mark, even behind invisible characters.
- A skin tone either begins its letter, or comes after a picture in it, such as ✌. So an ordinary letter never needs a font that has the skin tone after it.
- A run's font can draw all of its letters. A letter is undrawable if no font can draw it, and never otherwise, whatever the policy and the language.
- Every drawable letter gets a font that it's allowed, by the rules in [NOTES.md](NOTES.md). With no policy, it's allowed every font that can draw it.
- An emoji gets an emoji font, if one can draw it and doesn't avoid it.
- No font draws a letter that it avoids, unless the letter is pinned to it, or every font that can draw the letter avoids it.
- No other choice of allowed fonts has fewer changes. Of those that have as few, this one has the more preferred font at the first letter where they differ. That leaves only one answer, so the shortcut for a title that fits one font changes nothing.

**A scan,** by `index.scan` or a `Scanner`
- It counts as incomplete exactly the titles whose split has an undrawable run.
- It gives each optional font a *gain*, which is exactly how many more titles would be complete if you added that font alone.
- It lists each optional font once, with the greatest gain first and ties in order of preference. `best_gain` gives the best of them even if you reorder the list, or none if every gain is 0.
- It lists exactly the missing characters and combinations. A character is missing if no font has it, apart from optional ones. A missing *combination* is an undrawable letter with no missing character, as when one font has the letter and only another has its accent.
- Each of those comes with how many titles have it, and the first such title. The ones in the most titles come first, and ties are in order of code point.
- A policy changes none of those counts and lists.

**The index**
- `fonts_for` lists exactly the fonts that have a character, including optional ones, in order of preference.
- `Range(first, last)` accepts just the ranges that are in order and within Unicode.
- No fonts, ranges, pins, languages or titles can make one of the calls above panic, and building, splitting and scanning always finish. The one exception is that a `Scanner` panics after 2^63 - 1 titles.

**These are only tested**
- `Range.parse_all` reads the right ranges from a text, and refuses a text that isn't ranges.
- A skin tone stays with the picture that it directly follows. A test puts a tone after each of Unicode's characters.
- The three tables of emoji properties are the Unicode library's. A test compares them at every character.
- The numbers in `index.footprint()` are right, and equal sets and touching ranges are stored once.
- Time grows in proportion to the input. test/large.stet runs titles of millions of characters, 10,000 fonts, 10,000 pins and a million avoided ranges.

Splits and scans are also compared with a plain model on random inputs, which would catch a slip in the claims' own definitions. Each of Unicode's marks is tried after a letter.

## Letters, and the fonts that can draw them
A *letter* is a Unicode grapheme, with any marks and invisible characters that follow it. So a flag, a joined emoji and a Hangul syllable are each one letter. A skin tone (U+1F3FB to U+1F3FF) begins a new letter, as at a title's start, unless the letter that it would join already has a picture. A *picture* is any character with Unicode's Extended_Pictographic property.

A font *can draw* a letter if the font isn't optional and has all of the letter's characters. It *has* the characters in its ranges, with two exceptions:
- Every font has the invisible characters, such as joiners, direction marks and variation selectors.
- A font has the Thai vowel "am", U+0E33, only if its ranges also have U+0E4D and U+0E32, which a renderer draws in its place. The same goes for Lao U+0EB3, with U+0ECD and U+0EB2.

## Limits
These hold however the fonts are set up. DESIGNING.md gives the limits of pins and avoided ranges, and says when a font can change inside a word.

- **Ranges don't say what a font really draws.** A font that has the parts of a flag or a joined emoji is taken to draw it, whether or not it has one picture for the whole, or has it in color.
- **A flag's tags are invisible characters.** So Scotland's flag can go to an emoji font that has only the plain black flag, U+1F3F4, though a later one also lists the tags. A scan calls it complete.
- **A symbol that's text by default is only an emoji with its U+FE0F.** So if your catalog has dropped that character, ❤ goes to a text font that has it. So do a few joined emoji, such as U+1F3F3 U+200D U+26A7, the transgender flag.
- **A skin tone joins any picture,** even one that takes no tone, such as ©, ® or ™. That can make the picture undrawable.
- **Some text that a renderer could draw is called undrawable.** A font that has `é` can't draw `e` with a combining accent unless it has those two characters. If your renderer composes them, pass your titles through `unicode.nfc` first. Other characters that a renderer can stand in for, such as U+06C0 and the ideographic space U+3000, need a font too. So do tabs, line breaks, and all other spaces and control characters.
- **A scan weighs each optional font alone.** A title that needs two of them counts for neither. So if Han and kana are in separate fonts, a scan can recommend a Thai font that completes fewer titles than that pair would.
- **Two faces' ranges can be misread as one huge range** if they're run together. So keep the `-i` in the `fc-query` command above, which picks one face, and the `\n`.
- **The renderer is taken to be HarfBuzz 6.0.** It decides which characters need no glyph, that a mark attaches across them, and that "am" is drawn in two parts. A test compares every character with a list of invisible ones that was measured there. No other renderer has been tried.
- **Unicode is whatever Stet's Unicode library says.** That decides what's a grapheme, a mark, a default ignorable, an emoji or a picture. The proofs take that library's claims and std's as given, including a few that their authors only assume.
- **An app can't say `must not panic`** if it builds an index, splits or scans, since `stet release` rejects it. Write `must only panic explicitly` instead, and put `claim never panics` on your functions that split or scan. Your release then proves the package's claims that those rely on.

## Size and speed
The index is one sorted list of 4-byte boundaries. Each begins a stretch of code points and names a set of fonts, and each distinct set is stored once, at a bit for each font. There's also a fixed 9 KB to speed up lookups.

bench/main.stet times a million made-up titles, of which 60% are ASCII and 10% mix scripts. These are its results on one core:

| Fonts | Ranges | Index | Build | Split all | Scan all |
|-:|-:|-:|-:|-:|-:|
| 12 | 27,000 | 44 KB | 1 ms | 0.18 s | 0.15 s |
| 200 | 524,000 | 718 KB | 31 ms | 0.26 s | 0.22 s |

Those fonts have no policy. With one, every title is split letter by letter, and the benchmark's splits take five to seven times as long.

The package sets no size limits, and the proofs don't cover running out of memory. So limit the size of a title from outside, as you would any input.
- **A split** that goes letter by letter takes about 32 bytes for each letter, and 8 more for every 64 fonts, as well as its runs. A million letters, each in its own run, took 60 MB with 12 fonts, and 1.2 GB with 10,000.
- **A `Scanner`** keeps each distinct missing character and combination. A million of them took 150 MB, with the report.
- **Pins** have a second table like the fonts', with a bit for each pin in each distinct set. A thousand pins of one character each take 0.15 MB, 10,000 take 13 MB, and 50,000 take 313 MB. Each pin adds about 1 ns to every split, even in another language, and a letter takes about 10 ns for each matching pin that covers it.
- **Avoided ranges** have a third such table, if there are any. 10,000 fonts that each avoid something different take 13 MB.
