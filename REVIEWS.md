# Reviews

## 2027-01-08, at cc387ec
**No bug found.**

### What was tried
All of it went through programs that add the package, as an app would.
- 60,000 random splits and 3,000 scans matched a new model that tries every choice of fonts, and takes its graphemes from Perl. They had 0 to 129 fonts, many ties, and pins, languages, avoided ranges, emoji fonts and optional fonts together. The titles had marks, joiners, selectors, flags, jamo and control characters. A `Scanner` that reported after every title agreed with `scan`.
- The ticket's cases 1 to 6, the README's examples and slow/importer.sh all pass.
- Every character was tried after "a" in two real fonts, and shaped by HarfBuzz 6.0. No box went unreported.
- `Range.parse_all` read what `fc-query` prints for 22 real fonts, and refused text that only resembles ranges.
- 15,552 titles of 60,000 to 100,000 characters, each repeating two or three kinds of character, took under 30 ms each to split and scan. Building grew in proportion, up to 2,000 fonts of 3,000 ranges. The README's memory figures for a million letters are right.

### For the owner to decide
1. **An app that says `must not panic` can't be released with this package.** `stet release` rejects its calls of `Index(fonts)`, `split` and `scan` as "may panic", even inside a function with `claim never panics`. No panic was seen. The README seemed to offer this, but slow/importer.sh tries the weaker `must only panic explicitly`, with which the app is released. Should the stricter line work too?

The rest are gaps that README.md or NOTES.md names. Each behaves as described there, but could hurt a user.

2. **A letter that all of its fonts avoid is drawn badly, and nothing says so.** With JP avoiding 400-52f, and an optional Sans that has Cyrillic, "Кино の" is one run in JP. A scan calls it complete, and gives Sans a gain of 0. This is the open question in NOTES.md.
3. **An avoided digit can go to the emoji font.** If the only text font avoids 30-39 and the emoji font has them, "Top 40" is Brand[Top ] Emoji[40].
4. **Some text that the renderer can draw is called undrawable.** With DejaVu Sans, HarfBuzz shows no box for U+06C0 or the ideographic space U+3000, but both are reported. A font with 20-7e a0-ff draws "Café", but not "Cafe<0301>". A tab is undrawable too, unless a font lists it.
5. **A stray skin tone takes the letter before it.** "Hi<1F3FD>" is Brand[H] and an undrawable "i<1F3FD>", though Brand has the i and the emoji font has the tone.
6. **A joined emoji counts as drawable if a font has its parts.** A font with just 1f3a4 and 1f469 gets "<1F3A4><200D><1F469>", and a scan calls it complete, whether or not the font has one picture for it.
7. **Two faces' ranges that are run together can be read as a huge range.** "20-7e fb01-fb02" followed at once by "0 d 20-7e" is accepted, with the range fb01-fb020. The README's `fc-query` command avoids this.
