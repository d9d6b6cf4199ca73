# Reviews

## 2027-01-08, at cc387ec
**No bug found.**

### What was tried
All of it went through programs that add the package, as an app would.
- 60,000 random splits and 3,000 scans matched a new model that tries every choice of fonts, and takes its graphemes from Perl. They had 0 to 129 fonts, many ties, and pins, languages, avoided ranges, emoji fonts and optional fonts together. The titles had marks, joiners, selectors, flags, jamo and control characters. A `Scanner` that reported after every title agreed with `scan`.
- The ticket's cases 1 to 6, the README's examples and slow/importer.sh all pass.
- Every character was tried after "a" in two real fonts, and shaped by HarfBuzz 6.0. No box went unreported.
- `Range.parse_all` read what `fc-query` prints for 22 real fonts, and refused text that only resembles ranges.
- 15,552 titles of 60,000 to 100,000 characters, each repeating two or three kinds of character, took under 30 ms each to split and scan. Building grew in proportion, up to 2,000 fonts of 3,000 ranges. The README's memory figures for a million letters are right.

### For the owner to decide
1. **An app that says `must not panic` can't be released with this package.** `stet release` rejects its calls of `Index(fonts)`, `split` and `scan` as "may panic", even inside a function with `claim never panics`. No panic was seen. The README seemed to offer this, but slow/importer.sh tries the weaker `must only panic explicitly`, with which the app is released. Should the stricter line work too?

The rest are gaps that README.md or NOTES.md names. Each behaves as described there, but could hurt a user.

2. **A letter that all of its fonts avoid is drawn badly, and nothing says so.** With JP avoiding 400-52f, and an optional Sans that has Cyrillic, "Кино の" is one run in JP. A scan calls it complete, and gives Sans a gain of 0. This is the open question in NOTES.md.
3. **An avoided digit can go to the emoji font.** If the only text font avoids 30-39 and the emoji font has them, "Top 40" is Brand[Top ] Emoji[40].
4. **Some text that the renderer can draw is called undrawable.** With DejaVu Sans, HarfBuzz shows no box for U+06C0 or the ideographic space U+3000, but both are reported. A font with 20-7e a0-ff draws "Café", but not "Cafe<0301>". A tab is undrawable too, unless a font lists it.
5. **A stray skin tone takes the letter before it.** "Hi<1F3FD>" is Brand[H] and an undrawable "i<1F3FD>", though Brand has the i and the emoji font has the tone.
6. **A joined emoji counts as drawable if a font has its parts.** A font with just 1f3a4 and 1f469 gets "<1F3A4><200D><1F469>", and a scan calls it complete, whether or not the font has one picture for it.
7. **Two faces' ranges that are run together can be read as a huge range.** "20-7e fb01-fb02" followed at once by "0 d 20-7e" is accepted, with the range fb01-fb020. The README's `fc-query` command avoids this.

## 2027-01-08, a second review, at 570ac1d
**No bug found.**

### What was tried
The first review used made-up text, so this one began with real text. It too went through programs that add the package.
- 221,268 translated phrases from 174 locales, composed and decomposed, were split with their languages and scanned. The fonts were four real ones and seven made-up ones, with pins and avoided ranges. Every split and the whole report matched a new model that takes its graphemes from ICU 72. Where fonts were made to change at nearly every letter, no grapheme was cut.
- Each of ICU's 3,664 emoji went whole to the emoji font, apart from the five bare skin tones (point 5 above).
- Each assigned character up to U+1FAFF, apart from private ones, was shaped by HarfBuzz 6.0 in a made-up font that has only that character. Two showed a box (point 10).
- Development, plain, released and JavaScript builds gave the same answers for those phrases, with 70 fonts.
- Threads that share an index gave the same splits and reports as one thread. So did a `Scanner` that was copied halfway, or fed from one reused buffer. Runs were still good after their index was replaced.
- The footprints of 400 random indexes matched a count made another way. An index with a million distinct sets was built in 0.2 s, and 400,000 nearly identical missing combinations were scanned in 0.7 s. 10,000 pins add 10 microseconds to each title, even in another language.

### For the owner to decide
Each of these follows the rules in README.md and NOTES.md, but could hurt a user. Fonts are in order of preference.

8. **A tie can put the font change inside a word, when a space would cost no more.** With JP (20-7e a0-ff 3000-30ff 4e00-9fff) and Sans (20-7e a0-24f), "東京 Dvořák" is JP[東京 Dvo] Sans[řák]. It's worse where letters join. With Arabic (20-7e 621-652) and Persian (20 600-6ff), "Live <0639><0634><0642><06CC>" has just the word's last letter in Persian. Should a change between words win the tie?
9. **The README's Latin pin makes a patchwork of Vietnamese.** With Brand (20-7e a0-17f) and Sans (20-7e a0-24f 1e00-1eff), "Việt Nam" is one run in Sans. Give Brand the README's pin, 41-5a 61-7a c0-24f, and it's Brand[Vi] Sans[ệ] Brand[t Nam]. The README's "Sơn Tùng" suggests that this pin is safe for Vietnamese. With 1e00-1eff in the pin too, it's one run again.
10. **Thai and Lao "am" can show a box that nothing reports.** HarfBuzz draws U+0E33 as U+0E4D and U+0E32, and takes U+0EB3 apart likewise. With a trimmed Brand (e01-e3a e40-e4c) and Thai (e01-e5b), "คำ" goes to Brand, and a scan calls it complete. HarfBuzz gives a box with Brand's characters, and none with Thai's.
11. **A scan recommends the lesser font if a script is divided between two.** With optional Han (4e00-9fff), Kana (3040-30ff) and Thai fonts, three titles "東京の歌" and one "รัก" give Thai a gain of 1, and the others 0.
12. **A language's pin is easy to lose.** With SC before a JP that pins 4e00-9fff for "ja" and lacks 东, "直骨" in "ja" is in JP, but all of "直骨 东" is in SC. With pins for "zh" and "zh-Hant", a title in "zh-TW" or "zh-HK" gets the Simplified font.
13. **Two kinds of emoji can miss the font that has them.** Scotland's flag goes to an emoji font with only the plain black flag, 1f3f4, though the next also lists the tags e0061-e007f. And ten joined emoji, such as "<1F3F3><200D><26A7>", go to a text font that has their parts if the catalog has dropped their U+FE0F.
