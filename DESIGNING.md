# Setting up an app's fonts
This page is for designers, and for whoever writes their choices down as a list of `Font`s. A font has three settings that decide which letters it's given: `pins`, `avoids` and `is_emoji`. [NOTES.md](NOTES.md) has the exact rules for them, and [README.md](README.md) says what the package can't do.

Each example is part of a demo, which the command below it runs. The demos print with `show`, from demo/runs.stet, which splits a title and writes each run as Font[text].

## Pins, languages and emoji fonts
Mark your emoji fonts, pin letters to the fonts that should draw them, and give `split` the title's language.

```stet
fn app_fonts() -> List<Font> {
  // This has the Latin letters that Brand lacks too, and leaves out the space.
  latin = Pin { ranges: Range.parse_all("41-5a 61-7a c0-2ff 1e00-1eff") }
  kanji = Pin { ranges: Range.parse_all("4e00-9fff"), language: "ja" }
  [
    Font { name: "Brand", ranges: Range.parse_all("20-7e a0-17f"), pins: [latin] },
    Font { name: "Sans", ranges: Range.parse_all("20-7e a0-36f 1e00-1eff 2764") },
    Font { name: "Chinese", ranges: Range.parse_all("20-7e 4e00-9fff") },
    Font { name: "Japanese", ranges: Range.parse_all("20-7e 3040-30ff 4e00-9fff"), pins: [kanji] },
    Font { name: "Emoji", ranges: Range.parse_all("20 30-39 2764 1f389"), is_emoji: true },
  ]
}

fn main() {
  index = Index(app_fonts())
  show(index, "東京 (Live)")
  show(index, "東京 (Live)", "ja-JP")
  show(index, "I ❤\u{fe0f} NY")
  show(index, "22 🎉")
  show(index, "Sơn Tùng")  // Brand lacks ơ, so its pin is ignored for this title.
  show(index, "Việt Nam")  // It lacks ệ too.
}
```
```text
Chinese[東京] Brand[ (Live)]
Japanese[東京] Brand[ (Live)]
Brand[I ] Emoji[❤️] Brand[ NY]
Brand[22 ] Emoji[🎉]
Sans[Sơn Tùng]
Sans[Việt Nam]
```

To run it: `stet run demo/pins.stet`.

- **A pin should cover its whole script, including the letters that its font lacks.** The pin then gives way for a title that has one of those, and the word stays in one font. A Latin pin that stopped at `24f` would give Brand[Vi] Sans[ệ] Brand[t Nam]. The one above has Vietnamese and Azerbaijani. If your titles use rarer Latin letters, such as `2c60-2c7f` or `a720-a7ff`, add those.
- **Leave spaces out of a pin.** A pin that has the space takes it from other scripts' phrases too, so a Latin pin of `20-7e` would change font on both sides of every space in an Arabic title.
- **One letter can lose a pin for the whole title.** If a Japanese font pins Han for "ja" and lacks 东, then "直骨" is drawn in it, but all of "直骨 东" goes to the Chinese font, with Chinese letter shapes.
- **A pin can't take an emoji from the emoji fonts.** It can give them other letters, such as digits, which otherwise stay out of those fonts.

## Simplified and Traditional Chinese
A pin for "zh" also applies to titles in "zh-Hant", but gives way to a pin for that longer language.

**A region doesn't imply a script.** A pin for "zh-Hant" doesn't apply to a title in "zh-TW", which would get the font for "zh". So a Traditional font needs pins for "zh-Hant", "zh-TW", "zh-HK" and "zh-MO".

```stet
fn app_fonts() -> List<Font> {
  han = Range.parse_all("4e00-9fff")
  traditional =
    ["zh-Hant", "zh-TW", "zh-HK", "zh-MO"].map(language => Pin { ranges: han, language })
  [
    Font { name: "Simplified", ranges: han, pins: [Pin { ranges: han, language: "zh" }] },
    Font { name: "Traditional", ranges: han, pins: traditional },
  ]
}

fn main() {
  index = Index(app_fonts())
  for language in ["zh-CN", "zh-TW", "zh_HK"] { show(index, "直骨", language) }
}
```
```text
Simplified[直骨]
Traditional[直骨]
Traditional[直骨]
```

To run it: `stet run demo/chinese.stet`.

## Keeping a word in one font
A split knows nothing of words. The order of preference settles a tie, even if that changes the font inside a word where a space would cost no more. So with no pins, the fonts below give Japanese[東京 Dvo] Sans[řák], and part a Persian word from its last letter, which should be joined to it.

To prevent that, **pin the script to every font that should draw it.** A font that lacks one of the title's letters in that script then gives up all of them.

```stet
fn latin_fonts() -> List<Font> {
  script = Pin { ranges: Range.parse_all("41-5a 61-7a c0-2ff 1e00-1eff") }
  [
    Font { name: "Japanese", ranges: Range.parse_all("20-7e a0-ff 4e00-9fff"), pins: [script] },
    Font { name: "Sans", ranges: Range.parse_all("20-7e a0-24f"), pins: [script] },
  ]
}

fn arabic_fonts() -> List<Font> {
  script = Pin { ranges: Range.parse_all("600-6ff") }
  [
    Font { name: "Arabic", ranges: Range.parse_all("20-7e 621-652"), pins: [script] },
    Font { name: "Persian", ranges: Range.parse_all("20 600-6ff"), pins: [script] },
  ]
}

fn main() {
  latin = Index(latin_fonts())
  show(latin, "東京 Dvořák")
  show(latin, "東京 Live")

  arabic = Index(arabic_fonts())
  show(arabic, "Live عشقی")  // Only Persian has this word's last letter.
  show(arabic, "Live عشق")
}
```
```text
Japanese[東京 ] Sans[Dvořák]
Japanese[東京 Live]
Arabic[Live ] Persian[عشقی]
Arabic[Live عشق]
```

To run it: `stet run demo/words.stet`.

A word can still be cut if none of those fonts has all of the title's letters in the script. It can also be cut at a character that the pin leaves out. If only the Japanese font has the curly apostrophe, "Dvořák’s" is Sans[Dvořák] Japanese[’] Sans[s].

## Letters that a font draws badly
Japanese and Chinese fonts carry full-width Cyrillic, Greek and curly quotes, and using those saves a font change. A font's `avoids` rules it out for such letters, and leaves the choice among the other fonts open.

```stet
fn main() {
  quotes = Range.parse_all("2018-201d")
  index = Index([
    Font { name: "Sans", ranges: Range.parse_all("20-7e 400-4ff 2018-201d") },
    Font {
      name: "Chinese",
      ranges: Range.parse_all("20-7e 2018-201d 4e00-9fff"),
      avoids: quotes,
      pins: [Pin { ranges: quotes, language: "zh" }],
    },
    Font {
      name: "Japanese",
      ranges: Range.parse_all("20-7e 391-3c9 401-451 3040-30ff 4e00-9fff"),
      avoids: Range.parse_all("370-52f"),  // These are Greek and Cyrillic.
    },
  ])

  show(index, "Кино の歌")
  show(index, "“东京”")
  show(index, "“东京”", "zh-Hans")
  show(index, "Ω の歌")  // No other font has Ω, so Japanese still draws it.
}
```
```text
Sans[Кино ] Japanese[の歌]
Sans[“] Chinese[东京] Sans[”]
Chinese[“东京”]
Japanese[Ω の歌]
```

To run it: `stet run demo/avoids.stet`.

- **Avoid the letters, and not their accents.** Avoiding an accent doesn't avoid the letters that carry it.
- **Use a pin to make an exception.** Above, the Chinese font avoids the quotes, but still draws them in a Chinese title.
- **Take care in avoiding emoji or digits.** An emoji that its emoji fonts avoid goes to a text font. A digit that its text fonts avoid goes to an emoji font that has it, as in Brand[Top ] Emoji[40].
- **A font still draws a letter that it avoids if none of the app's other fonts will,** as with Ω above. Nothing reports that: a scan calls the title complete, and an optional font that would draw the letter well gains nothing by it. To stop a font from ever drawing a character, leave it out of the font's `ranges`.
