// Runs the package on inputs far larger than real ones, where work that grew faster than its input
// would never finish.
import fontcover { Font, Gain, Index, Pin, Range, Scanner }

const million = 1_000_000

fn check(is_right: Bool, label: Str) {
  if not is_right { panic("wrong answer for {label}") }
  Console.print("ok: {label}")
}

// Returns the first `count` Han characters, from U+4E00 on.
fn han_title(count: Size) -> Text {
  var title = ""
  for n in 0..count {
    title.push_char(Char.of(u32(0x4e00 + n)) else panic("it's in Han"))
  }

  title
}

fn check_long_titles(index: Index) {
  check(index.split("a東".repeat(million)).size == 2 * million, "a change at every letter")

  piled = index.split("東a" + "\u{301}".repeat(million))
  check(piled.map(run => run.text.size) == [3, 1 + 2 * million], "a million marks on one letter")

  hidden = index.split("東a" + "\u{200e}".repeat(million) + "東")
  check(hidden.map(run => run.text.size) == [3, 1 + 3 * million, 3], "a million direction marks")

  flags = index.split("🇯🇵".repeat(million) + "a")
  check(flags.map(run => run.font) == [none, some(0)], "a million undrawable flags")
}

// Each of these repeats something that Unicode's rules for graphemes look back over, or that's
// joined to the letter before it. The fonts have none of them.
fn check_long_chains(index: Index) {
  for link in [
    "🎤\u{200d}",
    "\u{915}\u{94d}",
    "\u{102c}",
    "\u{600}",
    "\u{1100}",
    "\u{1f1ef}",
    "\r\n",
  ] {
    title = link.repeat(million)
    label = "a million of U+{Int(link.char_list()[0]).hex(4)}"
    check(
      index.split(title).map(run => (run.text.size, run.font)) == [(title.size, none)],
      "{label}, split",
    )
    report = index.scan([title])
    check(
      report.missing_chars.all(missing => missing.titles == 1)
        and report.best_gain() == Gain { font: 2, titles: 1 },
      "{label}, scanned",
    )
  }
}

// Unicode makes one grapheme of each of these titles, though all but the last are many letters.
fn check_skin_tones() {
  index = Index([
    Font { name: "Brand", ranges: Range.parse_all("20-7e") },
    Font { name: "Emoji", ranges: Range.parse_all("1f3a4 1f3fb-1f3ff 1f469 270c"), is_emoji: true },
  ])

  tones = "\u{1f3fd}".repeat(million)
  start = Clock.monotonic()
  check(
    index.split("a" + tones).map(run => (run.text.size, run.font))
        == [(1, some(0)), (tones.size, some(1))]
      and index.scan(["a" + tones]).incomplete_titles == 0,
    "a million stray tones",
  )
  check(Clock.monotonic() - start < 10s, "a million stray tones, within ten seconds")

  joined = "\u{1f3fd}\u{200d}".repeat(million)
  check(index.split(joined).map(run => run.font) == [some(1)], "a million tones with joiners")

  conjunct = "\u{915}\u{94d}\u{1f3fd}".repeat(million)
  check(
    index.split(conjunct).size == 2 * million and index.scan([conjunct]).missing_chars.size == 2,
    "a million tones inside a conjunct",
  )

  picture = "🎤" + "\u{301}".repeat(million) + tones
  check(index.split(picture).map(run => run.font) == [none], "a million tones on one picture")
}

fn check_every_character(index: Index) {
  var scanner = Scanner(index)
  for code in 0..=0x10_ffff {
    if Char.of(u32(code)) is some(char) { scanner.add("{char}") }
  }

  // Unicode has 1,112,064 characters. Of those, 4,165 are invisible and the fonts have three.
  missing = 1_112_064 - 4165 - 3
  report = scanner.report()
  check(report.missing_chars.size == missing, "a title for every character")
  check(report.best_gain() == Gain { font: 2, titles: missing }, "a font with every character")
}

fn check_many_fonts() {
  index = Index(List.filled_by(10_000, id => Font {
    name: "{id}",
    ranges: [Range(0x4e00 + id, 0x4e01 + id)],
  }))

  // Each font has two neighboring characters, so the best split uses every other font.
  title = han_title(10_000)
  expected = List.filled_by(5000, run => some(Size(2 * run)))
  check(index.split(title).map(run => run.font) == expected, "ten thousand fonts")
}

fn check_long_pinned_titles() {
  language = "x".repeat(million)
  index = Index([
    Font { name: "Sans", ranges: Range.parse_all("61-62 2764 6771") },
    Font {
      name: "Brand",
      ranges: Range.parse_all("61"),
      pins: [Pin { ranges: Range.parse_all("61-62"), language }],
    },
    Font { name: "Emoji", ranges: Range.parse_all("2764"), is_emoji: true },
  ])

  title = "a東".repeat(million)
  check(index.split(title, language + "-y").size == 2 * million, "a pin with a long language")
  check(index.split(title + "b", language).size == 1, "a pin that fails at the last letter")

  heart = "❤" + "\u{fe0f}".repeat(million)
  check(index.split(heart).map(run => run.font) == [some(2)], "a million emoji selectors")
  check(index.split(heart + "\u{fe0e}").map(run => run.font) == [some(0)], "a late text selector")
}

fn check_many_pins() {
  // The second font has every other character, and a pin for each.
  ranges = List.filled_by(10_000, n => Range(0x4e01 + 2 * n, 0x4e01 + 2 * n))
  index = Index([
    Font { name: "First", ranges: Range.parse_all("4e00-9fff") },
    Font { name: "Second", ranges, pins: ranges.map(range => Pin { ranges: [range] }) },
  ])

  title = han_title(20_000)
  expected = List.filled_by(20_000, n => some(Size(n % 2)))
  check(index.split(title).map(run => run.font) == expected, "ten thousand pins")
}

fn check_long_avoided_titles() {
  // The first font avoids "a" a million times over, and both avoid "b".
  index = Index([
    Font {
      name: "Han",
      ranges: Range.parse_all("61-62 301 6771"),
      avoids: List.filled(million, Range(0x61, 0x62)),
    },
    Font { name: "Latin", ranges: Range.parse_all("61-62 301"), avoids: Range.parse_all("62") },
  ])

  check(index.split("a東".repeat(million)).size == 2 * million, "a million avoided letters")
  check(index.split("b東".repeat(million)).map(run => run.font) == [some(0)], "no font to go to")

  piled = "a" + "\u{301}".repeat(million)
  check(index.split(piled).map(run => run.font) == [some(1)], "an avoided letter's million marks")
}

fn check_many_avoiding_fonts() {
  // Every font has all of Han, and avoids all of it but one character.
  index = Index(List.filled_by(10_000, id => Font {
    name: "{id}",
    ranges: Range.parse_all("4e00-9fff"),
    avoids: [Range(0, 0x4dff + id), Range(0x4e01 + id, 0x10_ffff)],
  }))

  title = han_title(10_000)
  expected = List.filled_by(10_000, id => some(Size(id)))
  check(index.split(title).map(run => run.font) == expected, "ten thousand fonts that avoid")
}

fn main() {
  index = Index([
    Font { name: "Latin", ranges: Range.parse_all("61 301") },
    Font { name: "Han", ranges: Range.parse_all("6771") },
    Font { name: "Everything", ranges: Range.parse_all("0-10ffff"), is_optional: true },
  ])

  check_long_titles(index)
  check_long_chains(index)
  check_skin_tones()
  check_every_character(index)
  check_many_fonts()
  check_long_pinned_titles()
  check_many_pins()
  check_long_avoided_titles()
  check_many_avoiding_fonts()
}
