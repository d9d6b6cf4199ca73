// Times the package on a made-up catalog of a million titles, with 12 fonts and with 200.
import fontcover { Font, Index, Pin, Range }
import random

const title_count = 1_000_000

table Script | first: Int | last: Int {
  latin      | 0x61       | 0x7a
  accented   | 0xe0       | 0x17f
  cyrillic   | 0x430      | 0x44f
  arabic     | 0x627      | 0x652
  devanagari | 0x915      | 0x94d
  thai       | 0xe01      | 0xe39
  kana       | 0x3041     | 0x3096
  han        | 0x4e00     | 0x9fff
  hangul     | 0xac00     | 0xd7a3
  emoji      | 0x1f600    | 0x1f64f
}

// Each font has ASCII or just a space, and one script. Han is full of holes, as in real fonts.
fn make_fonts(count: Size, edit rng: random.Rng) -> List<Font> {
  List.filled_by(count, id => {
    script = Script.all[id % Script.all.size]
    var ranges = Range.parse_all(if script is :arabic | :thai | :emoji { "20" } else { "20-7e" })
    percent_covered = if script is :han { 70 } else if id < Script.all.size { 100 } else { 98 }
    for code in script.first..=script.last {
      if rng.below(100) < percent_covered { ranges.push(Range(code, code)) }
    }

    Font { name: "{script.name} {id}", ranges, is_optional: script is :thai }
  })
}

// The first font pins the Latin letters, and each Han font pins Han for a language of its own.
// The fonts that have emoji are marked as emoji fonts.
fn with_pins_and_emoji(take fonts: List<Font>) -> List<Font> {
  for id in 0..fonts.size {
    script = Script.all[id % Script.all.size]
    ranges: List<Range> = [Range(script.first, script.last)]
    fonts[id].is_emoji = script is :emoji
    if id == 0 { fonts[id].pins.push(Pin { ranges }) }
    if script is :han { fonts[id].pins.push(Pin { ranges, language: "x-{id}" }) }
  }

  fonts
}

// Each Han font avoids the Latin letters.
fn with_avoids(take fonts: List<Font>) -> List<Font> {
  for id in 0..fonts.size {
    if Script.all[id % Script.all.size] is :han {
      fonts[id].avoids.push(Range(Script.latin.first, Script.latin.last))
    }
  }

  fonts
}

// Six titles in ten are ASCII, three are in one script, and one has a new script for each word.
fn make_title(edit rng: random.Rng) -> Text {
  kind = rng.below(10)
  var title = "", script = if kind < 6 { Script.latin } else { any_script(edit rng) }
  for word in 0..2 + rng.below(4) {
    if word > 0 { title.push(' ') }
    if kind == 9 { script = any_script(edit rng) }
    for _ in 0..2 + rng.below(6) {
      code = script.first + rng.below(script.last - script.first + 1)
      title.push_char(Char.of(u32(code)) else panic("no script has surrogates"))
    }
  }

  title
}

fn any_script(edit rng: random.Rng) -> Script { Script.all[rng.below(Script.all.size)] }

fn timed<T: Owned>(label: Str, work: fn() -> T) -> T {
  start = Clock.monotonic()
  answer = work()
  Console.print("  {label}: {(Clock.monotonic() - start).ms()} ms")
  answer
}

fn main() {
  var rng = random.new(1)
  titles = List.filled_by(title_count, _ => make_title(edit rng))
  for font_count in [12, 200] {
    fonts = make_fonts(font_count, edit rng)
    Console.print("{font_count} fonts, {fonts.sum(font => font.ranges.size)} ranges")
    index = timed("build", () => Index(fonts))
    runs = timed("split", () => titles.sum(title => index.split(title).size))
    report = timed("scan", () => index.scan(titles))
    Console.print("  {runs} runs, {report.incomplete_titles} incomplete titles")
    Console.print("  {index.footprint()}")

    pinned = Index(with_pins_and_emoji(fonts))
    pinned_runs =
      timed("split with pins", () => titles.sum(title => pinned.split(title, "x-7").size))
    Console.print("  {pinned_runs} runs")

    avoiding = Index(with_avoids(fonts))
    avoiding_runs =
      timed("split with avoids", () => titles.sum(title => avoiding.split(title).size))
    Console.print("  {avoiding_runs} runs")
  }
}
