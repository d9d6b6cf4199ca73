// Which fonts a split chooses, how much memory it takes, and that it agrees with the model.
import fontcover { Font, FontId, Index }
import random
import sim
import ./model
import ./samples {
  Symbol, font, in_app_fonts, random_fonts, random_language, random_title, title_of,
  with_random_policy,
}

test "a title that one font can draw gets the best such font" {
  expect in_app_fonts("Déjà Vu") == "Brand[Déjà Vu]"
  expect in_app_fonts("Dvořák") == "Sans[Dvořák]"
  expect in_app_fonts("Love in 東京") == "Japanese[Love in 東京]"
  expect in_app_fonts("") == ""
}

test "a shared character goes to the more preferred of its neighbors" {
  expect in_app_fonts("حبيبي (Live)") == "Arabic[حبيبي] Brand[ (Live)]"
  expect in_app_fonts("Live: حبيبي") == "Brand[Live: ] Arabic[حبيبي]"
  expect in_app_fonts("東京 to Москва") == "Japanese[東京] Sans[ to Москва]"
}

test "an optional font isn't drawn with, and the gap doesn't cause a change" {
  expect in_app_fonts("Hi 사랑 Мир") == "Sans[Hi ] ?[사랑] Sans[ Мир]"
}

test "an invisible character doesn't cause a change" {
  expect in_app_fonts("\u{200f}حبيبي\u{200f}") == "Arabic[\u{200f}حبيبي\u{200f}]"
}

test "one letter with many marks takes little memory" {
  index = Index(List.filled(1000, font("Latin", "20-7e")))
  title = "a" + "\u{301}".repeat(10_000)
  expect sim.bytes_allocated(() => { _ = index.split(title) }) < 2000
}

test "a split's memory goes by its letters, however long they are" (seed: u64) {
  var rng = random.new(seed)
  fonts = random_fonts(edit rng)
  index = Index(fonts)
  tails = ["\u{301}", "\u{102c}", "\u{200d}", "\u{200e}"]
  title = model.letters(random_title(edit rng))
    .map(letter => letter + tails[rng.below(tails.size)].repeat(rng.below(200)))
    .join("")

  // A letter takes 32 bytes, a set of fonts and at most one run. A list that doubles as it grows
  // asks for up to four times its final size in all.
  for_each_letter = 4 * (32 + 8 * (fonts.size / 64 + 1) + 40)
  expect sim.bytes_allocated(() => { _ = index.split(title) })
    <= 1000 + for_each_letter * model.letters(title).size
}

fn expect_same_as_model(fonts: [Font], index: Index, title: Str, language: Str) {
  runs = index.split(title, language)
  var joined = "", letters = List<Text>(), chosen = List<FontId?>()
  for at, run in runs {
    expect run.start == joined.size and not run.text.is_empty()
    expect at == 0 or runs[at - 1].font != run.font
    joined.add(run.text)
    letters.append(model.letters(run.text))
    chosen.grow_to(letters.size, run.font)
  }

  expect joined == title
  expect letters == model.letters(title)
  expect chosen == model.letter_fonts(fonts, title, language)
}

fn expect_random_titles_as_in_model(fonts: [Font], edit rng: random.Rng) {
  index = Index(fonts)
  for _ in 0..50 {
    expect_same_as_model(fonts, index, random_title(edit rng), random_language(edit rng))
  }
}

// Only fonts with no policy take the shortcut, so they get a test's worth of inputs to themselves.
test "random titles in random fonts are split as the model splits them" (seed: u64) {
  var rng = random.new(seed)
  fonts = random_fonts(edit rng)
  expect_random_titles_as_in_model(fonts, edit rng)
}

test "with a random policy, titles are split as the model splits them" (seed: u64) {
  var rng = random.new(seed)
  plain = random_fonts(edit rng)
  fonts = with_random_policy(plain, edit rng)
  expect_random_titles_as_in_model(fonts, edit rng)
}

// The model's time grows with the square of both of these sizes.
type FewFonts = List<Font> where it.size <= 16
type ShortText = Text where it.size <= 200

test "any text in any fonts is split as the model splits it" (
  fonts: FewFonts,
  text: ShortText,
  symbols: List<Symbol>,
  language: ShortText,
) {
  expect_same_as_model(fonts, Index(fonts), text + title_of(symbols), language)
}
