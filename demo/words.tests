import random
import system { FakeLog, FakeStdout }

test "the example of whole words prints what DESIGNING.md says" {
  var stdout = FakeStdout.new()
  code = with Console = edit stdout, Log = FakeLog.new() { main() }
  expect code == 0
  expect stdout.out.utf8_lossy().lines() == [
    "Japanese[東京 ] Sans[Dvořák]",
    "Japanese[東京 Live]",
    "Arabic[Live ] Persian[\u{639}\u{634}\u{642}\u{6cc}]",
    "Arabic[Live \u{639}\u{634}\u{642}]",
  ]
}

// Makes a title of random words, each from one of the alphabets, and looks at each font change.
fn expect_whole_words(index: Index, alphabets: [Str], edit rng: random.Rng) {
  words = List.filled_by(1 + rng.below(5), _ => {
    letters = alphabets[rng.below(alphabets.size)].char_list()
    List.filled_by(1 + rng.below(6), _ => "{letters[rng.below(letters.size)]}").join("")
  })

  title = words.join(" ")
  for run in index.split(title) {
    expect run.font is not none
    expect run.start == 0 or title[run.start - 1] == ' ' or title[run.start] == ' '
  }
}

test "the example's fonts only change between words" (seed: u64) {
  var rng = random.new(seed)
  expect_whole_words(Index(latin_fonts()), ["東京", "Dakáøřơ"], edit rng)
  expect_whole_words(
    Index(arabic_fonts()),
    ["Live", "\u{639}\u{634}\u{642}\u{67e}\u{6cc}"],
    edit rng,
  )
}
