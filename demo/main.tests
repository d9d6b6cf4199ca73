import system { FakeLog, FakeStdout }

test "the demo prints each title's runs and recommends a font" {
  var stdout = FakeStdout.new()
  code = with Console = edit stdout, Log = FakeLog.new() { main() }
  expect code == 0
  expect stdout.out.utf8_lossy().lines() == [
    "Brand[Déjà Vu]",
    "Sans[Dvořák: Humoresque]",
    "Sans[Cafe\u{301} del Mar]",
    "Japanese[東京] Sans[ to Москва]",
    "Brand[Encore ] Emoji[👩\u{200d}🎤]",
    "UNDRAWABLE[봄날] Brand[ (Spring Day)]",
    "UNDRAWABLE[봄]",
    "UNDRAWABLE[รัก]",
    "",
    "3 of 8 titles are incomplete.",
    "U+BD04 is missing from 2.",
    "U+0E01 is missing from 1.",
    "U+0E23 is missing from 1.",
    "U+0E31 is missing from 1.",
    "U+B0A0 is missing from 1.",
    "Adding Korean would complete 2.",
  ]
}
