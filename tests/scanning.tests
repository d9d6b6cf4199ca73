// What a scan reports, and that it agrees with the model.
import fontcover { Font, Gain, Index, Missing, Scanner }
import random
import ./model
import ./samples { app_index, font, optional_font, random_fonts, random_title }

test "a missing character is counted once for each title" {
  report = app_index().scan(["Hello", "나나나", "너 나", "ሀ"])
  expect report.titles == 4 and report.incomplete_titles == 3
  expect report.missing_chars == [
    Missing<Char> { what: '나', titles: 2, first_title: 1 },
    Missing<Char> { what: 'ሀ', titles: 1, first_title: 3 },
    Missing<Char> { what: '너', titles: 1, first_title: 2 },
  ]
}

test "a font gets no credit for a title that it only partly mends" {
  report = app_index().scan(["รัก 사랑", "รัก ሀ", "รักรัก ሀ", "나"])
  expect report.gains == [Gain { font: 6, titles: 1 }, Gain { font: 5, titles: 0 }]
}

test "a title that needs two optional fonts counts for neither" {
  index = Index([
    font("Brand", "20-7e"),
    optional_font("Han", "4e00-9fff"),
    optional_font("Kana", "3040-30ff"),
    optional_font("Thai", "e01-e5b"),
  ])

  report = index.scan(["東京の歌", "東京の歌", "東京の歌", "รัก"])
  expect report.incomplete_titles == 4
  expect report.gains
    == [Gain { font: 3, titles: 1 }, Gain { font: 1, titles: 0 }, Gain { font: 2, titles: 0 }]
  expect report.best_gain() == Gain { font: 3, titles: 1 }
}

test "the more preferred font wins a tie" {
  expect app_index().scan(["나", "รัก"]).best_gain() == Gain { font: 5, titles: 1 }
}

test "the best font is the same after the caller reorders the gains" {
  var report = app_index().scan(["나", "너", "รัก"])
  report.gains.sort_by(gain => gain.font)
  expect report.best_gain() == Gain { font: 6, titles: 2 }
}

test "no font is recommended if none would help" {
  expect app_index().scan(["Hello", "ሀ", ""]).best_gain() is none
  expect app_index().scan([]).best_gain() is none
}

test "a letter and a mark in different fonts are reported, and need a font that has both" {
  index = Index([
    font("Letters", "20-7e"),
    font("Marks", "301"),
    optional_font("More marks", "300-36f"),
    optional_font("Both", "65 301"),
  ])

  report = index.scan(["Cafe\u{301}"])
  expect report.missing_chars.is_empty()
  expect report.missing_combinations
    == [Missing<Text> { what: "e\u{301}", titles: 1, first_title: 0 }]
  expect report.gains == [Gain { font: 3, titles: 1 }, Gain { font: 2, titles: 0 }]
}

test "a scanner can go on after a report" {
  index = app_index()
  var scanner = Scanner(index)
  scanner.add("나")
  expect scanner.report() == index.scan(["나"])
  scanner.add("나 รัก")
  expect scanner.report() == index.scan(["나", "나 รัก"])
}

test "random catalogs get the model's report" (seed: u64) {
  var rng = random.new(seed)
  fonts = random_fonts(edit rng)
  titles = List.filled_by(30, _ => random_title(edit rng))
  expect Index(fonts).scan(titles) == model.report(fonts, titles)
}

fn count_with_gaps(fonts: [Font], titles: [Text]) -> Int {
  index = Index(fonts)
  titles.count(title => index.split(title).any(run => run.font is none))
}

test "adding a font mends as many split titles as the scan promised" (seed: u64) {
  var rng = random.new(seed)
  fonts = random_fonts(edit rng)
  titles = List.filled_by(30, _ => random_title(edit rng))
  report = Index(fonts).scan(titles)
  expect count_with_gaps(fonts, titles) == report.incomplete_titles
  for gain in report.gains {
    var added = copy fonts
    added[gain.font].is_optional = false
    expect count_with_gaps(added, titles) == report.incomplete_titles - gain.titles
  }
}

// The model's time grows with the square of the number of fonts.
type FewFonts = List<Font> where it.size <= 8
type FewTitles = List<Text> where it.size <= 8 and it.all(title => title.size <= 100)

test "any titles in any fonts get the model's report" (fonts: FewFonts, titles: FewTitles) {
  expect Index(fonts).scan(titles) == model.report(fonts, titles)
}
