// The lemmas behind the promises in proved.stet.

part of proved

proof fn gain_is_the_difference(fonts: [Font], id: Int, titles: [Text]) {
  require 0 <= id < fonts.size
  claim count_completed(fonts, id, titles)
    == count_incomplete(fonts, titles) - count_incomplete(with_added(fonts, id), titles)

  prove every title in titles {
    if is_complete(fonts, title) { is_complete(with_added(fonts, id), title) }
  }
}

proof fn emoji_are_allowed_color(
  fonts: [Font],
  title: Str,
  language: Str,
  text: [u8],
  color: Size,
) {
  require letter_kinds.is_emoji(text) and is_left(fonts, color, text) and fonts[color].is_emoji
  claim every id: Size {
    if is_allowed(fonts, id, title, language, text) { fonts[id].is_emoji }
  }

  letter_kinds.emoji_are_visible(text)
}

proof fn same_fonts_draw_alike(fonts: [Font], others: [Font], title: Str) {
  require are_same_fonts(fonts, others)
  claim every at: Size {
    is_drawable(fonts, letter(title, at)) == is_drawable(others, letter(title, at))
  }

  claim is_complete(fonts, title) == is_complete(others, title)
}

proof fn same_fonts_count_alike(fonts: [Font], others: [Font], titles: [Text]) {
  require are_same_fonts(fonts, others)
  claim count_incomplete(fonts, titles) == count_incomplete(others, titles)

  prove every title in titles { is_complete(fonts, title) == is_complete(others, title) } by {
    same_fonts_draw_alike(fonts, others, title)
  }
}

proof fn same_fonts_gain_alike(fonts: [Font], others: [Font], id: Int, titles: [Text]) {
  require are_same_fonts(fonts, others)
  claim count_completed(fonts, id, titles) == count_completed(others, id, titles)

  prove every title in titles { completes(fonts, id, title) == completes(others, id, title) } by {
    same_fonts_draw_alike(fonts, others, title)
    same_fonts_draw_alike(with_added(fonts, id), with_added(others, id), title)
  }
}

proof fn same_fonts_miss_same_chars(fonts: [Font], others: [Font], titles: [Text]) {
  require are_same_fonts(fonts, others)
  claim every char: Char {
    titles_with_char(fonts, titles, char) == titles_with_char(others, titles, char)
  }

  decreases titles.size

  if titles.size > 0 {
    same_fonts_miss_same_chars(fonts, others, titles[..titles.size - 1])
  }
}

proof fn same_fonts_miss_same_combinations(fonts: [Font], others: [Font], titles: [Text]) {
  require are_same_fonts(fonts, others)
  claim every text: Text {
    titles_with_combination(fonts, titles, text) == titles_with_combination(others, titles, text)
  }

  decreases titles.size

  prove every text: Text { is_drawable(fonts, text) == is_drawable(others, text) }

  if titles.size > 0 {
    same_fonts_miss_same_combinations(fonts, others, titles[..titles.size - 1])
  }
}
