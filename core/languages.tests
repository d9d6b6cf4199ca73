test "a language matches itself, and those that continue it with a hyphen" {
  expect matches("zh", each("zh", "zh-Hant", "zh-Hant-TW", "zh-"))
  expect not matches("zh", each("zha", "z", "", " zh", "x-zh"))
  expect not matches("zh-Hant", each("zh", "zh-Hans", "zh-Hantx"))
}

test "ASCII case is ignored and an underscore is a hyphen, on both sides" {
  expect matches(each("zh-Hant", "ZH_hANT"), each("zh_hant", "Zh-HANT_tw"))
  expect not matches("é", "É")
  expect not matches("k", "\u{212a}")
  expect not matches("[", "\{")
}

test "a pin with no language matches every title" (language: Text) { expect matches("", language) }

test "any text is a language" (language: Text, rest: Text) {
  expect matches(language, language) and matches(language, "{language}-{rest}")
  expect matches(language, "{language}x{rest}") == language.is_empty()
}
