import system { FakeLog, FakeStdout }

test "the example of Chinese fonts prints what DESIGNING.md says" {
  var stdout = FakeStdout.new()
  code = with Console = edit stdout, Log = FakeLog.new() { main() }
  expect code == 0
  expect stdout.out.utf8_lossy().lines()
    == ["Simplified[直骨]", "Traditional[直骨]", "Traditional[直骨]"]
}

test "a title gets the font for its script, or else for the script of its region" {
  script = each("", "-Hans", "-Hant")
  region = each("", "-CN", "-SG", "-MY", "-TW", "-HK", "-MO")
  is_traditional = if script == "" { region is "-TW" | "-HK" | "-MO" } else { script == "-Hant" }

  index = Index(app_fonts())
  font = try index.split("直", "zh{script}{region}")[0].font
  expect index.names[font] == if is_traditional { "Traditional" } else { "Simplified" }
}
