test "wraps at spaces, and inside a word only if it has to" {
  expect body.wrap("Grandpa's blue work shirt", 150) == ["Grandpa's blue", "work shirt"]
  expect body.wrap("a WWWWW", 60) == ["a", "WWW", "WW"]
  expect body.wrap("着物着物", 50) == ["着物", "着物"]
}

test "an accent takes no room" { expect body.width_of("résumé") == body.width_of("resume") }

test "a long text keeps its beginning and its end" {
  expect body.wrap_within("one two three four five 6", 50, 4) == ["one", "two", "…", "five 6"]
  expect body.wrap_within("one two three", 50, 3) == ["one", "two", "three"]
  expect body.shorten("one two three", 120) == "one two three"
  expect body.shorten("one two three four", 120) == "one two…"
}

test "wrapping loses no letter, and leaves no line too wide" (words: List<Text>) {
  text = unicode.words(words.join(" ")).join(" ")
  lines = bold.wrap(text, 100)
  expect lines.join("").replace(" ", "") == text.replace(" ", "")
  expect lines.all(line => bold.width_of(line) <= 100.001 or unicode.grapheme_count(line) == 1)
}
