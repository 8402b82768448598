import random

test "wraps at spaces, and inside a word only if it has to" {
  expect body.wrap("Grandpa's blue work shirt", 150) == ["Grandpa's blue", "work shirt"]
  expect body.wrap("a WWWWW", 60) == ["a", "WWW", "WW"]
  expect body.wrap("着物着物", 50) == ["着物", "着物"]
}

test "an accent takes no room" { expect body.measure("résumé") == body.measure("resume") }

test "a long text keeps its beginning and its end" {
  expect body.wrap_within("one two three four five 6", 50, 4) == ["one", "two", "…", "five 6"]
  expect body.wrap_within("one two three", 50, 3) == ["one", "two", "three"]
  expect body.shorten("one two three", 120) == "one two three"
  expect body.shorten("one two three four", 120) == "one two…"
}

test "wrapping loses no letter, and leaves no line too wide" (words: List<Text>) {
  text = unicode.words(words.join(" ")).join(" ")
  lines = bold.wrap(text, 100)
  expect lines.join("").replace(" ", "") == text.replace(" ", "")
  expect lines.all(line => bold.width_of(line) <= 100 or unicode.grapheme_count(line) == 1)
}

// These widths are those of Chromium's letters, in plain and in bold print, without kerning.
test "text is given all the room that it takes, and little more, in any of these alphabets" {
  (text, plain_width, bold_width) = each(
    ("The quick brown fox jumps over the lazy dog", 356.2, 385.1),
    ("съешь же ещё этих мягких французских булок да выпей чаю", 509.8, 549.4),
    ("ЭХ ЧУЖАК ОБЩИЙ СЪЁМ ЦЕН ШЛЯП ЮФТЬ ВДРЫЗГ", 465.3, 480.3),
    ("ґава їсть м’ясо і п’є", 160.7, 174.7),
    ("ξεσκεπάζω την ψυχοφθόρα βδελυγμία", 305.7, 329.1),
    ("ΞΕΣΚΕΠΑΖΩ ΤΗΝ ΨΥΧΟΦΘΟΡΑ ΒΔΕΛΥΓΜΙΑ", 381.7, 389.0),
    ("łóżko żółć słońce", 136.1, 148.0),
    ("Größe weiß Straße", 153.0, 159.0),
    ("smørrebrød þráður œil kırmızı", 240.0, 257.1),
    ("ЖШЩЮЉЊжшщюљњ", 191.1, 202.1),
    ("ÆŒæœ", 69.0, 69.0),
    ("ďťľΈΉΊΌΏ", 86.7, 98.6),
    ("ǄѼ", 46.8, 46.8),
  )
  for (font, width) in [(body, plain_width), (bold, bold_width)] {
    expect width <= F64(font.measure(text)) / F64(per_point) <= 1.15 * width
    expect font.measure(unicode.nfd(text)) == font.measure(text)
  }
}

// Words that may be quoted, have hyphens, and have a full stop or a comma after them.
fn sentence(edit rng: random.Rng) -> Text {
  parts: List<Text> = ["a", "tie", "great", "AY", "mother's", "christening", "WWWWWWWWWW", "платье"]
  endings: List<Text> = ["", "", "", ".", ",", "\".", "\",", " ."]
  words = List.filled_by(rng.between(1, 8), _ => {
    word = List.filled_by(rng.between(1, 3), _ => parts[rng.below(parts.size)]).join("-")
    word + endings[rng.below(endings.size)]
  })

  words.join(" ")
}

fn expect_good_breaks(font: Font, text: Str, width: Int) {
  var done = 0
  for line in font.wrap(text, width) {
    expect text[done..].starts_with(line) and font.width_of(line) <= width
    expect line.trim_chars(ascii_set("\" ")).get(0) is not '.' | ',' | none
    done += line.size
    if done == text.size { return }
    if text[done] == ' ' {
      done += 1
      continue
    }

    // Only a word that's too long for a line is broken, and after a hyphen if there's one.
    marked = text.replace(" .", "\t.")
    start = if marked[..done].find_last(' ') is some(space) { space + 1 } else { 0 }
    expect font.width_of(text[start..done + marked[done..].find_or_end(' ')]) > width
    expect line.ends_with("-") or not line.has('-')
  }

  panic("some of the text was lost")
}

test "at any width, a line ends only where a reader would expect" (seed: Int) {
  var rng = random.new(seed)
  text = sentence(edit rng)
  for font in [body, bold, Font { size: 20 }] {
    // A line that only just fits is the likeliest to go wrong.
    for width in [158, rng.between(60, 600), font.width_of(text).clamp(60, 9999)] {
      expect_good_breaks(font, text, width)
    }
  }
}
