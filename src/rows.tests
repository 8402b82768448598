import random
import ./sketches

fn read(text: Str) -> Typed {
  lines = typing.lines_of(text)
  parse(lines, find_layout(lines) else panic("it's a layout"))
}

fn mistake_in(text: Str) -> Text {
  _ = read(text) catch mistake { return mistake.message() }
  "none"
}

test "reads a title and rows, and skips blank lines" {
  typed = read("# for Ada\ntitle: Goose\nLAYOUT:\nSky / goose, goose \\ sky\n\nred/white,  SKY\n")
  expect typed.title == "Goose" and typed.names == ["Sky", "goose", "red/white"]
  expect typed.rows == [
    Row {
      line: 4,
      squares: [Square { left: 0, right: 1 }, Square { left: 1, right: 0, is_rising: false }],
    },
    Row { line: 6, squares: [Square { left: 2, right: 2 }, Square { left: 0, right: 0 }] },
  ]
}

test "only a line that's just layout: begins one" {
  expect find_layout(typing.lines_of("title: a\n\t{each("Layout:", "layout :")} \nb, c")) == 1
  for list in ["layout: | a", "a | layout:", "# layout:", "title: layout:", "layout", "layout: a"] {
    expect find_layout(typing.lines_of(list)) is none
  }
}

test "after layout:, a line that looks like a title is a row" {
  typed = read("layout:\ntitle: Goose\nlayout:")
  expect typed.title is none and typed.names == ["title: Goose", "layout:"]
}

test "a cut is a word by itself, whatever the spaces and unseen characters beside it" {
  expect read("layout:\na /b, c\\ d, e // f").names == ["a /b", "c\\ d", "e // f"]
  expect read("layout:\nTom's tie{each(" / ", "\t/\u{a0}", " \u{200b}/ ")}hem, tom’s  TIE").names
    == ["Tom's tie", "hem"]
}

test "a mistake before the rows is reported with its line" {
  expect mistake_in("title: a\n{each("a | b", "a, b")}\nlayout:\na, b")
    .starts_with("line 2: only the title and notes can come before layout:")
  expect mistake_in("#1 | #2\nlayout:\na, b").starts_with("line 1: is this a note or a seam?")
  expect mistake_in("title: a\ntitle: b\nlayout:\na, b") == "line 2: the quilt already has a title"
  expect mistake_in("title: \u{1b}\nlayout:\na, b").starts_with("line 1: there's a character")
  expect mistake_in("# a | b\nlayout:\n \n").starts_with("line 2: there are no rows")
}

fn mistake_in_row(row: Str) -> Text { mistake_in("layout:\na, b\n\n{row}").trim_prefix("line 4: ") }

test "a row has to be as long as the first" {
  expect mistake_in_row("c / d") == "this row has 1 square, and the first row has 2"
  expect mistake_in_row("c, d, e") == "this row has 3 squares, and the first row has 2"
}

test "every square and triangle needs a name" {
  expect mistake_in_row(each("c,", ", c", "c, d,", "c /, d", "c, \\ d", "/, c", "c, \u{200b}"))
    == "a patch's name is missing beside a comma or a cut"
}

test "a tab is reported with the words beside it, before any other mistake in the row" {
  expect mistake_in_row(each("#c, d / old red\t\u{200b} tie top\them", "c /\td / old red\t\ttie"))
    == "there's a tab between \"red\" and \"tie\". Put commas between the squares"
}

test "a mistake in a square is reported with what was typed" {
  expect mistake_in_row("c, d / e \\ f") == "a square can only have one cut, unlike \"d / e \\ f\""
  expect mistake_in_row("c | d").starts_with("\"c | d\" has a | in it")
  expect mistake_in_row("# a note").starts_with("a name can't begin with #, as \"# a note\" does")
  expect mistake_in_row(each("c, d / #2", "\u{feff}#1, c")).starts_with("a name can't begin with #")
  expect mistake_in_row("c, d\u{1b}") == "there's a character here that can't be printed"
}

// Every row has to be read as it was meant, or else the first that can't be is refused.
test "however a spreadsheet sets the squares apart, they're never read as another quilt" (
  width: sketches.ShortSpan,
  height: sketches.ShortSpan,
  seed: Int,
) {
  var rng = random.new(seed)
  typed = sketches.sketch(width, height, edit rng, ["red apron", "tie", "old blue shirt"]).typed()
  with_commas: List<Text> = [",", ",\t", "\t, ", "\t\u{200b},\t\t"]
  without: List<Text> = ["\t", " \t ", "\t\t", "\t\u{200b}\t", ";", "; ", ";\t"]
  first_bad = rng.below(height + 1)
  var pasted = "layout:\n"
  for at, row in typed.lines()[1..] {
    gaps = if at < first_bad { with_commas[..] } else { without[..] }
    space = ["", "\t"][rng.below(2)]
    squares = row.replace(", ", gaps[rng.below(gaps.size)]).replace(" / ", "{space} /\t")
    pasted.add("{space}{squares}{space}\n")
  }

  if first_bad == height {
    expect read(pasted).rows == read(typed).rows
  } else {
    expect mistake_in(pasted).starts_with("line {first_bad + 2}: ")
    expect mistake_in(pasted).ends_with("Put commas between the squares")
  }
}
