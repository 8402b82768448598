import random
import unicode
import ./cloth

test "reads a title and seams, and skips notes and blank lines" {
  list = "# for Ada\nTitle: Sunday best\n\napron | tie\r\napron, tie | Tom's shirt #2\n"
  expect parse(list) == Quilt {
    title: "Sunday best",
    patch_names: ["apron", "tie", "Tom's shirt #2"],
    seams: [
      Seam { number: 1, line: 4, left: [0], right: [1] },
      Seam { number: 2, line: 5, left: [0, 1], right: [2] },
    ],
  }
}

test "capitals, spaces and curly apostrophes don't make another patch" {
  expect parse("Tom's  Shirt|tie\n tom’s\tshirt , TIE | é\nE\u{301} | hem").patch_names
    == ["Tom's Shirt", "tie", "é", "hem"]
}

test "an apostrophe that begins a name may be curled the other way" {
  expect parse("'70s dress | tie\n‘70s dress, tie | hem").patch_names
    == ["'70s dress", "tie", "hem"]
}

test "a quilt needs no title" {
  expect parse("title: page | b").title == "My quilt"
  expect parse("title:\na | b").title == "My quilt"
}

fn mistake_in(list: Str) -> Text {
  _ = parse(list) catch mistake { return mistake.message() }
  "none"
}

test "a mistake is reported with its line" {
  expect mistake_in("# nothing\n").starts_with("there are no seams")
  expect mistake_in(each("a | b\nc d", "\na | b | c")).starts_with("line 2: a seam needs one |")
  expect mistake_in(each("a |", "| a", "a,, b | c"))
    .starts_with("line 1: a patch's name is missing")
  expect mistake_in(each("a | A", "a, b, a | c")).starts_with("line 1: \"a\" is in this seam twice")
  expect mistake_in("title: a\ntitle: b") == "line 2: the quilt already has a title"
  expect mistake_in("a\u{1b}[2J | b") == "line 1: there's a character here that can't be printed"
}

test "a seam isn't dropped because its first patch begins with #" {
  expect mistake_in("apron | #1\n#1 | #2").starts_with("line 2: is this a note or a seam?")
  expect mistake_in("#1 | apron\napron | tie").starts_with("line 1: is this a note or a seam?")
  expect mistake_in("apron | #B\n#b, apron | hem").starts_with("line 2: is this a note or a seam?")
}

test "a note ends with its line, though that's a word processor's line break" {
  expect parse("apron | tie\n# the border\u{2028}apron, tie | hem").seams.size == 2
}

table Token | text: Str {
  seam      | "a, b | c\n"
  name      | "é d"
  comma     | ","
  bar       | "|"
  newline   | "\n"
  title     | "title:"
  note      | "#"
}

test "any list is refused, or has just the patches that its seams name" (tokens: List<Token>) {
  quilt = parse(tokens.map(token => token.text).join("")) catch _ { return }
  named = Set.of(quilt.seams.flat_map(seam => seam.left + seam.right))
  expect named.size == quilt.patch_names.size and named.all(patch => patch < named.size)
}

test "each seam has the patches of its line, in order" (size: cloth.Width, seed: Int) {
  var rng = random.new(seed)
  list = cloth.written(cloth.scattered(size, edit rng).seams(may_cross: true), edit rng)
  quilt = parse(list)
  lines = quilt.seams.map(seam => {
    [seam.left, seam.right]
      .map(side => side.map(patch => quilt.patch_names[patch]).join(", "))
      .join(" | ")
  })

  expect lines.join("\n") == list
}

const line_breaks: List<Text> = [
  "\n",
  "\r\n",
  "\r",
  "\u{b}",
  "\u{c}",
  "\u{85}",
  "\u{2028}",
  "\u{2029}",
]

const notes: List<Text> = [
  "#", "# tile 1 | tile 2", "#tile 1 | tile 2", "#1 comes first", "## 1 | 2",
]

test "no seam is lost among notes, however lines end and patches are numbered" (
  size: cloth.Width,
  seed: Int,
  has_hashes: Bool,
) {
  var rng = random.new(seed), list = ""
  seams = cloth.scattered(size, edit rng).seams()
  plain = cloth.written(seams, edit rng)
  for line in (if has_hashes { plain.replace("upper ", "#") } else { plain }).lines() {
    for written in [notes[rng.below(notes.size)][..], line] {
      list.add(written + line_breaks[rng.below(line_breaks.size)])
    }
  }

  // Refusing the list is right too, but only if a name might be taken for a note.
  quilt = parse(list) catch _ {
    expect has_hashes
    return
  }

  expect quilt.seams.map(seam => seam.line) == List.filled_by(seams.size, at => 2 * at + 2)
}

// The characters that don't show, and don't count when names are compared.
const unseen: List<Char> = "\u{ad}\u{200b}\u{200c}\u{200d}\u{2060}\u{feff}".char_list()
  + List.filled_by(16, at => Char.of(u32(0xfe00 + at)) else panic("it's a variation selector"))

// Types a text again, with whatever capitals, spaces, curls and unseen characters a word processor
// might give it.
fn retyped(text: Str, edit rng: random.Rng) -> Text {
  var typed = ""
  for c in text.chars {
    forms: List<Char> = match c {
      '\'' => ['\'', '‘', '’']
      '"' => ['"', '“', '”']
      ' ' => [' ', '\t', '\u{a0}']
      else => [c, unicode.upper_char(c)]
    }

    if rng.chance(0.1) { typed.push_char(unseen[rng.below(unseen.size)]) }
    typed.push_char(forms[rng.below(forms.size)])
  }

  typed
}

test "a list is the same quilt however each name is typed" (size: cloth.Width, seed: Int) {
  var rng = random.new(seed)
  list = cloth.written(cloth.scattered(size, edit rng).seams(), edit rng)
    .replace("tile", "Zoé's '70s \"best\" 2\" square")
  expect parse(retyped(list, edit rng)).seams == parse(list).seams
}

test "an unseen character doesn't count, wherever it is in a name" {
  c = each(unseen)
  for name in ["{c} é d", "e{c}\u{301} d", "é {c} d", "é d {c}"] {
    expect parse("{name} | tie\né d, tie | hem").patch_names == [name, "tie", "hem"]
  }

  expect mistake_in("a | {c} {c}").starts_with("line 1: a patch's name is missing")
  expect mistake_in("a | a{c}").starts_with("line 1: \"a\" is in this seam twice")
  for list in ["a | #b\n#{c}b | hem", "a | b\n#{c}1 | a"] {
    expect mistake_in(list).starts_with("line 2: is this a note or a seam?")
  }
}

test "an unseen character isn't a space, and one that turns the text around is refused" {
  expect parse("a b | a\u{200b}b").patch_names.size == 2
  expect mistake_in("a | b{each('\u{200e}', '\u{200f}', '\u{202e}', '\u{2066}')}")
    == "line 1: there's a character here that can't be printed"
}
