// Reads a quilt that's typed as it lies, in rows of squares. README.md describes it.
import unicode
import ./mistakes { Mistake }
import ./naming { Patches, patch_key, single_spaced }
import ./typing

// A square is two triangles, on either side of a / or a \. One that isn't cut has two of the same.
pub data Square { left: Size, right: Size, is_rising: Bool = true }

pub fn Square.top(self) -> Size {
  if @is_rising { @left } else { @right }
}

pub fn Square.bottom(self) -> Size {
  if @is_rising { @right } else { @left }
}

pub data Row { line: Int, squares: List<Square> }

// The squares hold positions in `names`, each of which has the spelling that it first had.
pub type Typed {
  pub readonly title: Text?,
  pub readonly names: List<Text>,
  pub readonly rows: List<Row>,
}
  claim @rows.size > 0
  claim every row in @rows { row.squares.size == @rows[0].squares.size }

// The position of the line that begins a layout. A list of seams has none.
pub fn find_layout(lines: [Text]) -> Size? {
  lines.find_where(text => {
    unicode.trim(text).strip_suffix(":") is some(word)
      and unicode.trim(word).equals_no_case_ascii("layout")
  })
}

// Reads the lines before the layout.
fn parse_title(lines: [Text]) -> Text? {
  var title: Text? = none
  for index, text in lines {
    line = index + 1
    typing.check_note(text, line, Patches {})
    if not typing.read_note_or_title(text, line, edit title) { fail Mistake.before_layout(line) }
  }

  title
}

fn parse_name(words: [Str], line: Int, edit names: Patches) -> Size {
  name = words.join(" ")
  key = patch_key(name)
  if key.is_empty() { fail Mistake.missing_square_name(line) }
  if key.has('|') { fail Mistake.bar(line, name) }
  if key.starts_with("#") { fail Mistake.hash(line, name) }
  names.find_or_add(name, key)
}

// It goes by the key, so that a character that can't be seen doesn't turn a cut into a name.
fn is_a_cut(word: Str) -> Bool {
  (word.has('/') or word.has('\\')) and patch_key(word) is "/" | "\\"
}

fn parse_square(text: Str, line: Int, edit names: Patches) -> Square {
  words = text.words().list()
  if words.count(word => is_a_cut(word)) > 1 { fail Mistake.two_cuts(line, text.trim()) }
  cut = words.find_where(word => is_a_cut(word)) else {
    name = parse_name(words, line, edit names)
    return Square { left: name, right: name }
  }

  left = parse_name(words[..cut], line, edit names)
  right = parse_name(words[cut + 1..], line, edit names)
  Square { left, right, is_rising: words[cut].has('/') }
}

// A row from a spreadsheet has tabs or semicolons between its squares, and would be read as one
// name.
fn check_for_commas(row: Str, line: Int) {
  if row.has(';') and not row.has(',') { fail Mistake.semicolon(line) }
  for square in row.split(',') {
    if not square.has('\t') { continue }
    var cells = square.split('\t')
      .map(cell => unicode.words(cell).filter(word => not patch_key(word).is_empty()))
    cells.retain(words => not words.is_empty())
    for at in 1..cells.size {
      (before, after) = (cells[at - 1][cells[at - 1].size - 1], cells[at][0])
      if not (is_a_cut(before) or is_a_cut(after)) { fail Mistake.tab(line, before, after) }
    }
  }
}

// `start` is the position of the line that begins the layout.
pub fn parse(lines: [Text], start: Size) -> Typed {
  title = parse_title(lines[..start].map(line => single_spaced(line)))
  var names = Patches {}, rows = List<Row>()
  for index in start + 1..lines.size {
    (text, line) = (single_spaced(lines[index]), index + 1)
    if text.is_empty() { continue }
    typing.check_printable(text, line)
    check_for_commas(lines[index], line)

    var squares = List<Square>()
    for written in text.split(',') { squares.push(parse_square(written, line, edit names)) }
    if rows.first() is some(first) and first.squares.size != squares.size {
      fail Mistake.wrong_length(line, squares.size, first.squares.size)
    }

    rows.push(Row { line, squares })
  }

  if rows.is_empty() { fail Mistake.no_rows(start + 1) }
  Typed { title, names: names.names, rows }
}
