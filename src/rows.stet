// Reads a quilt that's typed as it lies, in rows of squares. README.md describes it.
import unicode
import ./mistakes { Mistake }
import ./naming { Patches, patch_key, single_spaced }
import ./typing

// A square is two triangles, on either side of a / or a \. One that isn't cut has two of the same.
pub data Square { left: Size, right: Size, is_rising: Bool = true }

pub fn Square.top(self) -> Size {
  if @is_rising { @left } else { @right }
}

pub fn Square.bottom(self) -> Size {
  if @is_rising { @right } else { @left }
}

pub data Row { line: Int, squares: List<Square> }

// The squares hold positions in `names`, each of which has the spelling that it first had.
pub type Typed {
  pub readonly title: Text?,
  pub readonly names: List<Text>,
  pub readonly rows: List<Row>,
}
  claim @rows.size > 0
  claim every row in @rows { row.squares.size == @rows[0].squares.size }

// The position of the line that begins a layout. A list of seams has none.
pub fn find_layout(lines: [Text]) -> Size? {
  lines.find_where(text => {
    unicode.trim(text).strip_suffix(":") is some(word)
      and unicode.trim(word).equals_no_case_ascii("layout")
  })
}

// Reads the lines before the layout.
fn parse_title(lines: [Text]) -> Text? {
  var title: Text? = none
  for index, text in lines {
    line = index + 1
    typing.check_note(text, line, Patches {})
    if not typing.read_note_or_title(text, line, edit title) { fail Mistake.before_layout(line) }
  }

  title
}

// A word of a square, and how many tabs come before it there.
data Word { text: Str, tab_count: Size }

fn words_in(square: Str) -> List<Word> {
  var words = List<Word>()
  for tab_count, cell in square.split('\t').list() {
    for text in unicode.words(cell) { words.push(Word { text, tab_count }) }
  }

  words
}

fn joined(words: [Word]) -> Text { words.map(word => word.text).join(" ") }

// It goes by the key, so that a character that can't be seen doesn't turn a cut into a name.
fn Word.is_a_cut(self) -> Bool {
  (@text.has('/') or @text.has('\\')) and patch_key(@text) is "/" | "\\"
}

fn parse_name(words: [Word], line: Int, edit names: Patches) -> Size {
  name = joined(words)
  key = patch_key(name)
  if key.is_empty() { fail Mistake.missing_square_name(line) }
  if key.has('|') { fail Mistake.bar(line, name) }
  if key.starts_with("#") { fail Mistake.hash(line, name) }
  names.find_or_add(name, key)
}

fn parse_square(words: [Word], line: Int, edit names: Patches) -> Square {
  if words.count(word => word.is_a_cut()) > 1 { fail Mistake.two_cuts(line, joined(words)) }
  cut = words.find_where(word => word.is_a_cut()) else {
    name = parse_name(words, line, edit names)
    return Square { left: name, right: name }
  }

  left = parse_name(words[..cut], line, edit names)
  right = parse_name(words[cut + 1..], line, edit names)
  Square { left, right, is_rising: words[cut].text.has('/') }
}

// Refuses a tab between two words of one name. A word that can't be seen doesn't count.
fn check_for_tabs(square: [Word], line: Int) {
  if square.all(word => word.tab_count == 0) { return }
  seen = square.filter(word => not patch_key(word.text).is_empty())
  for name in seen.split_where(word => word.is_a_cut()) {
    first = name.first() else continue
    next = name.find_where(word => word.tab_count > first.tab_count) else continue
    fail Mistake.tab(line, name[next - 1].text, name[next].text)
  }
}

fn parse_row(row: Str, line: Int, edit names: Patches) -> List<Square> {
  written = row.split(',').map(square => words_in(square))

  // A row from a spreadsheet has tabs or semicolons between its squares, and would be read as one
  // name. That's reported first, since it may be the cause of any other mistake.
  if written.size == 1 and row.has(';') { fail Mistake.semicolon(line) }
  for words in written { check_for_tabs(words, line) }

  var squares = List<Square>()
  for words in written { squares.push(parse_square(words, line, edit names)) }
  squares
}

// `start` is the position of the line that begins the layout.
pub fn parse(lines: [Text], start: Size) -> Typed {
  title = parse_title(lines[..start].map(line => single_spaced(line)))
  var names = Patches {}, rows = List<Row>()
  for index in start + 1..lines.size {
    (text, line) = (single_spaced(lines[index]), index + 1)
    if text.is_empty() { continue }
    typing.check_printable(text, line)
    squares = parse_row(lines[index], line, edit names)
    if rows.first() is some(first) and first.squares.size != squares.size {
      fail Mistake.wrong_length(line, squares.size, first.squares.size)
    }

    rows.push(Row { line, squares })
  }

  if rows.is_empty() { fail Mistake.no_rows(start + 1) }
  Typed { title, names: names.names, rows }
}
