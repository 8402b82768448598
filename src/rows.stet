// Reads a quilt that's typed as it lies, in rows of squares. README.md describes it.
import unicode
import ./listing
import ./naming { Patches, patch_key, single_spaced }

// A square is two triangles, on either side of a / or a \. One that isn't cut has two of the same.
pub data Square { left: Size, right: Size, is_rising: Bool = true }

pub fn Square.top(self) -> Size {
  if @is_rising { @left } else { @right }
}

pub fn Square.bottom(self) -> Size {
  if @is_rising { @right } else { @left }
}

pub data Row { line: Int, squares: List<Square> }

// The squares hold positions in `names`, each of which has the spelling that it first had.
pub type Typed {
  pub readonly title: Text?,
  pub readonly names: List<Text>,
  pub readonly rows: List<Row>,
}
  claim @rows.size > 0
  claim every row in @rows { row.squares.size == @rows[0].squares.size }

pub type Mistake =
  | before_layout(line: Int)
  | no_rows(line: Int)
  | wrong_length(line: Int, length: Int, first_length: Int)
  | tab(line: Int, before: Text, after: Text)
  | semicolon(line: Int)
  | missing_name(line: Int)
  | two_cuts(line: Int, square: Text)
  | bar(line: Int, name: Text)
  | hash(line: Int, name: Text)
  | as_in_a_list(listing.Mistake)

pub fn Mistake.message(self) -> Text {
  match self {
    :before_layout(line) =>
      "line {line}: only the title and notes can come before layout:. Give either seams or rows"
    :no_rows(line) =>
      "line {line}: there are no rows after layout:. Write one on each line, as in: apron, tie"
    :wrong_length(line, length, first_length) =>
      "line {line}: this row has {length.with_noun("square", "squares")}, and the first row has "
        + first_length.with_commas()
    :tab(line, before, after) =>
      "line {line}: there's a tab between \"{before}\" and \"{after}\". Put commas between the "
        + "squares"
    :semicolon(line) =>
      "line {line}: this row has a semicolon and no comma. Put commas between the squares"
    :missing_name(line) => "line {line}: a patch's name is missing beside a comma or a cut"
    :two_cuts(line, square) => "line {line}: a square can only have one cut, unlike \"{square}\""
    :bar(line, name) =>
      "line {line}: \"{name}\" has a | in it. A layout has no seams, only commas between squares"
    :hash(line, name) =>
      "line {line}: a name can't begin with #, as \"{name}\" does. Notes go before layout:"
    :as_in_a_list(mistake) => mistake.message()
  }
}

// The position of the line that begins a layout. A list of seams has none.
pub fn find_layout(lines: [Text]) -> Size? {
  lines.find_where(text => {
    unicode.trim(text).strip_suffix(":") is some(word)
      and unicode.trim(word).equals_no_case_ascii("layout")
  })
}

// Reads the lines before the layout.
fn parse_title(lines: [Text]) -> Text? {
  var title: Text? = none
  for index, text in lines {
    line = index + 1
    if text.starts_with("#") and listing.may_be_a_seam(text, Patches {}) {
      fail Mistake.as_in_a_list(:note_or_seam(line))
    }

    if text.is_empty() or text.starts_with("#") { continue }
    if not listing.is_printable(text) { fail Mistake.as_in_a_list(:control_character(line)) }
    given = listing.title_in(text) else fail Mistake.before_layout(line)
    if title is not none { fail Mistake.as_in_a_list(:second_title(line)) }
    if not given.is_empty() { title = given }
  }

  title
}

fn parse_name(words: [Str], line: Int, edit names: Patches) -> Size {
  name = words.join(" ")
  key = patch_key(name)
  if key.is_empty() { fail Mistake.missing_name(line) }
  if key.has('|') { fail Mistake.bar(line, name) }
  if key.starts_with("#") { fail Mistake.hash(line, name) }
  names.find_or_add(name, key)
}

// It goes by the key, so that a character that can't be seen doesn't turn a cut into a name.
fn is_a_cut(word: Str) -> Bool {
  (word.has('/') or word.has('\\')) and patch_key(word) is "/" | "\\"
}

fn parse_square(text: Str, line: Int, edit names: Patches) -> Square {
  words = text.words().list()
  if words.count(word => is_a_cut(word)) > 1 { fail Mistake.two_cuts(line, text.trim()) }
  cut = words.find_where(word => is_a_cut(word)) else {
    name = parse_name(words, line, edit names)
    return Square { left: name, right: name }
  }

  left = parse_name(words[..cut], line, edit names)
  right = parse_name(words[cut + 1..], line, edit names)
  Square { left, right, is_rising: words[cut].has('/') }
}

// A row from a spreadsheet has tabs or semicolons between its squares, and would be read as one
// name.
fn check_for_commas(row: Str, line: Int) {
  if row.has(';') and not row.has(',') { fail Mistake.semicolon(line) }
  for square in row.split(',') {
    if not square.has('\t') { continue }
    var cells = square.split('\t')
      .map(cell => unicode.words(cell).filter(word => not patch_key(word).is_empty()))
    cells.retain(words => not words.is_empty())
    for at in 1..cells.size {
      (before, after) = (cells[at - 1][cells[at - 1].size - 1], cells[at][0])
      if not (is_a_cut(before) or is_a_cut(after)) { fail Mistake.tab(line, before, after) }
    }
  }
}

// `start` is the position of the line that begins the layout.
pub fn parse(lines: [Text], start: Size) -> Typed {
  title = parse_title(lines[..start].map(line => single_spaced(line)))
  var names = Patches {}, rows = List<Row>()
  for index in start + 1..lines.size {
    (text, line) = (single_spaced(lines[index]), index + 1)
    if text.is_empty() { continue }
    if not listing.is_printable(text) { fail Mistake.as_in_a_list(:control_character(line)) }
    check_for_commas(lines[index], line)

    var squares = List<Square>()
    for written in text.split(',') { squares.push(parse_square(written, line, edit names)) }
    if rows.first() is some(first) and first.squares.size != squares.size {
      fail Mistake.wrong_length(line, squares.size, first.squares.size)
    }

    rows.push(Row { line, squares })
  }

  if rows.is_empty() { fail Mistake.no_rows(start + 1) }
  Typed { title, names: names.names, rows }
}
