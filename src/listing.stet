// Reads the list of seams that the quilter writes. README.md describes it.
import unicode
import ./naming { Patches, patch_key, single_spaced }
import ./quilt { Quilt, Seam, Side }

const default_title = "My quilt"

pub type Mistake =
  | no_seams
  | not_two_sides(line: Int)
  | missing_name(line: Int)
  | repeated_patch(line: Int, name: Text)
  | second_title(line: Int)
  | control_character(line: Int)
  | note_or_seam(line: Int)

pub fn Mistake.message(self) -> Text {
  match self {
    :no_seams => "there are no seams in the list. Write one on each line, as in: apron | tie, scarf"
    :not_two_sides(line) =>
      "line {line}: a seam needs one | between its two sides, as in: apron | tie, scarf"
    :missing_name(line) => "line {line}: a patch's name is missing beside a comma or the |"
    :repeated_patch(line, name) =>
      "line {line}: \"{name}\" is in this seam twice. Give each patch a name of its own"
    :second_title(line) => "line {line}: the quilt already has a title"
    :control_character(line) => "line {line}: there's a character here that can't be printed"
    :note_or_seam(line) =>
      "line {line}: is this a note or a seam? If it's a note, begin it with ##. If it's a seam, "
        + "rename its first patch, so that it doesn't begin with #"
  }
}

fn parse_side(text: Str, line: Int, edit patches: Patches) -> Side {
  var side = List<Size>()
  for written in text.split(',') {
    name = single_spaced(written)
    key = patch_key(name)
    if key.is_empty() { fail Mistake.missing_name(line) }
    side.push(patches.find_or_add(name, key))
  }

  side
}

fn parse_seam(text: Str, number: Int, line: Int, edit patches: Patches) -> Seam {
  [left_text, right_text] = text.split('|').list() else fail Mistake.not_two_sides(line)
  left = parse_side(left_text, line, edit patches)
  right = parse_side(right_text, line, edit patches)

  var seen = Set<Size>()
  for patch in left + right {
    if not seen.add(patch) { fail Mistake.repeated_patch(line, patches.names[patch]) }
  }

  Seam { number, line, left, right }
}

// A line with a | is a seam, even if its first patch is called "title: something".
pub fn title_in(text: Str) -> Text? {
  (word, rest) = text.cut(':')
  if text.has('|') or not word.trim().equals_no_case_ascii("title") { return none }
  single_spaced(try rest)
}

// A line ends wherever an editor or a word processor would show that it does. Its spaces and tabs
// are left as they were typed.
pub fn lines_of(list: Str) -> List<Text> {
  unicode
    .split_where(
      list.replace("\r\n", "\n"),
      c => c is '\n'..='\r' | '\u{85}' | '\u{2028}' | '\u{2029}',
    )
    .map(line => Text(line))
}

// Whether a note could be a seam whose first patch has a name such as "#1".
pub fn may_be_a_seam(note: Str, patches: Patches) -> Bool {
  (left, some(_)) = note.cut('|') else return false
  key = patch_key(left.cut(',').0)
  (key.get(1) is some(second) and second.is_digit()) or patches.by_key.has(key)
}

pub fn is_printable(text: Str) -> Bool { not text.char_list().any(c => c.is_unsafe_to_print()) }

pub fn parse(list: Str) -> Quilt { parse_lines(lines_of(list)) }

pub fn parse_lines(typed: [Text]) -> Quilt {
  // Each line has a number of its own, so none can pass for a part of another.
  claim if succeeds {
    every at, seam in result.seams { seam.number == at + 1 }
  }

  lines = typed.map(line => single_spaced(line))
  var patches = Patches {}, seams = List<Seam>()
  var title: Text? = none
  for index, text in lines {
    line = index + 1
    if text.is_empty() or text.starts_with("#") { continue }
    if not is_printable(text) { fail Mistake.control_character(line) }

    if title_in(text) is some(given) {
      if title is not none { fail Mistake.second_title(line) }
      if not given.is_empty() { title = given }
    } else {
      seams.push(parse_seam(text, seams.size + 1, line, edit patches))
    }
  }

  if lines.find_where(text => text.starts_with("#") and may_be_a_seam(text, patches)) is some(at) {
    fail Mistake.note_or_seam(at + 1)
  }

  if seams.is_empty() { fail Mistake.no_seams }
  Quilt { title: title else default_title, patch_names: patches.names, seams }
}
