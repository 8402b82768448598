// Reads the list of seams that the quilter writes. README.md describes it.
import unicode
import ./quilt { Quilt, Seam, Side }

const default_title = "My quilt"

pub type Mistake =
  | no_seams
  | not_two_sides(line: Int)
  | missing_name(line: Int)
  | repeated_patch(line: Int, name: Text)
  | second_title(line: Int)
  | control_character(line: Int)

pub fn Mistake.message(self) -> Text {
  match self {
    :no_seams => "there are no seams in the list. Write one on each line, as in: apron | tie, scarf"
    :not_two_sides(line) =>
      "line {line}: a seam needs one | between its two sides, as in: apron | tie, scarf"
    :missing_name(line) => "line {line}: a patch's name is missing beside a comma or the |"
    :repeated_patch(line, name) =>
      "line {line}: \"{name}\" is in this seam twice. Give each patch a name of its own"
    :second_title(line) => "line {line}: the quilt already has a title"
    :control_character(line) => "line {line}: there's a character here that can't be printed"
  }
}

// The patches that have been named so far. Each keeps the spelling that it first had.
type Patches { names: List<Text> = [], by_key: Map<Text, Size> = Map() }

fn Patches.find_or_add(edit self, name: Str) -> Size {
  key = patch_key(name)
  if @by_key.get(key) is some(patch) { return patch }
  patch = @names.size
  @by_key[key] = patch
  @names.push(name)
  patch
}

// Word processors curl some apostrophes and not others, which mustn't make two patches of one.
fn patch_key(name: Str) -> Text { unicode.name_key(name.replace("’", "'")) }

fn single_spaced(text: Str) -> Text { unicode.words(text).join(" ") }

fn parse_side(text: Str, line: Int, edit patches: Patches) -> Side {
  var side = List<Size>()
  for written in text.split(',') {
    name = single_spaced(written)
    if name.is_empty() { fail Mistake.missing_name(line) }
    side.push(patches.find_or_add(name))
  }

  side
}

fn parse_seam(text: Str, number: Int, line: Int, edit patches: Patches) -> Seam {
  [left_text, right_text] = text.split('|').list() else fail Mistake.not_two_sides(line)
  left = parse_side(left_text, line, edit patches)
  right = parse_side(right_text, line, edit patches)

  var seen = Set<Size>()
  for patch in left + right {
    if not seen.add(patch) { fail Mistake.repeated_patch(line, patches.names[patch]) }
  }

  Seam { number, line, left, right }
}

// A line with a | is a seam, even if its first patch is called "title: something".
fn title_in(text: Str) -> Text? {
  (word, rest) = text.cut(':')
  if text.has('|') or not word.trim().equals_no_case_ascii("title") { return none }
  single_spaced(try rest)
}

pub fn parse(list: Str) -> Quilt {
  // Each line has a number of its own, so none can pass for a part of another.
  claim if succeeds {
    every at, seam in result.seams { seam.number == at + 1 }
  }

  var patches = Patches {}, seams = List<Seam>()
  var title: Text? = none
  for index, written in list.lines() {
    line = index + 1
    text = single_spaced(written)
    if text.is_empty() or text.starts_with("#") { continue }
    if text.char_list().any(c => c.is_unsafe_to_print()) { fail Mistake.control_character(line) }

    if title_in(text) is some(given) {
      if title is not none { fail Mistake.second_title(line) }
      if not given.is_empty() { title = given }
    } else {
      seams.push(parse_seam(text, seams.size + 1, line, edit patches))
    }
  }

  if seams.is_empty() { fail Mistake.no_seams }
  Quilt { title: title else default_title, patch_names: patches.names, seams }
}
