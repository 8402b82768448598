// What a list of seams and a layout have in common: lines, notes and a title.
import unicode
import ./mistakes { Mistake }
import ./naming { Patches, patch_key, single_spaced }

// A line ends wherever an editor or a word processor would show that it does. Its spaces and tabs
// are left as they were typed.
pub fn lines_of(file: Str) -> List<Text> {
  unicode
    .split_where(
      file.replace("\r\n", "\n"),
      c => c is '\n'..='\r' | '\u{85}' | '\u{2028}' | '\u{2029}',
    )
    .map(line => Text(line))
}

pub fn check_printable(text: Str, line: Int) {
  if text.char_list().any(c => c.is_unsafe_to_print()) { fail Mistake.control_character(line) }
}

fn is_a_note(text: Str) -> Bool { text.starts_with("#") }

// Refuses a note that could be a seam whose first patch has a name such as "#1".
pub fn check_note(text: Str, line: Int, patches: Patches) {
  if not (is_a_note(text) and text.has('|')) { return }
  key = patch_key(text.cut('|').0.cut(',').0)
  if (key.get(1) is some(second) and second.is_digit()) or patches.by_key.has(key) {
    fail Mistake.note_or_seam(line)
  }
}

// A line with a | is a seam, even if its first patch is called "title: something".
fn title_in(text: Str) -> Text? {
  (word, rest) = text.cut(':')
  if text.has('|') or not word.trim().equals_no_case_ascii("title") { return none }
  single_spaced(try rest)
}

// Skips a blank line or a note, and takes in a title. Returns false for any other line, which is
// then known to be printable. The text is single-spaced.
pub fn read_note_or_title(text: Str, line: Int, edit title: Text?) -> Bool {
  if text.is_empty() or is_a_note(text) { return true }
  check_printable(text, line)
  given = title_in(text) else return false
  if title is not none { fail Mistake.second_title(line) }
  if not given.is_empty() { title = given }
  true
}
