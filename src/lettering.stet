// Fits large print into a given width. All lengths are in points.
import unicode
import unicode/wrapping
import ./letter_widths

// The usual least size for large print. Nothing on a page is smaller.
const least_size = 18

pub data Font { size: Int, is_bold: Bool = false } where size >= least_size

pub const body = Font { size: least_size }
pub const bold = Font { size: least_size, is_bold: true }

pub fn Font.line_height(self) -> Int { @size + 4 }

// An SVG file can't measure its own text, so this goes by Arial, and errs on the wide side. It's in
// hundredths of the font's size.
table ascii_width(c: Char) -> Int {
  ' ' or '.' or ',' or ':' or '\'' or 'f' or 'i' or 'j' or 'l' or 't' or 'I' => 28
  '"' or '(' or ')' or '-' or 'r' => 36
  'm' or 'M'                      => 84
  'W' or '@' or '%'               => 102
  'w' or '&' or 'A'..='Z'         => 78
  '0'..='9' or 'a'..='z'          => 56
  else                            => 60
}

// Taking accents off their letters lets an é be measured as an e.
fn unlisted_width(c: Char) -> Int {
  parts = unicode.nfd("{c}").char_list()
  if parts.size > 1 { parts.sum(part => char_width(part)) } else { 102 }
}

fn char_width(c: Char) -> Int {
  if c.utf8_size() == 1 { return ascii_width(c) }
  match unicode.char_width(c) {
    0 => 0
    1 => letter_widths.by_char.get(c) else unlisted_width(c)
    else => 128
  }
}

pub fn Font.width_of(self, text: Str) -> F64 {
  hundredths = unicode.nfc(text).char_list().sum(c => char_width(c))
  F64(hundredths * @size) / 100.0 * if @is_bold { 1.1 } else { 1.0 }
}

// Adds a line, broken between characters wherever it's too wide.
fn Font.add_broken(self, edit lines: List<Text>, line: Str, width: Int) {
  var part = "", used = 0.0
  for character in unicode.graphemes(line) {
    needed = @width_of(character)
    if used + needed > F64(width) and not part.is_empty() {
      lines.push(replace(edit part, ""))
      used = 0.0
    }

    part.add(character)
    used += needed
  }

  lines.push(part)
}

pub fn Font.wrap(self, text: Str, width: Int) -> List<Text> {
  var lines = List<Text>()
  for line in wrapping.at_spaces(text, F64(width), word => @width_of(word)) {
    @add_broken(edit lines, line, width)
  }

  lines
}

// Leaves out the middle of a text that needs more lines. Names often differ only at the end, as
// "shirt 1" and "shirt 2" do.
pub fn Font.wrap_within(self, text: Str, width: Int, max_lines: Int) -> List<Text> {
  require max_lines >= 3

  lines = @wrap(text, width)
  if lines.size <= max_lines { return lines }
  var kept = copy lines[..max_lines - 2]
  kept.push("…")
  kept.push(lines[lines.size - 1])
  kept
}

// Cuts a text down to one line.
pub fn Font.shorten(self, text: Str, width: Int) -> Text {
  if @width_of(text) <= F64(width) { return text }
  "{@wrap(text, width - 2 * @size)[0]}…"
}
