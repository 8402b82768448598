// Fits large print into a given width. All lengths are in points.
import unicode
import ./letter_widths

// The usual least size for large print. Nothing on a page is smaller.
const least_size = 18

pub data Font { size: Int, is_bold: Bool = false } where size >= least_size

pub const body = Font { size: least_size }
pub const bold = Font { size: least_size, is_bold: true }

pub data Line { text: Text, font: Font }

pub fn Font.line_height(self) -> Int { @size + 4 }

// An SVG file can't measure its own text, so this goes by Arial, and errs on the wide side. It's in
// hundredths of the font's size.
table ascii_width(c: Char) -> Int {
  ' ' or '.' or ',' or ':' or '\'' or 'f' or 'i' or 'j' or 'l' or 't' or 'I' => 28
  '"' or '(' or ')' or '-' or 'r' => 36
  'm' or 'M'                      => 84
  'W' or '@' or '%'               => 102
  'w' or '&' or 'A'..='Z'         => 78
  '0'..='9' or 'a'..='z'          => 56
  else                            => 60
}

// Taking accents off their letters lets an é be measured as an e.
fn unlisted_width(c: Char) -> Int {
  parts = unicode.nfd("{c}").char_list()
  if parts.size > 1 { parts.sum(part => char_width(part)) } else { 102 }
}

fn char_width(c: Char) -> Int {
  if c.utf8_size() == 1 { return ascii_width(c) }
  match unicode.char_width(c) {
    0 => 0
    1 => letter_widths.by_char.get(c) else unlisted_width(c)
    else => 128
  }
}

// Widths are added up in thousandths of a point, so that rounding can't push a letter off its line.
const per_point = 1000

fn Font.measure(self, text: Str) -> Int {
  hundredths = unicode.nfc(text).char_list().sum(c => char_width(c))
  hundredths * @size * if @is_bold { 11 } else { 10 }
}

// The room that a text needs, rounded up to a whole point.
pub fn Font.width_of(self, text: Str) -> Int { @measure(text).ceil_div(per_point) }

fn is_a_stop(c: Char) -> Bool { c is '.' | ',' | '。' | '，' | '、' }

// These may come between a word and its full stop or comma.
fn is_a_closer(c: Char) -> Bool { c is '"' | '\'' | '”' | '’' | ')' | ' ' | '\u{a0}' }

// A full stop that has a space before it is taken for part of the word before that.
fn words_of(text: Str) -> List<Text> {
  var words = List<Text>()
  for word in text.words() {
    chars = word.char_list()
    is_bare = chars.any(is_a_stop) and chars.all(c => is_a_stop(c) or is_a_closer(c))
    if is_bare and not words.is_empty() {
      words[words.size - 1].add(" {word}")
    } else {
      words.push(word)
    }
  }

  words
}

// For each character, whether it has to stay with the one before, for the sake of a stop.
fn tied_back(characters: [Str]) -> List<Bool> {
  var is_tied = List.filled(characters.size, false), has_stop_next = false
  for at, character in reverse characters {
    c = character.char_list()[0]
    has_stop_next = is_a_stop(c) or (has_stop_next and is_a_closer(c))
    is_tied[at] = has_stop_next
  }

  is_tied
}

// Breaks a word that's too wide for a line: after a hyphen, or else as late as it can.
fn Font.broken(self, word: Str, room: Int) -> List<Text> {
  characters = unicode.graphemes(word).list()
  is_tied = tied_back(characters)
  var lines = List<Text>(), start = 0, used = 0
  for at, character in characters {
    used += @measure(character)
    while used > room and start < at {
      places =
        List.filled_by(at - start, count => start + 1 + count).filter(end => not is_tied[end])
      end = places.last_where(place => characters[place - 1] is "-" | "\u{2010}")
        else places.last()
        else at
      lines.push(characters[start..end].join(""))
      used -= characters[start..end].sum(part => @measure(part))
      start = end
    }
  }

  lines.push(characters[start..].join(""))
  lines
}

// Fills each line with as many words as fit. One that's too wide has lines to itself.
pub fn Font.wrap(self, text: Str, width: Int) -> List<Text> {
  (room, space) = (width * per_point, @measure(" "))
  var lines = List<Text>(), used = 0
  for word in words_of(text) {
    needed = @measure(word)
    if not lines.is_empty() and used + space + needed <= room {
      lines[lines.size - 1].add(" {word}")
      used += space + needed
    } else {
      if needed <= room { lines.push(word) } else { lines.append(@broken(word, room)) }
      used = needed
    }
  }

  lines
}

// Leaves out the middle of a text that needs more lines. Names often differ only at the end, as
// "shirt 1" and "shirt 2" do.
pub fn Font.wrap_within(self, text: Str, width: Int, max_lines: Int) -> List<Text> {
  require max_lines >= 3

  lines = @wrap(text, width)
  if lines.size <= max_lines { return lines }
  var kept = copy lines[..max_lines - 2]
  kept.push("…")
  kept.push(lines[lines.size - 1])
  kept
}

// Cuts a text down to one line.
pub fn Font.shorten(self, text: Str, width: Int) -> Text {
  if @width_of(text) <= width { return text }
  "{@wrap(text, width - 2 * @size)[0]}…"
}
