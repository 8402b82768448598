// Tells when two of the names that were typed are the same patch's.
import unicode

pub fn single_spaced(text: Str) -> Text { unicode.words(text).join(" ") }

fn is_unseen(c: Char) -> Bool {
  c is '\u{ad}' | '\u{200b}'..='\u{200d}' | '\u{2060}' | '\u{fe00}'..='\u{fe0f}' | '\u{feff}'
}

// Word processors curl some quotes and not others, and paste in characters that don't show. Neither
// may make two patches of one. The name is single-spaced, but one of those may be between spaces.
pub fn patch_key(name: Str) -> Text {
  var seen = ""
  seen.reserve(name.size)
  for c in name.chars {
    match c {
      '‘' | '’' => seen.push('\'')
      '“' | '”' => seen.push('"')
      ' ' => if not seen.ends_with(" ") { seen.push(' ') }
      else => if not is_unseen(c) { seen.push_char(c) }
    }
  }

  unicode.name_key(seen)
}

// The patches that have been named so far. Each keeps the spelling that it first had.
pub data Patches { names: List<Text> = [], by_key: Map<Text, Size> = Map() }

pub fn Patches.find_or_add(edit self, name: Str, key: Str) -> Size {
  if @by_key.get(key) is some(patch) { return patch }
  patch = @names.size
  @by_key[key] = patch
  @names.push(name)
  patch
}
