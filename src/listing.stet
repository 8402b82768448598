// Reads the list of seams that the quilter writes. README.md describes it.
import ./mistakes { Mistake }
import ./naming { Patches, patch_key, single_spaced }
import ./quilt { Quilt, Seam, Side }
import ./typing

const default_title = "My quilt"

fn parse_side(text: Str, line: Int, edit patches: Patches) -> Side {
  var side = List<Size>()
  for written in text.split(',') {
    name = single_spaced(written)
    key = patch_key(name)
    if key.is_empty() { fail Mistake.missing_name(line) }
    side.push(patches.find_or_add(name, key))
  }

  side
}

fn parse_seam(text: Str, number: Int, line: Int, edit patches: Patches) -> Seam {
  [left_text, right_text] = text.split('|').list() else fail Mistake.not_two_sides(line)
  left = parse_side(left_text, line, edit patches)
  right = parse_side(right_text, line, edit patches)

  var seen = Set<Size>()
  for patch in left + right {
    if not seen.add(patch) { fail Mistake.repeated_patch(line, patches.names[patch]) }
  }

  Seam { number, line, left, right }
}

pub fn parse(list: Str) -> Quilt { parse_lines(typing.lines_of(list)) }

pub fn parse_lines(typed: [Text]) -> Quilt {
  // Each line has a number of its own, so none can pass for a part of another.
  claim if succeeds {
    every at, seam in result.seams { seam.number == at + 1 }
  }

  lines = typed.map(line => single_spaced(line))
  var patches = Patches {}, seams = List<Seam>()
  var title: Text? = none
  for index, text in lines {
    if typing.read_note_or_title(text, index + 1, edit title) { continue }
    seams.push(parse_seam(text, seams.size + 1, index + 1, edit patches))
  }

  // A note may begin with a patch that's only named further down.
  for index, text in lines { typing.check_note(text, index + 1, patches) }

  if seams.is_empty() { fail Mistake.no_seams }
  Quilt { title: title else default_title, patch_names: patches.names, seams }
}
