// The boxes that the branches join: what each one says, and how large it is.
import ./assembly { Kind, Unit, called }
import ./lettering { Font, Line, body, bold }

// A leaf is a box at the left of a page, where a branch begins.
pub const leaf_width = 170
pub const unit_width = 78
pub const padding = 6
const max_name_lines = 8  // Any two leaves have to fit on one page.
const letter_font = Font { size: 22, is_bold: true }

pub type Look = patch | unit(Kind) | partial
pub data Card { look: Look, width: Int, lines: List<Line>, has_open_seam: Bool = false }

pub fn Card.height(self) -> Int { @lines.sum(line => line.font.line_height()) + 2 * padding }

// Whether this is the card on which a unit is made. It ends with the unit's letter, and if the step
// is part of a partial seam, it says so in words as well as by its look.
pub spec fn Card.makes(self, unit: Unit) -> Bool {
  @lines.size >= 2 and @lines[@lines.size - 1].text == unit.letter and match unit.action {
    :whole => @look == :unit(unit.kind)
    :start(_) => @look is :partial and @lines[0].text == "START"
    :finish => @look is :partial and @lines[0].text == "FINISH"
  }
}

// Whether this card takes a unit up again, under the letter that it had on the page that it names.
pub spec fn Card.continues(self, unit: Unit, page: Int) -> Bool {
  @lines.size >= 2
    and @lines[0].text == "{unit.kind.noun} {unit.letter}"
    and @lines[1].text == "from page {page}"
}

pub fn for_patch(name: Str) -> Card {
  lines = body.wrap_within(name, leaf_width - 2 * padding, max_name_lines)
  Card { look: :patch, width: leaf_width, lines: lines.map(text => Line { text, font: body }) }
}

// Stands for a unit that was made on an earlier page.
pub fn for_continued(unit: Unit, page: Int) -> Card {
  claim result.continues(unit, page)

  has_open_seam = unit.open_seam_count > 0
  var lines: List<Line> = [
    Line { text: called(unit.kind, unit.letter), font: letter_font },
    Line { text: "from page {page}", font: body },
  ]
  if has_open_seam { lines.push(Line { text: "seam still open", font: body }) }
  Card { look: :unit(unit.kind), width: leaf_width, lines, has_open_seam }
}

fn partial_lines(word: Str, unit: Unit) -> List<Line> {
  var lines: List<Line> = [Line { text: word, font: bold }]
  for text in body.wrap("seam {unit.seam.label()}", unit_width - 2) {
    lines.push(Line { text, font: body })
  }

  lines
}

pub fn for_unit(unit: Unit) -> Card {
  claim result.makes(unit)

  var lines: List<Line> = match unit.action {
    :whole => []
    :start(_) => partial_lines("START", unit)
    :finish => partial_lines("FINISH", unit)
  }

  if unit.action is :whole or unit.kind is :top {
    lines.push(Line { text: unit.kind.noun, font: body })
  }

  lines.push(Line { text: unit.letter, font: letter_font })
  look: Look = if unit.action is :whole { :unit(unit.kind) } else { :partial }
  Card { look, width: unit_width, lines, has_open_seam: unit.open_seam_count > 0 }
}
