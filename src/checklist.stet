// Sets the written order in large print, with a box to tick for each step.
import markup
import ./instructions { Instruction, Sitting }
import ./lettering { Font, Line, body }
import ./paper { Contents }

const heading_font = Font { size: 24, is_bold: true }
const step_font = Font { size: 20 }
const partial_font = Font { size: 20, is_bold: true }
const text_left = paper.left + 48
const text_width = paper.right - 100 - text_left  // The rest is for the picture's page.
const step_gap = 12
const footer = "The seams of one sitting can be sewn in any order. Press them before the next."

type Writer {
  full_pages: List<Contents> = [],
  shapes: List<Html> = [],
  y: Int = paper.top,
  sitting: Int? = none,  // the one whose heading is repeated on a new page
}

fn Writer.end_page(edit self) {
  @full_pages.push(Contents { shapes: replace(edit @shapes, []), footer })
  @y = paper.top
}

fn Writer.add_heading(edit self, heading: Str) {
  @shapes.push(paper.text(heading, heading_font, paper.left, @y))
  @y += heading_font.line_height() + step_gap / 2
}

// Begins a new page unless there's this much room left.
fn Writer.make_room(edit self, height: Int) {
  if @y + height <= paper.bottom or @y == paper.top { return }
  @end_page()
  if @sitting is some(number) { @add_heading("Sitting {number}, continued") }
}

// Joins the last two words with a space that doesn't break, so that "strip A" stays on one line.
fn without_stray_word(sentence: Str) -> Text {
  (rest, some(last)) = sentence.cut_last(' ') else return sentence
  "{rest}\u{a0}{last}"
}

fn lines_of(instruction: Instruction) -> List<Line> {
  var lines = List<Line>()
  for index, sentence in instruction.sentences {
    font = if index > 0 { body } else if instruction.is_partial { partial_font } else { step_font }
    for text in font.wrap(without_stray_word(sentence), text_width) {
      lines.push(Line { text, font })
    }
  }

  lines
}

// A step is kept on one page, unless its names are so long that it would fill most of one.
fn room_for(instruction: Instruction) -> Int {
  min(
    lines_of(instruction).sum(line => line.font.line_height()),
    (paper.bottom - paper.top) * 3 / 4,
  )
}

fn Writer.add_step(edit self, instruction: Instruction, picture_page: Int) {
  @make_room(room_for(instruction))
  @shapes.push("""
    <rect x="{paper.left + 2}" y="{@y + 1}" width="22" height="22" fill="none" stroke="{paper.ink}" stroke-width="2"/>

    """)
  @shapes.push(paper.text("page {picture_page}", body, paper.right, @y + 2, :end))
  for line in lines_of(instruction) {
    height = line.font.line_height()
    @make_room(height)
    if instruction.is_partial {
      @shapes.push("""
        <rect x="{text_left - 15}" y="{@y}" width="8" height="{height + 1}" fill="{paper.partial_color}"/>

        """)
    }

    @shapes.push(paper.text(line.text, line.font, text_left, @y))
    @y += height
  }

  @y += step_gap
}

// `page_of` gives the page that each unit is drawn on.
pub fn draw(summary: [Text], sittings: [Sitting], page_of: [Int]) -> List<Contents> {
  var writer = Writer {}
  for text in summary.flat_map(sentence => body.wrap(sentence, paper.right - paper.left)) {
    writer.shapes.push(paper.text(text, body, paper.left, writer.y))
    writer.y += body.line_height()
  }

  writer.y += step_gap
  for sitting in sittings {
    // A heading is never left alone at the foot of a page.
    writer.sitting = none
    writer.make_room(heading_font.line_height() + step_gap + room_for(sitting.instructions[0]))
    writer.add_heading("Sitting {sitting.number}")
    writer.sitting = sitting.number
    for instruction in sitting.instructions {
      writer.add_step(instruction, page_of[instruction.unit])
    }
  }

  writer.end_page()
  writer.full_pages
}
