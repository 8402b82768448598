// Draws a partial seam on the map: a heavy line, with a tag along it that has its number, and a dot
// at the end where it's started. All lengths are in points.
import markup
import ./assembly { Assembly }
import ./layout { Point }
import ./lettering { body }
import ./paper { partial_color }
import ./quilt { End }
import ./tracing { Traced }

const line_width = 8
const dot_radius = 10
const tag_height = 22
const tag_padding = 3
const corner_gap = 7  // between a tag and the corner of a square, where another tag may be

// How far a name has to stay from the middle of the seam.
pub const line_margin = line_width / 2 + 2
pub const tag_margin = tag_height / 2 + 1

// One side or diagonal of a square, and the patches beside it.
pub data Stretch { from: Point, to: Point, patches: (Size, Size) }

// The stretches lead away from the end where the seam is started.
pub data Partial { label: Text, stretches: List<Stretch> }

pub fn find(traced: Traced, assembly: Assembly) -> List<Partial> {
  var started_at = Map<Text, End>(), partials = List<Partial>()
  for unit in assembly.units {
    if unit.action is :start(end) { started_at[unit.seam.label()] = end }
  }

  for index, run in traced.runs_of(assembly.quilt.seams) {
    label = assembly.quilt.seams[index].label()
    end = started_at.get(label) else continue
    var stretches = List.filled_by(run.stitches.size, at => {
      (near, far) = if end is :first { (at, at + 1) } else { (at + 1, at) }
      (from, to) = (run.direction.step(run.from, near), run.direction.step(run.from, far))
      Stretch { from, to, patches: run.stitches[at] }
    })

    if end is :last { stretches.reverse() }
    partials.push(Partial { label, stretches })
  }

  partials
}

fn Partial.words(self, has_start: Bool) -> Text {
  if has_start { "Start {@label}" } else { "No. {@label}" }
}

fn tag_length(words: Str) -> Int { body.width_of(words).round_up(2) + 2 * tag_padding }

// The smallest square along which its tag fits.
pub fn Partial.least_square(self) -> Int { tag_length(@words(true)) + 2 * corner_gap }

// The words go on after every line, so that none is hidden.
pub data Drawn { line: Html, words: Html }

// The tag goes between `from` and `next`, and the line goes on as far as `to`.
pub fn Partial.draw(self, from: Point, next: Point, to: Point, has_start: Bool) -> Drawn {
  (across, down) = (next.0 - from.0, next.1 - from.1)
  room = (across * across + down * down).isqrt()
  words = @words(has_start)
  length = tag_length(words)

  // A long tag is moved along, to leave the dot showing.
  middle = max(room / 2, min(2 * dot_radius + length / 2, room - corner_gap - length / 2))
  [(x, y), (dot_x, dot_y)] = [middle, dot_radius].map(
    at => (from.0 + across * at / room, from.1 + down * at / room)
  ) else panic("there are two")

  angle = if across == 0 { -90 } else { 45 * across.sign() * down.sign() }
  turn = "rotate({angle} {x} {y})"
  dot: Html = if has_start {
    """
      <circle cx="{dot_x}" cy="{dot_y}" r="{dot_radius}" fill="{partial_color}"/>

      """
  } else {
    ""
  }

  Drawn {
    line: """
      <g class="partial">
      <path d="M{from.0} {from.1} L{to.0} {to.1}" stroke="{partial_color}" stroke-width="{line_width}"/>
      {dot}<rect x="{x - length / 2}" y="{y - tag_height / 2}" width="{length}" height="{tag_height}" rx="4" transform="{turn}" fill="{partial_color}"/>
      </g>

      """,
    words: """
      <g class="tag" transform="{turn}">
      {paper.text(words, body, x, y - tag_height / 2, :middle, "#ffffff")}</g>

      """,
  }
}
