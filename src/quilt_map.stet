// Draws a layout as it lies, over as many pages as it takes. All lengths are in points.
import markup
import ./assembly { Assembly }
import ./layout { Direction, Layout, Point }
import ./lettering { body, bold }
import ./paper { Contents }
import ./partial_seams { Drawn, Partial }
import ./shapes { Shape }
import ./tracing { Traced }

// The numbers of the rows and columns go to the left of this area, and above it.
const area_left = paper.left + 48
const area_top = 100
const area_width = paper.right - area_left
const area_height = 448
const number_gap = 14

// At the usual size, a page holds four rows of six squares, and a triangle holds a short name.
const usual_square = 112
const greatest_square = 224

// The part of the quilt that's on one page, between two of its points.
data Window { from: Point, to: Point, square: Int, left: Int }

// Shares the squares out evenly among as few pages as will hold them.
fn per_page(count: Int, most: Int) -> Int { count.ceil_div(count.ceil_div(most)) }

// They're in reading order, and all to the same scale.
fn windows_of(layout: Layout, least: Int) -> List<Window> {
  columns = per_page(layout.width, area_width / least)
  rows = per_page(layout.height, area_height / least)
  square = min(min(area_width / columns, area_height / rows), greatest_square)
  left = area_left + (area_width - columns * square) / 2

  var windows = List<Window>()
  for down in 0..layout.height.ceil_div(rows) {
    for across in 0..layout.width.ceil_div(columns) {
      (x, y) = (across * columns, down * rows)
      to = (min(x + columns, layout.width), min(y + rows, layout.height))
      windows.push(Window { from: (x, y), to, square, left })
    }
  }

  windows
}

fn Window.shows(self, point: Point) -> Bool {
  @from.0 <= point.0 <= @to.0 and @from.1 <= point.1 <= @to.1
}

fn Window.on_page(self, point: Point) -> Point {
  (@left + (point.0 - @from.0) * @square, area_top + (point.1 - @from.1) * @square)
}

fn Window.points(self) -> List<Point> {
  var points = List<Point>()
  for y in @from.1..=@to.1 {
    for x in @from.0..=@to.0 { points.push((x, y)) }
  }

  points
}

// As much of each patch as the page shows, in reading order.
fn Window.patches(self, layout: Layout) -> Map<Size, Shape> {
  var corners = Map<Size, List<Point>>()
  for (x, y) in @points().filter(point => point.0 < @to.0 and point.1 < @to.1) {
    square = layout.square_at((x, y)) else panic("a window is inside the quilt")
    corners.get_or_insert(square.left, []).extend([(x, y), (x, y + 1)])
    corners.get_or_insert(square.right, []).extend([(x + 1, y), (x + 1, y + 1)])
    corners[square.top()].extend([(x, y), (x + 1, y)])
    corners[square.bottom()].extend([(x, y + 1), (x + 1, y + 1)])
  }

  Map.of(corners.keys(), patch => (patch, Shape.around(corners[patch].map(at => @on_page(at)))))
}

fn Window.line(self, from: Point, to: Point) -> Text {
  (start, end) = (@on_page(from), @on_page(to))
  "M{start.0} {start.1} L{end.0} {end.1} "
}

// The seams and the quilt's edge. A patch that goes on to another page is left open on that side.
fn Window.draw_lines(self, layout: Layout) -> Html {
  var path = ""
  for from in @points() {
    for direction in Direction.all {
      to = direction.step(from)
      is_edge = (direction is :level and (from.1 == 0 or from.1 == layout.height))
        or (direction is :upright and (from.0 == 0 or from.0 == layout.width))
      if @shows(to) and (is_edge or layout.stitch(from, direction) is not none) {
        path.add(@line(from, to))
      }
    }
  }

  """
    <path class="seams" d="{path}" fill="none" stroke="{paper.ink}" stroke-width="1.5" stroke-linecap="round"/>

    """
}

fn Window.draw_numbers(self) -> List<Html> {
  var numbers = List<Html>()
  for x in @from.0..@to.0 {
    middle = @on_page((x, 0)).0 + @square / 2
    numbers.push(paper.text("{x + 1}", bold, middle, area_top - number_gap - bold.size, :middle))
  }

  for y in @from.1..@to.1 {
    top = @on_page((0, y)).1 + (@square - bold.line_height()) / 2
    numbers.push(paper.text("{y + 1}", bold, @left - number_gap, top, :end))
  }

  numbers
}

fn span(noun: Str, from: Int, to: Int) -> Text {
  if to == from + 1 { "{noun} {to}" } else { "{noun}s {from + 1} to {to}" }
}

fn draw_patch(shape: Shape, label: shapes.Label) -> Html {
  outline = shape.corners().map(((x, y)) => "{x},{y}").join(" ")
  (x, y) = label.place
  lines = List.filled_by(label.lines.size, at => {
    paper.text(label.lines[at], body, x, y + at * body.line_height(), :middle)
  })

  """
    <g class="patch">
    <polygon points="{outline}" fill="{paper.patch_color}"/>
    {lines}</g>

    """
}

// No name can begin like this, so a mark is never taken for one.
fn mark(number: Int) -> Text { "#{number}" }

// Draws as much of a partial seam as the page shows, and keeps the names beside it out of its way.
fn Window.draw_partial(self, partial: Partial, edit patches: Map<Size, Shape>) -> Drawn? {
  shown = partial.stretches.filter(stretch => @shows(stretch.from) and @shows(stretch.to))
  first = try shown.first()
  for at, stretch in shown {
    margin = if at == 0 { partial_seams.tag_margin } else { partial_seams.line_margin }
    for patch in [stretch.patches.0, stretch.patches.1] {
      if edit patches.get(patch) is some(shape) {
        shape.keep_clear(@on_page(stretch.from), @on_page(stretch.to), margin)
      }
    }
  }

  ends = [first.from, first.to, shown[shown.size - 1].to].map(point => @on_page(point))
  partial.draw(ends[0], ends[1], ends[2], has_start: first == partial.stretches[0])
}

// `marks` has the number of each patch whose name hasn't fitted so far.
fn Window.draw(
  self,
  layout: Layout,
  partials: [Partial],
  edit marks: Map<Size, Int>,
  key_page: Int,
) -> Contents {
  var patches = @patches(layout), heavy = List<Drawn>()
  for partial in partials {
    if @draw_partial(partial, edit patches) is some(shown) { heavy.push(shown) }
  }

  var drawn = @draw_numbers(), has_a_mark = false
  for patch, shape in patches {
    named = shape.label_for(layout.patch_names[patch])
    has_a_mark = has_a_mark or named is none
    label = named
      else shape.label_for(mark(marks.get_or_insert(patch, marks.size + 1)))
      else panic("the squares are large enough for any mark")
    drawn.push(draw_patch(shape, label))
  }

  drawn.push(@draw_lines(layout))
  drawn.append(heavy.map(seam => seam.line) + heavy.map(seam => seam.words))

  var footer = "Map: {span("row", @from.1, @to.1)}, {span("column", @from.0, @to.0)}."
  if not heavy.is_empty() { footer.add(" Heavy line: partial seam.") }
  if has_a_mark { footer.add(" Key to #: page {key_page}.") }
  Contents { shapes: drawn, footer }
}

fn draw_key(marks: Map<Size, Int>, names: [Text]) -> List<Contents> {
  name_left = paper.left + body.width_of(mark(marks.size)) + 2 * number_gap
  var lines = List<(Text, Text)>()
  for patch, number in marks {
    for at, line in body.wrap(names[patch], paper.right - name_left) {
      lines.push((if at == 0 { mark(number) } else { "" }, line))
    }
  }

  lines.chunks((paper.bottom - paper.top) / body.line_height()).map(page => {
    var drawn = List<Html>()
    for at, (sign, line) in page {
      y = paper.top + at * body.line_height()
      if not sign.is_empty() { drawn.push(paper.text(sign, bold, paper.left, y)) }
      drawn.push(paper.text(line, body, name_left, y))
    }

    Contents { shapes: drawn, footer: "Key to the map. These names didn't fit on their patches." }
  })
}

// A very large quilt has longer numbers, and so needs larger squares.
fn least_square(layout: Layout, partials: [Partial]) -> Int {
  // The least room for a mark is in a triangle that has a tag on each side.
  margins = 2 * partial_seams.tag_margin + shapes.slanted(partial_seams.tag_margin)
  mark_width = body.width_of(mark(layout.patch_names.size)).round_up(2)
  var least = max(usual_square, mark_width + shapes.ink_height + margins)
  for partial in partials { least = max(least, partial.least_square()) }
  least
}

// The map and then any key, to be the first pages.
pub fn draw(traced: Traced, assembly: Assembly) -> List<Contents> {
  (layout, partials) = (traced.layout, partial_seams.find(traced, assembly))
  windows = windows_of(layout, least_square(layout, partials))
  var pages = List<Contents>(), marks = Map<Size, Int>()
  for window in windows {
    pages.push(window.draw(layout, partials, edit marks, windows.size + 1))
  }

  pages + draw_key(marks, layout.patch_names)
}
