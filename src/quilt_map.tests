// These tests read the finished SVG, and compare it with the sketch that the rows came from.
import random
import ./instructions
import ./layout { laid_out }
import ./printouts { between, drawn_layout, groups_on, number_after, texts_in, words_in }
import ./samples { pinwheel_layout }
import ./sketches { Sketch, sketch }
import ./slants

type Spot = (F64, F64)

// The pairs of numbers in a polygon's points, or in a path.
fn spots_in(text: Str) -> List<Spot> {
  numbers = text.split_in(ascii_set("ML, ")).filter_map(word => word.to_float())
  numbers.chunks(2).map(pair => (pair[0], pair[1]))
}

// The corners of the ink in a line of text that's centered.
fn box_of(text: Str) -> List<Spot> {
  (x, y) = (number_after(text, " x=\""), number_after(text, " y=\""))
  half = F64(body.width_of(words_in(text)[0])) / 2.0
  [(x - half, y - 15.0), (x + half, y - 15.0), (x + half, y + 4.0), (x - half, y + 4.0)]
}

// Whether all of these spots are on the outer side of one edge of a clockwise outline.
fn are_outside(spots: [Spot], outline: [Spot]) -> Bool {
  any at, from in outline {
    to = outline[(at + 1) % outline.size]
    spots.all(((x, y)) => (to.0 - from.0) * (y - from.1) <= (to.1 - from.1) * (x - from.0))
  }
}

// A page of the map, with the squares that it says it shows.
data Sheet { svg: Text, from: Point, to: Point, corner: Spot, square: F64 }

fn span_in(footer: Str, noun: Str) -> (Int, Int) {
  numbers = between(footer, noun, ".").cut(',').0.words().filter_map(word => word.to_int())
  (numbers[0] - 1, numbers[numbers.size - 1])
}

fn sheets_in(svgs: [Text]) -> List<Sheet> {
  svgs.chunks_by(svg => svg.contains(">Map: ")).list()[0].map(svg => {
    footer = between(svg, ">Map: ", "<")
    (rows, columns) = (span_in(footer, "row"), span_in(footer, "column"))
    spots = groups_on(svg, "patch").flat_map(patch => spots_in(between(patch, "points=\"", "\"")))
    by_sum = spots.sorted_by(((x, y)) => x + y)
    (corner, far) = (by_sum[0], by_sum[by_sum.size - 1])
    square = (far.0 - corner.0) / F64(columns.1 - columns.0)
    expect far.1 - corner.1 == square * F64(rows.1 - rows.0)
    expect corner.0 >= 36.0 and corner.1 >= 76.0 and far.0 <= 756.0 and far.1 <= 556.0
    Sheet { svg, from: (columns.0, rows.0), to: (columns.1, rows.1), corner, square }
  })
}

fn Sheet.spot(self, point: Point, across: F64 = 0.0, down: F64 = 0.0) -> Spot {
  (
    @corner.0 + (F64(point.0 - @from.0) + across) * @square,
    @corner.1 + (F64(point.1 - @from.1) + down) * @square,
  )
}

fn Sheet.has(self, point: Point) -> Bool {
  @from.0 <= point.0 <= @to.0 and @from.1 <= point.1 <= @to.1
}

// The name that each mark stands for, without its spaces.
fn key_in(svgs: [Text]) -> Map<Text, Text> {
  var key = Map<Text, Text>(), last = ""
  for svg in svgs.filter(svg => svg.contains(">Key to the map")) {
    for text in texts_in(svg)[3..] {
      expect number_after(text, " y=\"") <= 556.0
      words = words_in(text)[0]
      if words.starts_with("#") {
        expect not key.has(words)
        last = words
      } else {
        key.get_or_insert(last, "").add(words.replace(" ", ""))
      }
    }
  }

  key
}

fn Sheet.expect_patches(self, drawn: Sketch, key: Map<Text, Text>) {
  patches = groups_on(@svg, "patch").map(patch => {
    outline = spots_in(between(patch, "points=\"", "\""))
    expect texts_in(patch).all(text => box_of(text).all(spot => not are_outside([spot], outline)))
    words = words_in(patch).join(" ")
    (outline, if words.starts_with("#") { key[words] } else { words.replace(" ", "") })
  })

  expect Set.of(patches.map(patch => patch.1)).size == patches.size
  for (square, side), name in drawn.names {
    if not (@has(square) and @has((square.0 + 1, square.1 + 1))) { continue }
    (across, down) = [(0.5, 0.1), (0.9, 0.5), (0.5, 0.9), (0.1, 0.5)][Int(side)]
    here = patches.filter(patch => not are_outside([@spot(square, across, down)], patch.0))
    expect here.map(patch => patch.1) == [name.replace(" ", "")]
  }
}

fn Sheet.expect_seams(self, drawn: Sketch) {
  var expected = List<List<Spot>>()
  for from in drawn.points() {
    for slant in sketches.slants {
      to = (from.0 + slant.0, from.1 + slant.1)
      is_edge = (slant.1 == 0 and from.1 % drawn.height == 0)
        or (slant.0 == 0 and from.0 % drawn.width == 0)
      if @has(from) and @has(to) and (is_edge or drawn.drawn.has((from, slant))) {
        expected.push([@spot(from), @spot(to)])
      }
    }
  }

  expect spots_in(between(@svg, "class=\"seams\" d=\"", "\"")).chunks(2).map(pair => copy pair)
    == expected
}

fn Sheet.expect_numbers(self) {
  numbers = texts_in(@svg.cut_text("<g ").0)[3..].map(text => {
    (words_in(text)[0], number_after(text, " x=\""), number_after(text, " y=\""))
  })

  expect numbers.size == @to.0 - @from.0 + @to.1 - @from.1
  for (words, x, y) in numbers {
    along = if y < @corner.1 { x - @corner.0 } else { y - @corner.1 }
    first = if y < @corner.1 { @from.0 } else { @from.1 }
    expect (y < @corner.1 or x < @corner.0) and words == "{(along / @square).ceil() + F64(first)}"
  }
}

const mixed_names: List<Text> = [
  "sky",
  "christening gown",
  "great-grandmother",
  "Nanas long blue wedding gown ".repeat(9) + "hem",
  "бабушкино платье",
]

test "the map shows every patch in its place, and names it on each page that shows some of it" (
  width: sketches.AnySpan,
  height: sketches.AnySpan,
  seed: Int,
) {
  var rng = random.new(seed), shown = List<Point>()
  drawn = sketch(width, height, edit rng, mixed_names)
  (_, svgs) = drawn_layout(drawn.typed())
  sheets = sheets_in(svgs)
  for sheet in sheets {
    sheet.expect_patches(drawn, key_in(svgs))
    sheet.expect_seams(drawn)
    sheet.expect_numbers()
    expect sheet.square == sheets[0].square
    expect sheet.svg.contains(">#") == sheet.svg.contains("Key to #: page {sheets.size + 1}.")
    shown.append(drawn.points().filter(((x, y)) => sheet.has((x, y)) and sheet.has((x + 1, y + 1))))
  }

  expect shown.size == width * height and Set.of(shown).size == shown.size
  expect svgs[sheets.size].contains(">Key to the map") == svgs.any(svg => svg.contains(">#"))
}

test "10 by 12 squares with short names take six pages, and no key" {
  (width, height) = each((10, 12), (12, 10))
  square = each("denim", "overalls", "sky / apron", "denim \\ gown")
  rows = List.filled_by(height, y => {
    List.filled_by(width, x => if (x + y) % 2 == 0 { square } else { "flannel" }).join(", ")
  })

  (_, svgs) = drawn_layout("layout:\n{rows.join("\n")}")
  expect sheets_in(svgs).size == 6 and key_in(svgs).is_empty()
}

test "a name can't break the map or its key" {
  (_, svgs) = drawn_layout("layout:\n<b> & c, {"</text>".repeat(9)}")
  expect words_in(svgs[0]).has("&lt;b&gt; &amp; c") and words_in(svgs[0]).has("#1")
  expect words_in(svgs[1]).has("&lt;/text&gt;".repeat(9))
  expect words_in(svgs[0]).has("Map: row 1, columns 1 to 2. Key to #: page 2.")
}

// The corners of a box, once it's been turned as some markup says.
fn turned(box: [Spot], markup: Str) -> List<Spot> {
  [degrees, x, y] = between(markup, "rotate(", ")").words().filter_map(word => word.to_float())
    else panic("a turn has an angle and a center")
  (sin, cos) = (degrees.to_radians().sin(), degrees.to_radians().cos())
  box.map(((a, b)) => (x + (a - x) * cos - (b - y) * sin, y + (a - x) * sin + (b - y) * cos))
}

fn tag_box(partial: Str) -> List<Spot> {
  rect = between(partial, "<rect", "/>")
  [x, y, width, height] = ["x", "y", "width", "height"].map(
    name => number_after(rect, " {name}=\"")
  ) else panic("there are four")
  turned([(x, y), (x + width, y), (x + width, y + height), (x, y + height)], rect)
}

fn are_apart(one: [Spot], other: [Spot]) -> Bool {
  are_outside(one, other) or are_outside(other, one)
}

fn distance(one: Spot, other: Spot) -> F64 { (one.0 - other.0).hypot(one.1 - other.1) }

// The points along each partial seam, from the end where the written order says to start.
fn started_seams(assembly: Assembly, drawn: Sketch) -> Map<Text, List<Point>> {
  stitches = drawn.seams(Map()).flat_map(seam => seam)
  order = instructions.plain_text(assembly)
  var started = Map<Text, List<Point>>()
  for seam in assembly.quilt.seams {
    step = order.cut_text("START partial seam {seam.label()}:").1 else continue
    [left, right] = [seam.left, seam.right].map(side => {
      side.map(patch => assembly.quilt.patch_names[patch])
    }) else panic("there are two")

    own = stitches.filter(stitch => left.has(stitch.patches.0) and right.has(stitch.patches.1))
    var points = [own[0].from] + own.map(stitch => stitch.to)
    first = (between(step, "Line up \"", "\""), between(step, "\" with \"", "\""))
    if own[0].patches != first { points.reverse() }
    expect own[0].patches == first or own[own.size - 1].patches == first
    started[seam.label()] = points
  }

  started
}

fn Sheet.expect_partial_seams(self, started: Map<Text, List<Point>>) {
  (lines, tags) = (groups_on(@svg, "partial"), groups_on(@svg, "tag"))
  var at = 0
  for label, points in started {
    shown = points.filter(point => @has(point))
    if shown.size < 2 { continue }
    (start, end) = (@spot(shown[0]), @spot(shown[shown.size - 1]))
    expect spots_in(between(lines[at], " d=\"", "\"")) == [start, end]
    expect lines[at].contains("stroke=\"#9c1c12\" stroke-width=\"8\"")

    has_start = shown[0] == points[0]
    expect words_in(tags[at]) == [if has_start { "Start {label}" } else { "No. {label}" }]
    expect lines[at].contains("<circle") == has_start
    if has_start {
      dot = (number_after(lines[at], "cx=\""), number_after(lines[at], "cy=\""))
      expect distance(dot, start) < 11.0 and distance(dot, end) < distance(start, end)
    }

    words = turned(box_of(texts_in(tags[at])[0]), tags[at])
    expect words.all(spot => not are_outside([spot], tag_box(lines[at])))
    expect words.all(
      spot => distance(spot, start) + distance(spot, end) < distance(start, end) + 12.0
    )
    for other in tags[..at] {
      expect are_apart(words, turned(box_of(texts_in(other)[0]), other))
    }

    for name in groups_on(@svg, "patch").flat_map(patch => texts_in(patch)) {
      expect are_apart(box_of(name), tag_box(lines[at]))
    }

    at += 1
  }

  expect lines.size == at and tags.size == at
  expect @svg.contains("Heavy line: partial seam.") == (at > 0)
}

test "each partial seam is drawn where it lies, with its number and its start, clear of any name" (
  width: sketches.PinwheelSpan,
  seed: Int,
) {
  var rng = random.new(seed)
  for _ in 0..3 {
    drawn = sketch(width, 7, edit rng, mixed_names[..3] + sketches.short_names[1..])
    if slants.comes_apart(drawn.seams(Map())) { continue }
    (assembly, svgs) = drawn_layout(drawn.typed())
    started = started_seams(assembly, drawn)
    expect not started.is_empty()
    for sheet in sheets_in(svgs) { sheet.expect_partial_seams(started) }
  }
}

test "a pinwheel's start is at the end away from the tie" {
  (_, svgs) = drawn_layout(pinwheel_layout)
  [sheet] = sheets_in(svgs) else panic("it fits on a page")
  sheet.expect_partial_seams(Map.of_pairs([(Text("1"), [(1, 1), (2, 1), (3, 1)])]))
}

test "the longest mark fits a triangle that has a tag on each side" {
  count = each(2, 9_999, 10_000)
  layout = laid_out("layout:\n{List.filled_by(count, at => "p{at}").join(", ")}")
  size = least_square(layout, [])
  square: List<Point> = [(0, 0), (size, 0), (size, size), (0, size)]
  for without in square {
    corners = square.filter(corner => corner != without)
    var shape = Shape.around(corners)
    for at, from in corners {
      shape.keep_clear(from, corners[(at + 1) % 3], partial_seams.tag_margin)
    }

    expect shape.label_for(mark(count)) is not none
  }
}
