// These tests read the finished SVG, and compare it with the sketch that the rows came from.
import random
import ./booklet { between, drawn_layout, words_in }
import ./sketches { Side, Sketch, sketch }

type Spot = (F64, F64)

fn number_after(text: Str, before: Str, after: Str = "\"") -> F64 {
  between(text, before, after).to_float() else panic("a number follows {before}")
}

fn groups_on(svg: Str, class: Str) -> List<Text> {
  svg.split_text("<g class=\"{class}\"").list()[1..].map(rest => Text(rest.cut_text("</g>").0))
}

fn texts_in(svg: Str) -> List<Text> {
  svg.lines().filter(line => line.starts_with("<text")).map(line => Text(line))
}

// The pairs of numbers in a polygon's points, or in a path.
fn spots_in(text: Str) -> List<Spot> {
  numbers = text.split_in(ascii_set("ML, ")).filter_map(word => word.to_float())
  numbers.chunks(2).map(pair => (pair[0], pair[1]))
}

// The corners of the ink in a line of text that's centered.
fn box_of(text: Str) -> List<Spot> {
  (x, y) = (number_after(text, " x=\""), number_after(text, " y=\""))
  half = body.width_of(words_in(text)[0]) / 2.0
  [(x - half, y - 15.0), (x + half, y - 15.0), (x + half, y + 4.0), (x - half, y + 4.0)]
}

// Whether all of these spots are on the outer side of one edge of a clockwise outline.
fn are_outside(spots: [Spot], outline: [Spot]) -> Bool {
  any at, from in outline {
    to = outline[(at + 1) % outline.size]
    spots.all(((x, y)) => (to.0 - from.0) * (y - from.1) <= (to.1 - from.1) * (x - from.0))
  }
}

// A page of the map, with the squares that it says it shows.
data Sheet { svg: Text, from: Point, to: Point, corner: Spot, square: F64 }

fn span_in(footer: Str, noun: Str) -> (Int, Int) {
  numbers = between(footer, noun, ".").cut(',').0.words().filter_map(word => word.to_int())
  (numbers[0] - 1, numbers[numbers.size - 1])
}

fn sheets_in(svgs: [Text]) -> List<Sheet> {
  svgs.chunks_by(svg => svg.contains(">Map: ")).list()[0].map(svg => {
    footer = between(svg, ">Map: ", "<")
    (rows, columns) = (span_in(footer, "row"), span_in(footer, "column"))
    spots = groups_on(svg, "patch").flat_map(patch => spots_in(between(patch, "points=\"", "\"")))
    by_sum = spots.sorted_by(((x, y)) => x + y)
    (corner, far) = (by_sum[0], by_sum[by_sum.size - 1])
    square = (far.0 - corner.0) / F64(columns.1 - columns.0)
    expect far.1 - corner.1 == square * F64(rows.1 - rows.0)
    expect corner.0 >= 36.0 and corner.1 >= 76.0 and far.0 <= 756.0 and far.1 <= 556.0
    Sheet { svg, from: (columns.0, rows.0), to: (columns.1, rows.1), corner, square }
  })
}

fn Sheet.spot(self, point: Point, across: F64 = 0.0, down: F64 = 0.0) -> Spot {
  (
    @corner.0 + (F64(point.0 - @from.0) + across) * @square,
    @corner.1 + (F64(point.1 - @from.1) + down) * @square,
  )
}

fn Sheet.has(self, point: Point) -> Bool {
  @from.0 <= point.0 <= @to.0 and @from.1 <= point.1 <= @to.1
}

// The name that each mark stands for, without its spaces.
fn key_in(svgs: [Text]) -> Map<Text, Text> {
  var key = Map<Text, Text>(), last = ""
  for svg in svgs.filter(svg => svg.contains(">Key to the map")) {
    for text in texts_in(svg)[3..] {
      expect number_after(text, " y=\"") <= 556.0
      words = words_in(text)[0]
      if words.starts_with("#") {
        expect not key.has(words)
        last = words
      } else {
        key.get_or_insert(last, "").add(words.replace(" ", ""))
      }
    }
  }

  key
}

fn Sheet.expect_patches(self, drawn: Sketch, key: Map<Text, Text>) {
  patches = groups_on(@svg, "patch").map(patch => {
    outline = spots_in(between(patch, "points=\"", "\""))
    expect texts_in(patch).all(text => box_of(text).all(spot => not are_outside([spot], outline)))
    words = words_in(patch).join(" ")
    (outline, if words.starts_with("#") { key[words] } else { words.replace(" ", "") })
  })

  expect Set.of(patches.map(patch => patch.1)).size == patches.size
  for (square, side), name in drawn.names {
    if not (@has(square) and @has((square.0 + 1, square.1 + 1))) { continue }
    (across, down) = [(0.5, 0.1), (0.9, 0.5), (0.5, 0.9), (0.1, 0.5)][Int(side)]
    here = patches.filter(patch => not are_outside([@spot(square, across, down)], patch.0))
    expect here.map(patch => patch.1) == [name.replace(" ", "")]
  }
}

fn Sheet.expect_seams(self, drawn: Sketch) {
  var expected = List<List<Spot>>()
  for from in drawn.points() {
    for slant in sketches.slants {
      to = (from.0 + slant.0, from.1 + slant.1)
      is_edge = (slant.1 == 0 and from.1 % drawn.height == 0)
        or (slant.0 == 0 and from.0 % drawn.width == 0)
      if @has(from) and @has(to) and (is_edge or drawn.drawn.has((from, slant))) {
        expected.push([@spot(from), @spot(to)])
      }
    }
  }

  expect spots_in(between(@svg, "class=\"seams\" d=\"", "\"")).chunks(2).map(pair => copy pair)
    == expected
}

fn Sheet.expect_numbers(self) {
  numbers = texts_in(@svg.cut_text("<g ").0)[3..].map(text => {
    (words_in(text)[0], number_after(text, " x=\""), number_after(text, " y=\""))
  })

  expect numbers.size == @to.0 - @from.0 + @to.1 - @from.1
  for (words, x, y) in numbers {
    along = if y < @corner.1 { x - @corner.0 } else { y - @corner.1 }
    first = if y < @corner.1 { @from.0 } else { @from.1 }
    expect (y < @corner.1 or x < @corner.0) and words == "{(along / @square).ceil() + F64(first)}"
  }
}

const mixed_names: List<Text> = [
  "sky",
  "christening gown",
  "great-grandmother",
  "Nanas long blue wedding gown ".repeat(9) + "hem",
  "бабушкино платье",
]

type Squares = Int where 1 <= it <= 9

test "the map shows every patch in its place, and names it on each page that shows some of it" (
  width: Squares,
  height: Squares,
  seed: Int,
) {
  var rng = random.new(seed), shown = List<Point>()
  drawn = sketch(width, height, edit rng, mixed_names)
  (_, svgs) = drawn_layout(drawn.typed())
  sheets = sheets_in(svgs)
  for sheet in sheets {
    sheet.expect_patches(drawn, key_in(svgs))
    sheet.expect_seams(drawn)
    sheet.expect_numbers()
    expect sheet.square == sheets[0].square
    expect sheet.svg.contains(">#") == sheet.svg.contains("Key to #: page {sheets.size + 1}.")
    shown.append(drawn.points().filter(((x, y)) => sheet.has((x, y)) and sheet.has((x + 1, y + 1))))
  }

  expect shown.size == width * height and Set.of(shown).size == shown.size
  expect svgs[sheets.size].contains(">Key to the map") == svgs.any(svg => svg.contains(">#"))
}

test "10 by 12 squares with short names take six pages, and no key" {
  (width, height) = each((10, 12), (12, 10))
  square = each("denim", "overalls", "sky / apron", "denim \\ gown")
  rows = List.filled_by(height, y => {
    List.filled_by(width, x => if (x + y) % 2 == 0 { square } else { "flannel" }).join(", ")
  })

  (_, svgs) = drawn_layout("layout:\n{rows.join("\n")}")
  expect sheets_in(svgs).size == 6 and key_in(svgs).is_empty()
}

test "a name can't break the map or its key" {
  (_, svgs) = drawn_layout("layout:\n<b> & c, {"</text>".repeat(9)}")
  expect words_in(svgs[0]).has("&lt;b&gt; &amp; c") and words_in(svgs[0]).has("#1")
  expect words_in(svgs[1]).has("&lt;/text&gt;".repeat(9))
  expect words_in(svgs[0]).has("Map: row 1, columns 1 to 2. Key to #: page 2.")
}
