// The shape of a patch on a page of the map, and where its name fits. All lengths are in points.
import ./layout { Point }
import ./lettering { body }

// A patch is convex, and its sides can only face these ways. They go clockwise.
const facings: [Point; 8] = [(1, 0), (1, 1), (0, 1), (-1, 1), (-1, 0), (-1, -1), (0, -1), (1, -1)]

// The letters of a line lie between these two distances from its top.
const ink_top = 2
const ink_bottom = 21
pub const ink_height = ink_bottom - ink_top

// Each list is by facing.
pub type Shape {
  reaches: List<Int>,
  margins: List<Int> = List.filled(8, 4),  // how far print has to stay from that side
}

fn reach_of(point: Point, facing: Point) -> Int { point.0 * facing.0 + point.1 * facing.1 }

// A distance as a reach for a slanting side, which is longer by the root of 2.
pub fn slanted(distance: Int) -> Int { (distance * 1415).ceil_div(1000) }

// The smallest shape that takes in these points.
pub fn Shape.around(points: [Point]) -> Shape {
  Shape {
    reaches: facings.map(facing => {
      points.map(point => reach_of(point, facing)).max() else panic("a shape has a point")
    }),
  }
}

pub fn Shape.corners(self) -> List<Point> {
  corners = List.filled_by(8, at => {
    next = (at + 1) % 8
    (one, other) = (facings[at], facings[next])
    (
      @reaches[at] * other.1 - @reaches[next] * one.1,
      @reaches[next] * one.0 - @reaches[at] * other.0,
    )
  })

  Set.of(corners).keys()
}

// Keeps print this far from the side that runs through these two points.
pub fn Shape.keep_clear(edit self, from: Point, to: Point, margin: Int) {
  for at, facing in facings {
    if [from, to].all(point => reach_of(point, facing) == @reaches[at]) {
      @margins[at] = max(@margins[at], margin)
    }
  }
}

// Where to put the middle of the first line's top, if the lines fit at all.
pub fn Shape.place_for(self, lines: [Text]) -> Point? {
  var ink = List<Point>()
  for at, line in lines {
    half = body.width_of(line).ceil_div(2)
    for y in [ink_top, ink_bottom] {
      ink.extend([-half, half].map(x => (x, at * body.line_height() + y)))
    }
  }

  // How far that point can go each way.
  needed = Shape.around(ink)
  [e, se, s, sw, w, nw, n, ne] = List.filled_by(8, at => {
    margin = if at % 2 == 0 { @margins[at] } else { slanted(@margins[at]) }
    @reaches[at] - margin - needed.reaches[at]
  }) else panic("there are eight")

  right = min(min(e, (se + ne).floor_div(2)), min(se + n, ne + s))
  left = -min(min(w, (sw + nw).floor_div(2)), min(sw + n, nw + s))
  x = (left + right).floor_div(2)
  (top, bottom) = (-min(n, min(nw + x, ne - x)), min(s, min(se - x, sw + x)))
  if left <= right and top <= bottom { (x, (top + bottom).floor_div(2)) } else { none }
}

pub data Label { lines: List<Text>, place: Point }

// Sets a name on as few lines as will fit. It's only broken at its spaces.
pub fn Shape.label_for(self, name: Str) -> Label? {
  var width = @reaches[0] + @reaches[4]
  while width > 0 {
    lines = body.wrap(name, width)
    is_too_tall = lines.size * body.line_height() > @reaches[2] + @reaches[6]
    if is_too_tall or lines.join(" ") != name { return none }
    if @place_for(lines) is some(place) { return Label { lines, place } }
    widest = lines.map(line => body.width_of(line)).max() else panic("a name has a line")
    width = min(width, widest) - 1
  }

  none
}
