// The patches of a quilt that was typed as rows, and where each one lies.
import graph
import ./naming { patch_key }
import ./rows { Square, Typed }

// A corner of the squares, across and then down from the quilt's top left.
pub type Point = (Int, Int)

// The ways that a seam can run. Each steps on from the end that the seam is listed from.
pub table Direction | across: Int | down: Int {
  level             | 1           | 0
  upright           | 0           | 1
  rising            | -1          | 1
  falling           | 1           | 1
}

pub fn Direction.step(self, from: Point, count: Int = 1) -> Point {
  (from.0 + count * @across, from.1 + count * @down)
}

// The squares hold positions in `patch_names`.
pub type Layout {
  pub readonly title: Text?,
  pub readonly patch_names: List<Text>,
  pub readonly width: Size,
  pub readonly height: Size,
  squares: List<Square>,  // in reading order
}

// An inner corner is between two rows, so it has the line of each.
pub data Corner { line: Int, next_line: Int, column: Int }

pub type Mistake =
  | one_patch(line: Int, name: Text)
  | same_name(line: Int, name: Text, other_line: Int)
  | inward_corner(Corner, name: Text)
  | none_runs_through(Corner, names: List<Text>)

fn Corner.words(self) -> Text {
  "after square {@column}, between this row and the one on line {@next_line}"
}

pub fn Mistake.message(self) -> Text {
  match self {
    :one_patch(line, name) => "line {line}: \"{name}\" is the only patch, so there's nothing to sew"
    :same_name(line, name, other_line) =>
      "line {line}: once patches are numbered, \"{name}\" would be the name of two, here and on "
        + "line {other_line}. Rename one"
    :inward_corner(corner, name) =>
      "line {corner.line}: \"{name}\" has an inward corner {corner.words()}. That needs a set-in "
        + "seam, so give part of it another name"
    :none_runs_through(corner, names) =>
      "line {corner.line}: \"{names.join("\" and \"")}\" meet {corner.words()}, and no seam runs "
        + "through there. That needs a set-in seam, so give part of one another name"
  }
}

// The square that has this point at its top left.
pub fn Layout.square_at(self, point: Point) -> Square? {
  (x, y) = point
  if 0 <= x < @width and 0 <= y < @height { @squares[y * @width + x] } else { none }
}

// The two patches that are sewn together for one step from a point: the upper or left, and then
// the other. There are none within a patch, or at the quilt's edge.
pub fn Layout.stitch(self, from: Point, direction: Direction) -> (Size, Size)? {
  (x, y) = from
  square = try @square_at(if direction is :rising { (x - 1, y) } else { from })
  (one, other) = match direction {
    :level => ((try @square_at((x, y - 1))).bottom(), square.top())
    :upright => ((try @square_at((x - 1, y))).right, square.left)
    :rising | :falling if square.is_rising == (direction is :rising) => (square.left, square.right)
    else => return none
  }

  if one == other { none } else { (one, other) }
}

// The directions in which a seam runs straight through a point.
pub fn Layout.seams_through(self, point: Point) -> List<Direction> {
  Direction.all.filter(direction => {
    @stitch(point, direction) is not none
      and @stitch(direction.step(point, -1), direction) is not none
  })
}

// The corners that aren't at the quilt's edge, in reading order.
pub fn Layout.inner_points(self) -> List<Point> {
  var points = List<Point>()
  for y in 1..@height {
    for x in 1..@width { points.push((x, y)) }
  }

  points
}

// The patch in each eighth of a turn around an inner point, clockwise from the left.
fn Layout.around(self, point: Point) -> [Size; 8] {
  at = point.1 * @width + point.0
  (a, b, c, d) = (@squares[at - @width - 1], @squares[at - @width], @squares[at], @squares[at - 1])
  [a.bottom(), a.right, b.left, b.bottom(), c.top(), c.left, d.right, d.top()]
}

// Joins the triangles of one name that share an edge. The triangles are numbered in reading order,
// two to a square, and each is given the first one of its patch.
fn first_triangles(squares: [Square], width: Size) -> List<Size> {
  var joined = graph.UnionFind.new()
  for at, square in squares {
    if square.left == square.right { _ = joined.union(2 * at, 2 * at + 1) }
    if at % width > 0 and squares[at - 1].right == square.left {
      _ = joined.union(2 * at - 1, 2 * at)
    }

    if at >= width and squares[at - width].bottom() == square.top() {
      bottom = 2 * (at - width) + if squares[at - width].is_rising { 1 } else { 0 }
      _ = joined.union(bottom, 2 * at + if square.is_rising { 0 } else { 1 })
    }
  }

  List.filled_by(2 * squares.size, triangle => joined.find(triangle))
}

// A patch's name as it was typed, and the line of its first square.
data Origin { name: Size, line: Int }

// Numbers the patches that share a name.
fn own_names(origins: [Origin], typed_names: [Text]) -> List<Text> {
  claim if succeeds {
    every later in 0..result.size {
      every earlier in 0..later { patch_key(result[earlier]) != patch_key(result[later]) }
    }
  }

  var counts = List.filled(typed_names.size, 0), numbers = List.filled(typed_names.size, 0)
  for origin in origins { counts[origin.name] += 1 }

  var names = List<Text>(), line_of = Map<Text, Int>()
  for origin in origins {
    numbers[origin.name] += 1
    typed = typed_names[origin.name]
    name = if counts[origin.name] == 1 { typed } else { "{typed} {numbers[origin.name]}" }
    key = patch_key(name)
    if line_of.get(key) is some(other) { fail Mistake.same_name(origin.line, name, other) }
    line_of[key] = origin.line
    names.push(name)
  }

  names
}

// Refuses a corner that can't be sewn with straight seams. Every patch is convex after that.
fn Layout.check_corners(self, typed: Typed) {
  for point in @inner_points() {
    (column, row) = point
    corner = Corner { line: typed.rows[row - 1].line, next_line: typed.rows[row].line, column }
    around = @around(point)
    if around.all(patch => patch == around[0]) { continue }
    if around.first_where(patch => around.count(other => other == patch) > 4) is some(patch) {
      fail Mistake.inward_corner(corner, @patch_names[patch])
    }

    if @seams_through(point).is_empty() {
      fail Mistake.none_runs_through(corner, Set.of(around).map(patch => @patch_names[patch]))
    }
  }
}

pub fn Layout.of(typed: Typed) -> Layout {
  width = typed.rows[0].squares.size
  var squares = typed.rows.flat_map(row => row.squares)
  var origins = List<Origin>(), patch_of = List<Size>()
  for triangle, first in first_triangles(squares, width) {
    patch_of.push(if first == triangle { origins.size } else { patch_of[first] })
    if first == triangle {
      square = squares[triangle / 2]
      name = if triangle % 2 == 0 { square.left } else { square.right }
      origins.push(Origin { name, line: typed.rows[triangle / 2 / width].line })
    }
  }

  for at, edit square in squares {
    square = Square { ..square, left: patch_of[2 * at], right: patch_of[2 * at + 1] }
  }

  patch_names = own_names(origins, typed.names)
  if patch_names is [only] { fail Mistake.one_patch(origins[0].line, only) }
  layout = Layout { title: typed.title, patch_names, width, height: typed.rows.size, squares }
  layout.check_corners(typed)
  layout
}
