// Quilts with real coordinates whose seams run at many slants, for tests. Any number of seams may
// end at a point, whether or not two others cross there. Each patch is convex, as rectangles and
// triangles are.
import random
import ./cloth { Point, Stitch }

// The side of a grid square. It's a multiple of 1 to 18, so lines only meet at whole coordinates.
pub const cell = 12_252_240

// The widths at which generated quilts are tried, in grid squares. Each may have many patches.
pub type GridSize = Int where 2 <= it <= 6

const everyday_slants: List<Point> = [(1, 0), (0, 1), (1, 1), (1, -1)]
const other_slants: List<Point> = [(1, 2), (2, 1), (1, 3), (3, 1), (2, 3), (3, 2)]

// All the points whose cross product with `slant` is `offset`.
data Line { slant: Point, offset: Int }

fn line_through(x: Int, y: Int, slant: Point) -> Line {
  Line { slant, offset: (x * slant.1 - y * slant.0) * cell }
}

fn Line.meets(self, other: Line) -> Point? {
  scale = other.slant.0 * @slant.1 - @slant.0 * other.slant.1
  if scale == 0 { return none }
  (
    (@offset * other.slant.0 - other.offset * @slant.0) / scale,
    (@offset * other.slant.1 - other.offset * @slant.1) / scale,
  )
}

// Lines that seams might follow: either a grid and its diagonals, or sunbursts from a few points.
// The first four are the edges of the quilt.
fn guide_lines(size: Int, edit rng: random.Rng) -> List<Line> {
  var lines = Set<Line>()
  for at in [0, size] {
    lines.extend([line_through(at, at, (1, 0)), line_through(at, at, (0, 1))])
  }

  if rng.chance(0.5) {
    for x in 0..=size {
      for y in 0..=size {
        lines.extend(everyday_slants.map(slant => line_through(x, y, slant)))
      }
    }
  } else {
    slants = everyday_slants + other_slants + other_slants.map(((x, y)) => (x, -y))
    for _ in 0..size + 1 {
      (x, y) = (rng.between(0, size), rng.between(0, size))
      for slant in rng.sample(slants, 2 + rng.below(8)) { lines.add(line_through(x, y, slant)) }
    }
  }

  lines.keys()
}

// A line, and the position of a point along it. It also stands for the stretch from that point to
// the next.
type Place = (Int, Int)

type Pattern {
  points: List<List<Point>> = [],  // by line: where the others meet it, in order
  places: Map<Point, List<Place>> = Map(),
  drawn: Set<Place> = Set(),
}

fn Pattern.new(lines: [Line], size: Int) -> Pattern {
  var pattern = Pattern {}
  for index, line in lines {
    var points = lines.filter_map(other => line.meets(other))
    points.retain(((x, y)) => 0 <= x <= size * cell and 0 <= y <= size * cell)
    points.sort()
    points.dedup()
    for at, point in points { pattern.places.get_or_insert(point, []).push((index, at)) }
    pattern.points.push(points)
  }

  for edge in 0..4 { pattern.draw(edge, 0, pattern.points[edge].size) }
  pattern
}

// Draws as much of a line between two positions as is inside the quilt.
fn Pattern.draw(edit self, line: Int, from: Int, to: Int) {
  for at in max(from, 0)..min(to, @points[line].size - 1) { @drawn.add((line, at)) }
}

fn Pattern.is_at_edge(self, point: Point) -> Bool { @places[point].any(((line, _)) => line < 4) }

// The lines that are drawn on both sides of a point, or on just one.
fn Pattern.lines_at(self, point: Point, sides: Int) -> List<Place> {
  @places[point].filter(((line, at)) => {
    [at - 1, at].count(stretch => @drawn.has((line, stretch))) == sides
  })
}

// Lengthens seams until each ends at the edge or on another, so that none is set in.
fn Pattern.close_up(edit self, edit rng: random.Rng) {
  var points = @places.keys().filter(point => not @is_at_edge(point))
  while not points.is_empty() {
    point = points.swap_remove(rng.below(points.size))
    if @is_at_edge(point) or not @lines_at(point, 2).is_empty() { continue }
    (line, at) = rng.choice(@lines_at(point, 1)) else continue
    @draw(line, at - 1, at + 1)
    points.extend([@points[line][at - 1], @points[line][at + 1]])
  }
}

// The name of the patch on one hand, going from each point to each of its neighbors.
fn Pattern.patches(self) -> Map<(Point, Point), Text> {
  var neighbors = Map<Point, List<Point>>()
  for (line, at) in @drawn {
    (from, to) = (@points[line][at], @points[line][at + 1])
    neighbors.get_or_insert(from, []).push(to)
    neighbors.get_or_insert(to, []).push(from)
  }

  for (x, y), edit around in neighbors {
    around.sort_by(point => F64(point.1 - y).atan2(F64(point.0 - x)))
  }

  var patches = Map<(Point, Point), Text>()
  for start, around in neighbors {
    for next in around {
      name = "patch {patches.size}"
      var from = start, to = next
      while not patches.has((from, to)) {
        patches[(from, to)] = name
        turns = neighbors[to]
        back = turns.find(from) else panic("neighbors are mutual")
        from = to
        to = turns[(back + 1) % turns.size]
      }
    }
  }

  patches
}

// Lists the seams as README.md says: of three or more that cross, only one runs through.
fn Pattern.seams(self, edit rng: random.Rng) -> List<List<Stitch>> {
  var stops = Set<Place>()
  for point, _ in @places {
    var through = @lines_at(point, 2)
    rng.shuffle(edit through)
    if through.size > 2 { stops.extend(through[1..]) }
  }

  patches = @patches()
  var seams = List<List<Stitch>>()
  for line in 4..@points.size {
    for at, from in @points[line] {
      if not @drawn.has((line, at)) { continue }
      if stops.has((line, at)) or not @drawn.has((line, at - 1)) { seams.push([]) }
      to = @points[line][at + 1]
      stitch = Stitch { patches: (patches[(from, to)], patches[(to, from)]), from, to }
      seams[seams.size - 1].push(stitch)
    }
  }

  seams
}

// The straight seams of a quilt that's `size` squares wide. There's always at least one.
pub fn seams(size: Int, edit rng: random.Rng) -> List<List<Stitch>> {
  var pattern = Pattern(guide_lines(size, edit rng), size)
  inside = pattern.places.keys().filter(point => not pattern.is_at_edge(point))
  if inside.is_empty() { return seams(size, edit rng) }

  reach = rng.between(1, 6)
  for _ in 0..rng.between(size, 8 * size) {
    point = inside[rng.below(inside.size)]
    for (line, at) in rng.sample(pattern.places[point], rng.between(1, 2)) {
      pattern.draw(line, at - rng.below(reach), at + rng.between(1, reach))
    }
  }

  pattern.close_up(edit rng)
  pattern.seams(edit rng)
}

// Whether a quilt comes apart by cutting one seam after another from edge to edge of a piece. A cut
// may be just the stretch of a seam between two that have been made.
pub fn comes_apart(quilt: [List<Stitch>]) -> Bool {
  var inside = Set.of(quilt.flat_map(seam => seam[1..].map(stitch => stitch.from)))
  loop {
    inside_count = inside.size
    for seam in quilt {
      points = seam.map(stitch => stitch.from) + [seam[seam.size - 1].to]
      first = points.find_where(point => not inside.has(point)) else continue
      last = points.find_last_where(point => not inside.has(point)) else continue
      for point in points[first..last] { _ = inside.swap_remove(point) }
    }

    if inside.size == inside_count { return inside.is_empty() }
  }
}

// A straight seam from end to end, or one side of the quilt.
pub type Segment = (Point, Point)

fn line_along(segment: Segment) -> Line {
  (from, to) = segment
  steps = (to.0 - from.0).gcd(to.1 - from.1)
  slant = ((to.0 - from.0) / steps, (to.1 - from.1) / steps)
  Line { slant, offset: from.0 * slant.1 - from.1 * slant.0 }
}

fn is_on(point: Point, segment: Segment) -> Bool {
  (from, to) = segment
  line = line_along(segment)
  point.0 * line.slant.1 - point.1 * line.slant.0 == line.offset
    and (from <= point <= to or to <= point <= from)
}

// The seams of a rectangle in which these were drawn. They may only meet at whole coordinates.
pub fn seams_along(
  inner: [Segment],
  width: Int,
  height: Int,
  edit rng: random.Rng,
) -> List<List<Stitch>> {
  corners: List<Point> = [(0, 0), (width, 0), (width, height), (0, height)]
  segments = List.filled_by(4, at => (corners[at], corners[(at + 1) % 4])) + inner
  var pattern = Pattern {}
  for index, segment in segments {
    var points = segments.filter_map(other => {
      point = try line_along(segment).meets(line_along(other))
      if is_on(point, segment) and is_on(point, other) { point } else { none }
    })

    points.sort()
    points.dedup()
    for at, point in points { pattern.places.get_or_insert(point, []).push((index, at)) }
    pattern.points.push(points)
    pattern.draw(index, 0, points.size)
  }

  pattern.seams(edit rng)
}
