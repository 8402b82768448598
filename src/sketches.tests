// Quilts that can be typed as rows, for tests. The seams are drawn first and the rows are read off
// them, which is the other way round from the program, so the two share no reasoning.
import random
import ./cloth { Point, Stitch }

// Level, upright, / and \, each as a step away from its left or upper end.
pub const slants: List<Point> = [(1, 0), (0, 1), (-1, 1), (1, 1)]

// Both diagonals divide a square into four quarters.
pub type Side = top | right | bottom | left
pub type Quarter = (Point, Side)

// How many squares a generated quilt has along one side. A test that looks for something rare draws
// from the sizes that make it likely.
pub type AnySpan = Int where 1 <= it <= 9
pub type ShortSpan = Int where 2 <= it <= 6
pub type StarSpan = Int where 3 <= it <= 8
pub type PinwheelSpan = Int where 6 <= it <= 9

pub data Sketch {
  width: Int,
  height: Int,
  drawn: Set<(Point, Point)> = Set(),  // each stitch's beginning and its slant
  fabrics: Map<Quarter, Text> = Map(),
  names: Map<Quarter, Text> = Map(),  // of the patches, once they're numbered
}

fn moved(point: Point, slant: Point, count: Int) -> Point {
  (point.0 + count * slant.0, point.1 + count * slant.1)
}

// The quarters beside a stitch, upper or left first.
fn beside(from: Point, slant: Point) -> (Quarter, Quarter) {
  (x, y) = from
  match slant {
    (1, 0) => (((x, y - 1), :bottom), (from, :top))
    (0, 1) => (((x - 1, y), :right), (from, :left))
    (1, 1) => ((from, :left), (from, :right))
    else => (((x - 1, y), :left), ((x - 1, y), :right))
  }
}

fn Sketch.has_square(self, square: Point) -> Bool {
  0 <= square.0 < @width and 0 <= square.1 < @height
}

// Returns false if the stitch would be outside the quilt, or a square's second cut.
fn Sketch.draw(edit self, from: Point, slant: Point) -> Bool {
  (one, other) = beside(from, slant)
  is_second_cut = slant.0 * slant.1 != 0 and @drawn.has(((from.0 + slant.0, from.1), (-slant.0, 1)))
  if is_second_cut or not (@has_square(one.0) and @has_square(other.0)) { return false }
  @drawn.add((from, slant))
  true
}

// The slants that are drawn on both sides of a point, or on just one.
pub fn Sketch.slants_at(self, point: Point, sides: Int) -> List<Point> {
  slants.filter(slant => {
    [moved(point, slant, -1), point].count(from => @drawn.has((from, slant))) == sides
  })
}

pub fn Sketch.points(self) -> List<Point> {
  List.filled_by((@width + 1) * (@height + 1), at => (at % (@width + 1), at / (@width + 1)))
}

fn Sketch.is_inside(self, point: Point) -> Bool { 0 < point.0 < @width and 0 < point.1 < @height }

fn Sketch.is_dead_end(self, point: Point) -> Bool {
  @slants_at(point, 2).is_empty() and not @slants_at(point, 1).is_empty()
}

// Draws on until a seam runs through every point where one stops, so that none is set in.
fn Sketch.close_up(edit self, edit rng: random.Rng) {
  var points = @points()
  while not points.is_empty() {
    point = points.swap_remove(rng.below(points.size))
    if not (@is_inside(point) and @is_dead_end(point)) { continue }
    stopped = rng.choice(@slants_at(point, 1)) else continue
    for slant in [stopped, slants[rng.below(2)]] {
      points.extend([moved(point, slant, -1), moved(point, slant, 1)])
      if @draw(point, slant) and @draw(moved(point, slant, -1), slant) { break }
    }
  }
}

// The quarters that share an edge with this one, and whether a seam is drawn there.
fn Sketch.neighbors(self, quarter: Quarter) -> List<(Quarter, Bool)> {
  (square, side) = quarter
  (x, y) = square
  (rising, falling) = (@drawn.has(((x + 1, y), (-1, 1))), @drawn.has((square, (1, 1))))
  (from, slant, is_first) = match side {
    :top => (square, (1, 0), true)
    :bottom => ((x, y + 1), (1, 0), false)
    :left => (square, (0, 1), true)
    :right => ((x + 1, y), (0, 1), false)
  }

  outside = if is_first { beside(from, slant).0 } else { beside(from, slant).1 }
  is_level = side is :top | :bottom
  (near, far): (Side, Side) = if is_level { (:left, :right) } else { (:top, :bottom) }
  found: List<(Quarter, Bool)> = [
    (outside, @drawn.has((from, slant))),
    ((square, near), if is_first { falling } else { rising }),
    ((square, far), if is_first { rising } else { falling }),
  ]
  found.filter(((next, _)) => @has_square(next.0))
}

// A patch that has no fabric yet is cut from any that its neighbors aren't.
fn Sketch.name_patches(edit self, fabrics: [Text], edit rng: random.Rng) {
  var patches = List<(Text, Int, List<Quarter>)>(), counts = Map<Text, Int>()
  for square in @points().filter(point => @has_square(point)) {
    for side in [Side.left, Side.right] {
      if patches.any(((_, _, quarters)) => quarters.has((square, side))) { continue }
      var quarters: List<Quarter> = [(square, side)], taken = Set<Text>(), done = 0
      while done < quarters.size {
        for (next, is_seam) in @neighbors(quarters[done]) {
          if not is_seam { quarters.push_unique(next) }
          if @fabrics.get(next) is some(fabric) { taken.add(fabric) }
        }

        done += 1
      }

      spare = Text(rng.choice(fabrics.filter(name => not taken.has(name))) else "p{patches.size}")
      fabric = Text(@fabrics.get((square, side)) else spare)
      for quarter in quarters { @fabrics[quarter] = fabric }
      counts.increment(fabric)
      patches.push((fabric, counts[fabric], quarters))
    }
  }

  for (fabric, number, quarters) in patches {
    name = if counts[fabric] == 1 { fabric } else { "{fabric} {number}" }
    for quarter in quarters { @names[quarter] = name }
  }
}

pub const short_names: List<Text> = ["sky", "bib", "tie", "denim", "apron", "gown"]

// It has at least two patches. Seams are drawn through a few points, so that some make stars.
pub fn sketch(
  width: Int,
  height: Int,
  edit rng: random.Rng,
  fabrics: [Text] = short_names,
) -> Sketch {
  var made = Sketch { width, height }
  reach = rng.between(1, 3)
  for _ in 0..rng.between(1, 1 + width * height / rng.between(1, 4)) {
    point = (rng.between(0, width), rng.between(0, height))
    for slant in rng.sample(slants, rng.between(1, 4)) {
      for step in -rng.between(0, reach)..rng.between(1, reach) {
        _ = made.draw(moved(point, slant, step), slant)
      }
    }
  }

  if made.drawn.is_empty() { return sketch(width, height, edit rng, fabrics) }
  made.close_up(edit rng)
  made.name_patches(fabrics, edit rng)
  made
}

// Squares and triangles of any fabric, with a seam wherever two differ. Many have a set-in seam.
pub fn scribble(width: Int, height: Int, edit rng: random.Rng) -> Sketch {
  var made = Sketch { width, height }
  fabrics = short_names[..rng.between(2, short_names.size)]
  for square in made.points().filter(point => made.has_square(point)) {
    left = fabrics[rng.below(fabrics.size)]
    right = if rng.chance(0.5) { left } else { fabrics[rng.below(fabrics.size)] }
    (top, bottom) = if rng.chance(0.5) { (left, right) } else { (right, left) }
    for (side, fabric) in [
      (Side.top, top),
      (Side.right, right),
      (Side.bottom, bottom),
      (Side.left, left),
    ] {
      made.fabrics[(square, side)] = fabric
    }

    if left != right and top == left { made.drawn.add((moved(square, (1, 0), 1), (-1, 1))) }
    if left != right and top == right { made.drawn.add((square, (1, 1))) }
    for slant in slants[..2] {
      (one, other) = beside(square, slant)
      if made.fabrics.get(one) is some(fabric) and fabric != made.fabrics[other] {
        made.drawn.add((square, slant))
      }
    }
  }

  made.name_patches(fabrics, edit rng)
  made
}

pub fn Sketch.has_set_in_seam(self) -> Bool {
  @points().any(point => @is_inside(point) and @is_dead_end(point))
}

pub fn Sketch.typed(self) -> Text {
  rows = List.filled_by(
    @height,
    y => List
      .filled_by(@width, x => {
        (left, right) = (@fabrics[((x, y), :left)], @fabrics[((x, y), :right)])
        cut = if @drawn.has(((x, y), (1, 1))) { "\\" } else { "/" }
        if left == right { left } else { "{left} {cut} {right}" }
      })
      .join(", "),
  )

  "layout:\n{rows.join("\n")}\n"
}

// The slant that usually runs through each point where three or more cross.
pub fn Sketch.stars(self) -> Map<Point, Point> {
  Map.of(@points().filter(point => @slants_at(point, 2).size >= 3), point => {
    (point, if @slants_at(point, 2).has((1, 0)) { (1, 0) } else { (0, 1) })
  })
}

// The seams in the order that they're numbered. Each stops at a star unless it runs through.
pub fn Sketch.seams(self, stars: Map<Point, Point>) -> List<List<Stitch>> {
  var starts = @points().map(point => (point, slants[0]))
  starts.append(@points().sorted().map(point => (point, slants[1])))
  starts.append(@points().flat_map(point => [(point, slants[2]), (point, slants[3])]))

  var seams = List<List<Stitch>>(), seam_to = Map<(Point, Point), Int>()
  for (from, slant) in starts.filter(start => @drawn.has(start)) {
    if not seam_to.has((from, slant)) or (stars.get(from) else slant) != slant {
      seam_to[(from, slant)] = seams.size
      seams.push([])
    }

    (seam, to, (one, other)) = (seam_to[(from, slant)], moved(from, slant, 1), beside(from, slant))
    seams[seam].push(Stitch { patches: (@names[one], @names[other]), from, to })
    seam_to[(to, slant)] = seam
  }

  seams
}

pub fn listed(seams: [List<Stitch>]) -> Text {
  seams
    .map(seam => {
      var sides = [seam.map(stitch => stitch.patches.0), seam.map(stitch => stitch.patches.1)]
      for edit side in sides { side.dedup() }
      "{sides[0].join(", ")} | {sides[1].join(", ")}\n"
    })
    .join("")
}
