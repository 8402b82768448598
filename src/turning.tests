// Looks for a second quilt that has the same list of seams as a real one, for tests.
//
// If two patches meet at a point and both reach the quilt's edge, the wedge between them can be
// turned over. The ends that were at the edge then come to the point, and those that were at the
// point go to the edge. Every seam still has the same patches along it. This counts as a second
// quilt only if it can be drawn, so it shares none of the survey's reasoning.
import math { tau }
import ./cloth { Point, Stitch }

// A stitch's position in the list, and the point at one of its ends.
pub type StitchEnd = (Int, Point)

type Spot = (F64, F64)

// The drawing is a circle of radius 1, in which anything closer than this is taken to touch.
const tolerance = 1e-9

pub data Cut {
  stitches: List<Stitch>,
  // For each point that isn't at the edge, the two stitches of the seam that runs through it.
  through: Map<Point, List<Int>>,
}

fn Cut.ends(self) -> List<StitchEnd> {
  var ends = List<StitchEnd>()
  for at, stitch in @stitches { ends.extend([(at, stitch.from), (at, stitch.to)]) }
  ends
}

fn Cut.far_end(self, end: StitchEnd) -> StitchEnd {
  stitch = @stitches[end.0]
  (end.0, if stitch.from == end.1 { stitch.to } else { stitch.from })
}

fn Cut.patches_of(self, at: Int) -> List<Text> {
  [@stitches[at].patches.0, @stitches[at].patches.1]
}

// The stitches around all the patches that can be reached from one without entering the borders.
fn Cut.reached_from(self, patch: Str, borders: [Text]) -> Set<Int> {
  var patches = Set.of([Text(patch)]), reached = Set<Int>()
  loop {
    count = reached.size
    for at in 0..@stitches.size {
      if not @patches_of(at).any(name => patches.has(name)) { continue }
      reached.add(at)
      patches.extend(@patches_of(at).filter(name => not borders.has(name)))
    }

    if reached.size == count { return reached }
  }
}

// The stitches of each wedge that opens out from a point, clear of the seam that runs through it.
fn Cut.wedges_at(self, point: Point) -> List<Set<Int>> {
  var wedges = List<Set<Int>>()
  around = Set.of(@ends().filter(end => end.1 == point).flat_map(end => @patches_of(end.0))).keys()
  for index, one in around {
    for other in around[..index] {
      for inner in around {
        if inner == one or inner == other { continue }
        wedge = @reached_from(inner, [one, other])
        if not @through[point].any(at => wedge.has(at)) { wedges.push_unique(wedge) }
      }
    }
  }

  wedges
}

// The direction from a point to a spot just inside a stitch's end.
fn Cut.bearing(self, point: Point, end: StitchEnd) -> F64 {
  (near, far) = (end.1, @far_end(end).1)
  x = F64(near.0 - point.0) + F64(far.0 - near.0) * 1e-6
  y = F64(near.1 - point.1) + F64(far.1 - near.1) * 1e-6
  y.atan2(x)
}

// Draws each stitch, given the inner point that each end is at. The other ends are spread around a
// circle, and each point then settles between its neighbors on its seam, which pulls that straight.
fn Cut.draw(self, point_of: Map<StitchEnd, Point>, center: Point) -> List<(Spot, Spot)> {
  var spots = Map.of(@ends(), end => (end, (0.0, 0.0)))
  edge = @ends().filter(end => not point_of.has(end)).sorted_by(end => @bearing(center, end))
  for index, end in edge {
    angle = tau * F64(index) / F64(edge.size)
    spots[end] = (angle.cos(), angle.sin())
  }

  loop {
    var most_moved = 0.0
    for end, point in point_of {
      [one, other] =
        @through[point].map(at => spots[@far_end((at, point))]) else panic("two stitches")
      middle = between(one, other, 0.5)
      most_moved = max(most_moved, distance(spots[end], middle))
      spots[end] = middle
    }

    if most_moved < tolerance / 1e5 { break }
  }

  List.filled_by(
    @stitches.size,
    at => (spots[(at, @stitches[at].from)], spots[(at, @stitches[at].to)]),
  )
}

fn between(from: Spot, to: Spot, share: F64) -> Spot {
  (from.0 + (to.0 - from.0) * share, from.1 + (to.1 - from.1) * share)
}

fn distance(one: Spot, other: Spot) -> F64 { (one.0 - other.0).hypot(one.1 - other.1) }

// Which side of a line a spot is on, or 0 if it's on the line.
fn side_of(line: (Spot, Spot), spot: Spot) -> Int {
  (from, to) = line
  offset =
    ((to.0 - from.0) * (spot.1 - from.1) - (to.1 - from.1) * (spot.0 - from.0)) / distance(from, to)
  if offset > tolerance { 1 } else if offset < -tolerance { -1 } else { 0 }
}

// Whether one stitch crosses another, or lies along it because the patch between them is flat.
fn clashes(one: (Spot, Spot), other: (Spot, Spot)) -> Bool {
  (from_side, to_side) = (side_of(other, one.0), side_of(other, one.1))
  if from_side != 0 or to_side != 0 {
    return from_side * to_side < 0 and side_of(one, other.0) * side_of(one, other.1) < 0
  }

  middle = between(one.0, one.1, 0.5)
  distance(other.0, middle) + distance(middle, other.1) < distance(other.0, other.1) + tolerance
}

fn is_a_quilt(drawn: [(Spot, Spot)]) -> Bool {
  drawn.all(((from, to)) => distance(from, to) > 10.0 * tolerance) and every one in 0..drawn.size {
    every other in 0..drawn.size { one == other or not clashes(drawn[one], drawn[other]) }
  }
}

// The ends that are at the edge of this quilt, but come to a point in another with the same seams.
// `fixed` has the ends that can't leave the point, because their seam was divided there.
pub fn Cut.ends_that_might_be_at(self, point: Point, fixed: [Int]) -> List<StitchEnd> {
  var found = List<StitchEnd>()
  for wedge in @wedges_at(point) {
    if fixed.any(at => wedge.has(at)) { continue }
    var point_of = Map<StitchEnd, Point>(), arrivals = List<StitchEnd>()
    for end in @ends() {
      if @through.has(end.1) {
        if end.1 != point or not wedge.has(end.0) { point_of[end] = end.1 }
      } else if wedge.has(end.0) {
        point_of[end] = point
        arrivals.push(end)
      }
    }

    if is_a_quilt(@draw(point_of, point)) { found.append(arrivals) }
  }

  found
}
