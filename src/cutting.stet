// Takes a layout apart by one straight cut after another, to find the stars at which the usual seam
// can't run through.
//
// A cut follows a seam from edge to edge of a piece, and so lays bare every point along it. It can
// only pass a star if it's allowed to run through there. Making one cut never rules out another,
// so their order doesn't matter, and allowing more never does harm.
import ./layout { Direction, Layout, Point }
import ./tracing { Stars }

// A star, and an unusual seam to run through it.
pub type Exception = (Point, Direction)

// Each list is by point, in reading order.
type Cutter {
  layout: read Layout,
  is_covered: List<Bool>,  // whether it's on a seam, and not yet at the edge of a piece
  passes: List<u8>,        // a bit for each direction in which a cut may pass it
  covered_count: Int = 0,
}

fn bit(direction: Direction) -> u8 { u8(1) << Int(direction) }

fn Cutter.index(self, point: Point) -> Size { point.1 * (@layout.width + 1) + point.0 }

// The points that are one stitch away.
fn Cutter.neighbors(self, point: Point) -> List<(Point, Direction)> {
  var found = List<(Point, Direction)>()
  for direction in Direction.all {
    before = direction.step(point, -1)
    if @layout.stitch(before, direction) is not none { found.push((before, direction)) }
    if @layout.stitch(point, direction) is not none {
      found.push((direction.step(point), direction))
    }
  }

  found
}

// How many steps a cut takes from a point to the edge of its piece, if it can get there.
fn Cutter.reach(self, from: Point, direction: Direction, sign: Int) -> Int? {
  var count = 0
  loop {
    at = @index(direction.step(from, sign * count))
    if not @is_covered[at] { return count }
    if (@passes[at] & bit(direction)) == 0 { return none }
    count += 1
  }
}

// Tries a cut through each of these points, and then every cut that those make possible.
fn Cutter.cut(edit self, take waiting: List<(Point, Direction)>) {
  while waiting.pop() is some((point, direction)) {
    back = @reach(point, direction, -1) else continue
    forward = @reach(point, direction, 1) else continue
    for count in 1 - back..forward {
      bared = direction.step(point, count)
      @is_covered[@index(bared)] = false
      @covered_count -= 1
      waiting.append(@neighbors(bared))
    }
  }
}

// Makes every cut that the usual seams allow.
fn Cutter.new(layout: Layout, usual: Stars) -> Cutter {
  size = (layout.width + 1) * (layout.height + 1)
  var cutter = Cutter { layout, is_covered: List.filled(size, false), passes: List.filled(size, 0) }
  var waiting = List<(Point, Direction)>()
  for point in layout.inner_points() {
    var through = layout.seams_through(point)
    if through.is_empty() { continue }
    if usual.get(point) is some(only) { through = [only] }
    at = cutter.index(point)
    cutter.is_covered[at] = true
    cutter.covered_count += 1
    for direction in through {
      cutter.passes[at] |= bit(direction)
      waiting.push((point, direction))
    }
  }

  cutter.cut(waiting)
  cutter
}

// How far the cutting would get with these exceptions too.
fn Cutter.allowing(self, exceptions: [Exception]) -> Cutter {
  var further = copy self
  for (point, direction) in exceptions { further.passes[@index(point)] |= bit(direction) }
  further.cut(copy exceptions)
  further
}

// Keeps the exceptions that are in pieces which they'd let come apart altogether. Any other piece
// needs a partial seam anyway, and cutting can't tell how many.
fn Cutter.that_may_help(self, exceptions: [Exception]) -> List<Exception> {
  at_best = @allowing(exceptions)
  var waiting = @layout.inner_points().filter(point => at_best.is_covered[@index(point)])
  var in_vain = Set.of(waiting)
  while waiting.pop() is some(point) {
    for (next, _) in @neighbors(point) {
      if @is_covered[@index(next)] and in_vain.add(next) { waiting.push(next) }
    }
  }

  exceptions.filter(((point, _)) => @is_covered[@index(point)] and not in_vain.has(point))
}

// Some of the exceptions, which leave only `goal` points covered as all of them do, and of which
// none can be spared. Earlier ones are preferred.
fn Cutter.needed(self, exceptions: [Exception], goal: Int) -> List<Exception> {
  if @covered_count == goal { return [] }
  if exceptions.size == 1 { return copy exceptions }

  (front, back) = (exceptions[..exceptions.size / 2], exceptions[exceptions.size / 2..])
  from_back = @allowing(front).needed(back, goal)
  @allowing(from_back).needed(front, goal) + from_back
}

// The exceptions that let the layout come apart, or else whole pieces of it.
pub fn exceptions_for(layout: Layout, usual: Stars) -> List<Exception> {
  var possible = List<Exception>()
  for point, through in usual {
    for direction in layout.seams_through(point) {
      if direction != through { possible.push((point, direction)) }
    }
  }

  cutter = Cutter(layout, usual)
  helpful = cutter.that_may_help(possible).sorted_by(((_, direction)) => Int(direction))
  cutter.needed(helpful, cutter.allowing(helpful).covered_count)
}
