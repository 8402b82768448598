// Follows a layout's seams, and writes them as the list that the quilter would have typed.
import ./layout { Direction, Layout, Point }
import ./quilt { Seam }

// A star is a point where three or more seams cross. This has the one that runs through each.
pub type Stars = Map<Point, Direction>

// The level seam runs through, or else the upright one.
pub fn usual_stars(layout: Layout) -> Stars {
  var stars = Map<Point, Direction>()
  for point in layout.inner_points() {
    if layout.seams_through(point) is [usual, _, _, ..] { stars[point] = usual }
  }

  stars
}

// A seam as it lies, with the two patches at each step along it.
pub data Run { from: Point, direction: Direction, stitches: List<(Size, Size)> }

fn stops_at(stars: Stars, point: Point, direction: Direction) -> Bool {
  stars.get(point) is some(through) and through != direction
}

// The seam that begins at a point, if one does.
fn run_from(layout: Layout, stars: Stars, from: Point, direction: Direction) -> Run? {
  first = try layout.stitch(from, direction)
  is_midway = layout.stitch(direction.step(from, -1), direction) is not none
  if is_midway and not stops_at(stars, from, direction) { return none }

  var run = Run { from, direction, stitches: [first] }, point = direction.step(from)
  while not stops_at(stars, point, direction) and layout.stitch(point, direction) is some(stitch) {
    run.stitches.push(stitch)
    point = direction.step(point)
  }

  run
}

// Where a seam comes in the list.
fn Run.rank(self) -> (Int, Int, Int, Int) {
  (x, y) = @from
  match @direction {
    :level => (0, y, x, 0)
    :upright => (1, x, y, 0)
    :rising => (2, y, x, 0)
    :falling => (2, y, x, 1)
  }
}

// The seams are in the order that they're numbered.
pub data Traced { layout: Layout, runs: List<Run> }

pub fn trace(layout: Layout, stars: Stars) -> Traced {
  var runs = List<Run>()
  for y in 0..layout.height {
    for x in 0..=layout.width {
      runs.append(Direction.all.filter_map(direction => run_from(layout, stars, (x, y), direction)))
    }
  }

  runs.sort_by(run => run.rank())
  Traced { layout, runs }
}

// Where each of a plan's seams lies. They're those of the list, in order, but some are in parts.
pub fn Traced.runs_of(self, seams: [Seam]) -> List<Run> {
  var runs = List<Run>()
  for parts in seams.chunks_by(seam => seam.number) {
    whole = @runs[parts[0].number - 1]
    lengths = whole.stitches.chunks_by(stitch => stitch.0).map(along_patch => along_patch.size)
    var patch = 0, start = 0
    for part in parts {
      end = start + lengths[patch..patch + part.left.size].sum()
      from = whole.direction.step(whole.from, start)
      runs.push(Run { from, direction: whole.direction, stitches: copy whole.stitches[start..end] })
      patch += part.left.size
      start = end
    }
  }

  runs
}

fn side_text(layout: Layout, take patches: List<Size>) -> Text {
  patches.dedup()
  patches.map(patch => layout.patch_names[patch]).join(", ")
}

pub fn Traced.list(self) -> Text {
  var list = if @layout.title is some(title) { "title: {title}\n" } else { "" }
  for run in @runs {
    left = side_text(@layout, run.stitches.map(stitch => stitch.0))
    right = side_text(@layout, run.stitches.map(stitch => stitch.1))
    list.add("{left} | {right}\n")
  }

  list
}
