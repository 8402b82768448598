// Quilts with real coordinates, for tests. The program never sees the coordinates, so they can
// judge its plans without sharing its reasoning.
import random

pub type Point = (Int, Int)

// A short, straight length of sewing between two patches.
pub data Stitch { patches: (Text, Text), from: Point, to: Point }

// A rectangle may be cut from corner to corner.
type Cut = uncut | falling | rising
data Tile { x: Int, y: Int, width: Int, height: Int, cut: Cut = :uncut }

// The widths at which generated quilts are tried, in cells.
pub type Width = Int where 4 <= it <= 12

// A square grid, with the tile that covers each cell.
pub type Cloth { size: Int, tiles: List<Tile> = [], cells: Map<Point, Int> = Map() }

// Lays as much of the tile as is inside the grid, unless it overlaps another.
fn Cloth.lay(edit self, tile: Tile) {
  (left, top) = (max(tile.x, 0), max(tile.y, 0))
  (right, bottom) = (min(tile.x + tile.width, @size), min(tile.y + tile.height, @size))
  var covered = List<Point>()
  for y in top..bottom {
    for x in left..right { covered.push((x, y)) }
  }

  if covered.is_empty() or covered.any(cell => @cells.has(cell)) { return }
  for cell in covered { @cells[cell] = @tiles.size }
  @tiles.push(Tile { ..tile, x: left, y: top, width: right - left, height: bottom - top })
}

// Scatters pinwheels and rectangles, fills the gaps with squares, and cuts some into triangles.
pub fn scattered(size: Int, edit rng: random.Rng) -> Cloth {
  var cloth = Cloth { size }
  for _ in 0..rng.below(size) {
    (x, y) = (rng.below(size), rng.below(size))
    for (dx, dy, width, height) in [(0, -1, 2, 1), (1, 0, 1, 2), (-1, 1, 2, 1), (-1, -1, 1, 2)] {
      cloth.lay(Tile { x: x + dx, y: y + dy, width, height })
    }
  }

  for _ in 0..rng.below(8 * size * size) {
    (width, height) = (1 + rng.below(3), 1 + rng.below(3))
    if width * height > 1 {
      cloth.lay(Tile { x: rng.below(size), y: rng.below(size), width, height })
    }
  }

  for cell in 0..size * size {
    cloth.lay(Tile { x: cell % size, y: cell / size, width: 1, height: 1 })
  }

  cloth.cut_triangles(edit rng)
  cloth
}

// Large and small squares, in which every seam belongs to two pinwheels.
pub fn hopscotch(size: Int) -> Cloth {
  var cloth = Cloth { size }
  for y in -1..size {
    for x in -1..size {
      if (x + 2 * y).floor_mod(5) == 0 { cloth.lay(Tile { x, y, width: 2, height: 2 }) }
      if (x + 2 * y).floor_mod(5) == 4 { cloth.lay(Tile { x, y, width: 1, height: 1 }) }
    }
  }

  cloth
}

pub fn Cloth.cut_triangles(edit self, edit rng: random.Rng) {
  share = rng.below(3)
  for edit tile in @tiles {
    if rng.below(3) < share {
      tile.cut = if rng.chance(0.5) { :falling } else { :rising }
    }
  }
}

type Edge = top | right | bottom | left

// The name of the patch that has this edge of the cell's tile.
fn Cloth.patch(self, cell: Point, edge: Edge) -> Text {
  tile = @cells[cell]
  match (@tiles[tile].cut, edge) {
    (:uncut, _) => "tile {tile}"
    (_, :top) | (:falling, :right) | (:rising, :left) => "upper {tile}"
    else => "lower {tile}"
  }
}

// The stitch that leaves a point to the right, or downward.
fn Cloth.stitch(self, from: Point, is_across: Bool) -> Stitch? {
  (x, y) = from
  before = if is_across { (x, y - 1) } else { (x - 1, y) }
  if (try @cells.get(before)) == (try @cells.get(from)) { return none }
  if is_across {
    Stitch { patches: (@patch(before, :bottom), @patch(from, :top)), from, to: (x + 1, y) }
  } else {
    Stitch { patches: (@patch(before, :right), @patch(from, :left)), from, to: (x, y + 1) }
  }
}

// The straight seams. Where four patches meet, the upright seam stops, unless seams may cross.
pub fn Cloth.seams(self, may_cross: Bool = false) -> List<List<Stitch>> {
  var seams = List<List<Stitch>>()
  for is_across in [true, false] {
    for line in 1..@size {
      var run = List<Stitch>()
      for along in 0..=@size {
        (x, y) = if is_across { (along, line) } else { (line, along) }
        stitch = @stitch((x, y), is_across)
        is_crossed = @stitch((x - 1, y), true) is not none and @stitch((x, y), true) is not none
        stops = stitch is none or (is_crossed and not is_across and not may_cross)
        if stops and not run.is_empty() { seams.push(replace(edit run, [])) }
        if stitch is some(next) { run.push(next) }
      }
    }
  }

  for index, tile in @tiles {
    if tile.cut is :uncut { continue }
    (top, bottom) = (tile.y, tile.y + tile.height)
    (from, to) = if tile.cut is :falling { (top, bottom) } else { (bottom, top) }
    patches = ("upper {index}", "lower {index}")
    seams.push([Stitch { patches, from: (tile.x, from), to: (tile.x + tile.width, to) }])
  }

  seams
}

// Whether a block of cells comes apart into its tiles by cuts that each go from edge to edge. If it
// does, it can be sewn with no partial seam.
fn Cloth.comes_apart(self, left: Int, top: Int, right: Int, bottom: Int) -> Bool {
  for x in left + 1..right {
    if every y in top..bottom { @cells[(x - 1, y)] != @cells[(x, y)] } {
      return @comes_apart(left, top, x, bottom) and @comes_apart(x, top, right, bottom)
    }
  }

  for y in top + 1..bottom {
    if every x in left..right { @cells[(x, y - 1)] != @cells[(x, y)] } {
      return @comes_apart(left, top, right, y) and @comes_apart(left, y, right, bottom)
    }
  }

  @cells[(left, top)] == @cells[(right - 1, bottom - 1)]
}

pub fn Cloth.needs_partial_seam(self) -> Bool { not @comes_apart(0, 0, @size, @size) }

// Writes the list in any order, with each seam from either end and either side first.
pub fn written(seams: [List<Stitch>], edit rng: random.Rng) -> Text {
  var lines = List<Text>()
  for seam in seams {
    stitches = if rng.chance(0.5) { seam.reversed() } else { copy seam }
    var sides = [stitches.map(stitch => stitch.patches.0), stitches.map(stitch => stitch.patches.1)]
    for edit side in sides { side.dedup() }
    rng.shuffle(edit sides)
    lines.push("{sides[0].join(", ")} | {sides[1].join(", ")}")
  }

  rng.shuffle(edit lines)
  lines.join("\n")
}
