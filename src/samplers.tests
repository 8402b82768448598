// Large quilts of repeated blocks, with real coordinates, for tests. The blocks are those that are
// hard to survey. They're too rare to turn up by chance, and what's right for one of them mustn't
// depend on how many others there are.
import random
import ./cloth { Stitch }
import ./slants { Segment }

// Every block is stretched to a square of this size.
const side = 15 * slants.cell

// Each seam has the coordinates of one end, and then of the other.
pub data Block { width: Int, height: Int, seams: List<(Int, Int, Int, Int)> }

pub const pinwheel = Block {
  width: 3,
  height: 3,
  seams: [(0, 1, 2, 1), (2, 0, 2, 2), (1, 2, 3, 2), (1, 1, 1, 3)],
}

// Each has a wedge that comes to a point on a hem, which is at the top. If the other three sides
// are at the quilt's edge, the list doesn't show which way up the wedge is.
pub const wedges: List<Block> = [
  Block {
    width: 25,
    height: 20,
    seams: [
      (10, 9, 2, 9),
      (2, 17, 2, 5),
      (3, 6, 25, 8),
      (0, 20, 6, 11),
      (2, 13, 14, 7),
      (2, 5, 6, 9),
      (0, 5, 25, 5),
    ],
  },
  Block {
    width: 20,
    height: 20,
    seams: [
      (8, 8, 0, 16),
      (12, 8, 20, 16),
      (10, 2, 7, 11),
      (10, 2, 13, 11),
      (5, 11, 14, 11),
      (14, 10, 14, 16),
      (9, 11, 18, 20),
      (0, 2, 20, 2),
    ],
  },
]

// In each of these, the shortest way round some point is the wrong one.
pub fn misleading() -> List<Block> {
  reported: List<Block> = [
    Block {
      width: 4,
      height: 5,
      seams: [(0, 0, 3, 3), (1, 1, 1, 5), (2, 2, 2, 4), (1, 3, 4, 3), (4, 2, 1, 5)],
    },
    Block {
      width: 8,
      height: 6,
      seams: [
        (2, 2, 8, 0),
        (4, 4, 8, 0),
        (2, 2, 6, 2),
        (0, 0, 4, 4),
        (0, 4, 8, 4),
        (4, 2, 4, 5),
        (0, 5, 6, 5),
        (4, 4, 8, 6),
        (0, 6, 6, 5),
      ],
    },
  ]

  reported + [559017, 313280, 1022641, 800405, 247114].map(seed => {
    var rng = random.new(seed)
    seams = slants.seams(3, edit rng).map(seam => {
      (from, to) = (seam[0].from, seam[seam.size - 1].to)
      (from.0, from.1, to.0, to.1)
    })

    Block { width: 3 * slants.cell, height: 3 * slants.cell, seams }
  })
}

// A four-patch, with a fan in one corner. Another seam crosses its blades, so none is sewn first.
pub fn fan() -> Block {
  four_patch: List<(Int, Int, Int, Int)> = [(0, 30, 60, 30), (30, 0, 30, 60), (45, 30, 45, 60)]
  blades = List.filled_by(12, at => (30, 30, 60, 32 + 2 * at))
  Block { width: 60, height: 60, seams: four_patch + blades }
}

// One of the eight ways to lay a block down. 1 mirrors it, and 2 turns it upside down.
pub fn Block.turned(self, turn: Int) -> Block {
  seams = @seams.map(((x0, y0, x1, y1)) => {
    xs = if turn % 2 == 0 { (x0, x1) } else { (@width - x0, @width - x1) }
    ys = if turn / 2 % 2 == 0 { (y0, y1) } else { (@height - y0, @height - y1) }
    if turn < 4 { (xs.0, ys.0, xs.1, ys.1) } else { (ys.0, xs.0, ys.1, xs.1) }
  })

  if turn < 4 { Block { ..self, seams } } else { Block { width: @height, height: @width, seams } }
}

// Blocks of these kinds. In some quilts, they all face one way.
pub fn some_of(kinds: [Block], count: Size, edit rng: random.Rng) -> List<Block> {
  (first, turn_count) = (rng.below(8), if rng.chance(0.5) { 1 } else { 8 })
  List.filled_by(count, _ => {
    kinds[rng.below(kinds.size)].turned((first + rng.below(turn_count)) % 8)
  })
}

// The blocks in rows, with sashing between them. It may have cornerstones.
pub fn seams(blocks: [Block], columns: Int, edit rng: random.Rng) -> List<List<Stitch>> {
  (width, height) = ((2 * columns - 1) * side, (2 * blocks.size / columns - 1) * side)
  has_cornerstones = rng.chance(0.3)
  var segments = List<Segment>()
  for y in side..height by side { segments.push(((0, y), (width, y))) }
  for x in side..width by side {
    if has_cornerstones {
      segments.push(((x, 0), (x, height)))
    } else {
      for y in 0..height by 2 * side { segments.push(((x, y), (x, y + side))) }
    }
  }

  for at, block in blocks {
    (left, top) = (at % columns * 2 * side, at / columns * 2 * side)
    (across, down) = (side / block.width, side / block.height)
    for (x0, y0, x1, y1) in block.seams {
      segments.push(((left + x0 * across, top + y0 * down), (left + x1 * across, top + y1 * down)))
    }
  }

  slants.seams_along(segments, width, height, edit rng)
}
