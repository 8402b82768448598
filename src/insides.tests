import random
import ./cloth { Point, Stitch }
import ./listing
import ./quilt { Quilt }
import ./sewing { whole_seams_sewn }
import ./slants

// The corner between two edges, each given by its seam's number and its patch's name.
fn corner(quilt: Quilt, one: (Size, Str), other: (Size, Str)) -> Link {
  [first, second] = [one, other].map(((number, name)) => {
    Edge { seam: number - 1, patch: quilt.patch_names.find(name) else panic("no such patch") }
  }) else panic("there are two")

  (first, second)
}

// The seams with an x never become ready, so they're the sides of the unit that the others make.
test "a seam inside a unit can't have both ends on one of its sides" {
  quilt = listing.parse("a, b | x1, x2\nb | x3, x4\na | x5, x6\na | b")
  work = whole_seams_sewn(quilt)
  var insides = Insides(work, [], 1000)
  expect insides.has_room_for(corner(quilt, (1, "b"), (2, "b")))
  expect insides.has_room_for(corner(quilt, (2, "b"), (3, "a")))
  expect not insides.has_room_for(corner(quilt, (1, "a"), (2, "b")))

  // With no effort to spend, it rules nothing out.
  var hurried = Insides(work, [], 0)
  expect hurried.has_room_for(corner(quilt, (1, "a"), (2, "b")))
}

test "a unit can't close up and leave no edge for one of its seams" {
  sides = "a | x1, x2\na | x3, x4\na | x5, x6\n"
  has_tip = each(false, true)
  quilt = listing.parse(if has_tip { "{sides}a | tip" } else { sides })
  work = whole_seams_sewn(quilt)
  var insides =
    Insides(work, [corner(quilt, (1, "a"), (2, "a")), corner(quilt, (2, "a"), (3, "a"))], 1000)
  expect insides.has_room_for(corner(quilt, (3, "a"), (1, "a"))) == not has_tip
}

// The corners of the units in real cloth, where two seams that aren't sewn meet.
fn real_corners(quilt: Quilt, work: Work, stitches: [Stitch]) -> List<Link> {
  patch_of = Map.of(
    List.filled_by(quilt.patch_names.size, patch => patch),
    patch => (quilt.patch_names[patch], patch),
  )
  var edges_at = Map<(Point, UnitId), List<Edge>>()
  for stitch in stitches {
    (one, other) = (patch_of[stitch.patches.0], patch_of[stitch.patches.1])
    seam = quilt.seams.find_where(seam => {
      (seam.left.has(one) and seam.right.has(other))
        or (seam.left.has(other) and seam.right.has(one))
    }) else panic("a stitch has a seam")

    if work.stages[seam] is :sewn { continue }
    for point in [stitch.from, stitch.to] {
      for patch in [one, other] {
        edges_at.get_or_insert((point, work.unit_of[patch]), []).push(Edge { seam, patch })
      }
    }
  }

  edges_at.values().filter_map(edges => if edges is [one, other] and one.seam != other.seam {
    (one, other)
  } else {
    none
  })
}

// Ruling out a real corner could have a seam sewn across an open end.
test "no corner of a real quilt is ruled out" (size: slants.GridSize, seed: Int) {
  var rng = random.new(seed)
  seams = slants.seams(size, edit rng)
  quilt = listing.parse(cloth.written(seams, edit rng))
  work = whole_seams_sewn(quilt)
  corners = real_corners(quilt, work, seams.flat_map(seam => seam))
  for at, last in corners {
    var insides = Insides(work, corners[..at] + corners[at + 1..], Int.max_value())
    expect insides.has_room_for(last)
  }
}
