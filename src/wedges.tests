// These tests go by whole plans, in which a seam has to wait for just the ends that may come to it.
import random
import ./cloth { Point, Stitch }
import ./listing
import ./planning { plan }
import ./rehearsal { Wait, rehearse, waits_in }
import ./samplers
import ./shorthand { outline }
import ./slants

// Whether a seam is completed after each of the others.
fn is_sewn_after(list: Str, seam: Int, others: [Int]) -> Bool {
  made = plan(listing.parse(list))
  numbers = made.steps.map(step => made.quilt.seams[step.seam].number)
  not numbers[numbers.find(seam) else panic("every seam is sewn")..].any(later => others.has(later))
}

test "a seam waits for two partial seams that stop at the same point on it" {
  // Seams 2 and 3 both begin on seam 4, between a and e.
  list = "c | h, d\ne, d | g, h\ng, f | a\nhem | a, e\nb, f | c, h\nf, a | b\ng, e | f, h, d"
  expect is_sewn_after(list, 4, [2, 3])
}

test "a list that fits two quilts gets a plan that suits both" {
  // Between a and b, either seams 2 and 7 stop on seam 4, or 3 and 5 do. The other two reach the
  // edge.
  list = "c | d, e\nf, c, e | a\nb | d, g\nhem | a, b\ng | a, f\nc, d | f, g\ne | b, d"
  expect is_sewn_after(list, 4, [2, 3, 5, 7])
}

test "a seam doesn't wait for ends that straight seams couldn't bring to it" {
  // Seam 6 is ready after 1 and 8. Seams 2 and 4 can't both stop on it, with a pinwheel between.
  list = """
    a, b | c
    d, e, f | g
    f, b | e, h
    h, b | d
    b | f, a
    c, i | hem
    g, f | a
    i | a, g
    e | h, d
    """
  expect outline(list) == "start 2 / 7 / 5 / 1 / 8 / 6 / start 3 / 4 / 9 / finish 3 / finish 2"
}

// A seam through some points, with the two patches between each point and the next.
fn seam_through(points: [Point], patches: [(Text, Text)]) -> List<Stitch> {
  List.filled_by(patches.size, at => Stitch {
    patches: patches[at],
    from: points[at],
    to: points[at + 1],
  })
}

// Three pinwheels in a wedge between a and b, which comes to a point on seam 8, above a hem.
fn wedge() -> List<List<Stitch>> {
  [
    seam_through([(40, 40), (25, 55), (0, 80)], [("a", "c"), ("a", "f")]),
    seam_through([(60, 40), (70, 50), (100, 80)], [("b", "e"), ("b", "h")]),
    seam_through([(50, 10), (40, 40), (35, 55)], [("a", "d"), ("c", "d")]),
    seam_through([(50, 10), (60, 40), (65, 55)], [("b", "d"), ("e", "d")]),
    seam_through(
      [(25, 55), (35, 55), (45, 55), (65, 55), (70, 55)],
      [("c", "f"), ("d", "f"), ("d", "g"), ("e", "g")],
    ),
    seam_through([(70, 50), (70, 55), (70, 80)], [("e", "h"), ("g", "h")]),
    seam_through([(45, 55), (70, 80), (90, 100)], [("f", "g"), ("f", "h")]),
    seam_through([(0, 10), (50, 10), (100, 10)], [("a", "hem"), ("b", "hem")]),
  ]
}

pub const wedge_list = """
  a | c, f
  b | e, h
  a, c | d
  b, e | d
  c, d, e | f, g
  e, g | h
  f | g, h
  a, b | hem

  """

test "a ready seam waits if the wedge beside it might be the other way up" {
  expect waits_in(plan(listing.parse(wedge_list)), wedge())
    == [Wait { label: "8", has_reason: true }]
}

// The tip is cut from f's corner, and would have nowhere to be if the wedge were turned over.
pub fn wedge_with_a_tip() -> List<List<Stitch>> {
  wedge() + [seam_through([(0, 90), (10, 100)], [("f", "tip")])]
}

test "it doesn't wait if a patch inside the wedge shows which way up it is" {
  expect waits_in(plan(listing.parse("{wedge_list}f | tip")), wedge_with_a_tip()) == []
}

test "any number of wedges may meet at one point, and the hem waits for them all" {
  count = each(2, 9, 24)
  wedge = wedge_list.replace("a, b | hem\n", "")
  var list = "a 0, a {count} | hem\n"
  for at in 0..count {
    for c in wedge.chars {
      list.add(match c {
        'b' => "a {at + 1}"
        'a'..='h' => "{c} {at}"
        else => "{c}"
      })
    }
  }

  expect outline(list).ends_with(" / 1")
}

// This once had a partial seam started early, as if a divided seam might have ended at the edge.
test "a divided seam still ends where it crossed" {
  var rng = random.new(13666)
  seams = slants.seams(5, edit rng)
  rehearse(plan(listing.parse(cloth.written(seams, edit rng))), seams)
}

// These once had a partial seam started early, for a reading that fitted the units but not the
// patches inside them.
test "a seam doesn't wait for ends that a unit's own seams rule out" {
  (size, seed) =
    each((6, 109493), (5, 159385), (5, 91683), (6, 36687), (6, 85860), (5, 91200), (6, 78762))
  var rng = random.new(seed)
  seams = slants.seams(size, edit rng)
  expect waits_in(plan(listing.parse(cloth.written(seams, edit rng))), seams) == []
}

type Length = Int where 12 <= it <= 24

test "a quilter never has to unpick, however long the rest of her quilt is" (
  length: Length,
  seed: Int,
) {
  var rng = random.new(seed)
  var blocks = samplers.some_of([samplers.pinwheel], length, edit rng)
  blocks.insert(0, samplers.wedges[rng.below(2)].turned(2 + rng.below(2)))
  blocks.push(samplers.wedges[rng.below(2)].turned(rng.below(2)))
  seams = samplers.seams(blocks, 1, edit rng)
  made = plan(listing.parse(cloth.written(seams, edit rng)))
  rehearse(made, seams)
  rehearse(made.paced(1 + rng.below(10)), seams)
}
