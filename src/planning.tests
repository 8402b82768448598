import random
import ./cloth { Point, Stitch }
import ./listing
import ./rehearsal { Wait, rehearse, waits_in }
import ./samplers
import ./samples { pinwheel, pinwheels_in_a_row }
import ./shorthand { outline }
import ./slants

test "a four-patch is two pairs, and then the long seam" {
  expect outline("a, b | c, d\na | b\nc | d") == "2 3 / 1"
}

test "two seams on the same unit go in different sittings" {
  expect outline("a | b\nb | c\nc | d\nd | e") == "1 3 / 2 / 4"
}

test "a log cabin grows a log at a time" {
  expect outline("heart, a, b | c\nheart, a | b\nheart | a") == "3 / 2 / 1"
}

test "patches that only meet at a point become whole through the patch between them" {
  expect outline("band | sky 1, sky 2\nsky 1 | goose\ngoose | sky 2") == "2 / 3 / 1"
}

test "a pinwheel's first seam is started early and finished last" {
  expect outline(pinwheel) == "start 1 / 2 / 3 / 4 / finish 1"
}

test "whole seams come before the start, and a border waits for the finish" {
  expect outline("n, e | border\nn | c, e\nw, x | n, c\nx, c | s\nc, s | e\nw | x")
    == "6 / start 2 / 3 / 4 / 5 / finish 2 / 1"
}

test "a pinwheel is noticed when triangles meet in its corners" {
  // The center is cut from its top left corner to its bottom right, into c and d.
  expect outline("n | c, e\nw | n, d\nw, d | s\nc, s | e\nc | d")
    == "5 / start 1 / 2 / 3 / 4 / finish 1"
}

test "separate pinwheels are sewn in the same sittings" {
  expect outline(pinwheels_in_a_row(2))
    == "start 1 start 5 / 2 6 / 3 7 / 4 8 / finish 1 finish 5 / 9"
}

test "a pinwheel inside a pinwheel is sewn first" {
  outer = "N2 | w, n, E2\nW2 | N2, w, s\nW2, s, y | S2\nn, y, S2 | E2\n"
  expect outline("{outer}{pinwheel}")
    == "start 5 / 6 / 7 / 8 / finish 5 / start 1 / 2 / 3 / 4 / finish 1"
}

test "where seams cross, the first one listed runs through" {
  rows = "a, b, c | d, e, f\nd, e, f | g, h, i\n"
  columns = "a, d, g | b, e, h\nb, e, h | c, f, i\n"
  expect outline(rows + columns) == "3.1 3.2 3.3 / 4.1 4.2 4.3 / 1 / 2"
  expect outline("n, w | e, s\nn, e | w, s") == "2.1 2.2 / 1"
}

test "a later seam runs through if that spares a partial seam" {
  // The last seam cuts a pinwheel in two, from top to bottom.
  halved = "n, n2 | c, c2, e\nw | n, c\nw, c, c2 | s, s2\nc2, s2 | e\nn, c, s | n2, c2, s2"
  expect outline(halved) == "1.1 3.2 / 2 4 / 1.2 3.1 / 5"
}

test "any number of seams may end at a crossing" {
  // One corner of a four-patch is a fan. Another seam crosses its blades, so none can be sewn
  // first.
  count = each(1, 2, 5, 40)
  var lines: List<Text> = [
    "gown, scarf | outer 0, inner 0, shirt",
    "gown, inner {count}, outer {count} | scarf, shirt",
    ["inner", "outer"]
      .map(part => List.filled_by(count + 1, at => "{part} {at}").join(", "))
      .join(" | "),
  ]
  for at in 0..count {
    lines.push("inner {at}, outer {at} | inner {at + 1}, outer {at + 1}")
  }

  if each(false, true) { lines.reverse() }
  expect plan(listing.parse(lines.join("\n"))).partial_count() == 0
}

// Whether a seam is completed after each of the others.
fn is_sewn_after(list: Str, seam: Int, others: [Int]) -> Bool {
  made = plan(listing.parse(list))
  numbers = made.steps.map(step => made.quilt.seams[step.seam].number)
  not numbers[numbers.find(seam) else panic("every seam is sewn")..].any(later => others.has(later))
}

test "a seam waits for two partial seams that stop at the same point on it" {
  // Seams 2 and 3 both begin on seam 4, between a and e.
  list = "c | h, d\ne, d | g, h\ng, f | a\nhem | a, e\nb, f | c, h\nf, a | b\ng, e | f, h, d"
  expect is_sewn_after(list, 4, [2, 3])
}

test "a list that fits two quilts gets a plan that suits both" {
  // Between a and b, either seams 2 and 7 stop on seam 4, or 3 and 5 do. The other two reach the
  // edge.
  list = "c | d, e\nf, c, e | a\nb | d, g\nhem | a, b\ng | a, f\nc, d | f, g\ne | b, d"
  expect is_sewn_after(list, 4, [2, 3, 5, 7])
}

test "a seam doesn't wait for ends that straight seams couldn't bring to it" {
  // Seam 6 is ready after 1 and 8. Seams 2 and 4 can't both stop on it, with a pinwheel between.
  list = """
    a, b | c
    d, e, f | g
    f, b | e, h
    h, b | d
    b | f, a
    c, i | hem
    g, f | a
    i | a, g
    e | h, d
    """
  expect outline(list) == "start 2 / 7 / 5 / 1 / 8 / 6 / start 3 / 4 / 9 / finish 3 / finish 2"
}

// A seam through some points, with the two patches between each point and the next.
fn seam_through(points: [Point], patches: [(Text, Text)]) -> List<Stitch> {
  List.filled_by(patches.size, at => Stitch {
    patches: patches[at],
    from: points[at],
    to: points[at + 1],
  })
}

// Three pinwheels in a wedge between a and b, which comes to a point on seam 8, above a hem.
fn wedge() -> List<List<Stitch>> {
  [
    seam_through([(40, 40), (25, 55), (0, 80)], [("a", "c"), ("a", "f")]),
    seam_through([(60, 40), (70, 50), (100, 80)], [("b", "e"), ("b", "h")]),
    seam_through([(50, 10), (40, 40), (35, 55)], [("a", "d"), ("c", "d")]),
    seam_through([(50, 10), (60, 40), (65, 55)], [("b", "d"), ("e", "d")]),
    seam_through(
      [(25, 55), (35, 55), (45, 55), (65, 55), (70, 55)],
      [("c", "f"), ("d", "f"), ("d", "g"), ("e", "g")],
    ),
    seam_through([(70, 50), (70, 55), (70, 80)], [("e", "h"), ("g", "h")]),
    seam_through([(45, 55), (70, 80), (90, 100)], [("f", "g"), ("f", "h")]),
    seam_through([(0, 10), (50, 10), (100, 10)], [("a", "hem"), ("b", "hem")]),
  ]
}

const wedge_list = """
  a | c, f
  b | e, h
  a, c | d
  b, e | d
  c, d, e | f, g
  e, g | h
  f | g, h
  a, b | hem

  """

test "a ready seam waits if the wedge beside it might be the other way up" {
  expect waits_in(plan(listing.parse(wedge_list)), wedge())
    == [Wait { label: "8", has_reason: true }]
}

// The tip is cut from f's corner, and would have nowhere to be if the wedge were turned over.
fn wedge_with_a_tip() -> List<List<Stitch>> {
  wedge() + [seam_through([(0, 90), (10, 100)], [("f", "tip")])]
}

test "it doesn't wait if a patch inside the wedge shows which way up it is" {
  expect waits_in(plan(listing.parse("{wedge_list}f | tip")), wedge_with_a_tip()) == []
}

test "the rehearsal tells a real early start from a wait that has a reason" {
  // This plan waits for the ends of a second quilt that the tip rules out.
  quilt = listing.parse("{wedge_list}f | tip")
  landings = survey.find(whole_seams_sewn(listing.parse(wedge_list))).landings + [Landings {}]
  expect waits_in(plan_divided(quilt, _ => landings), wedge_with_a_tip())
    == [Wait { label: "8", has_reason: false }]
}

test "a quilter can follow the plan for scattered patches" (size: cloth.Width, seed: Int) {
  var rng = random.new(seed)
  seams = cloth.scattered(size, edit rng).seams()
  rehearse(plan(listing.parse(cloth.written(seams, edit rng))), seams)
}

test "a quilter can follow the plan for interlocking pinwheels" (size: cloth.Width, seed: Int) {
  var rng = random.new(seed), hopscotch = cloth.hopscotch(size)
  hopscotch.cut_triangles(edit rng)
  seams = hopscotch.seams()
  rehearse(plan(listing.parse(cloth.written(seams, edit rng))), seams)
}

test "with seams that cross, a partial seam is used only if the layout needs one" (
  size: cloth.Width,
  seed: Int,
) {
  var rng = random.new(seed)
  scattered = cloth.scattered(size, edit rng)
  seams = scattered.seams(may_cross: true)
  made = plan(listing.parse(cloth.written(seams, edit rng)))
  rehearse(made, seams)
  expect made.steps.any(step => step.action is :start(_)) == scattered.needs_partial_seam()
}

// A large quilt's crossings are all decided at once, which these sizes wouldn't otherwise reach.
test "a quilter can follow the plan if crossings are decided all at once" (
  size: cloth.Width,
  seed: Int,
) {
  var rng = random.new(seed)
  seams = cloth.scattered(size, edit rng).seams(may_cross: true)
  listed = listing.parse(cloth.written(seams, edit rng))
  divided = dividing.without_crossings(listed, survey.find, max_one_by_one: 0)
  expect divided.landings == survey.find(whole_seams_sewn(divided.quilt)).landings
  rehearse(plan_divided(divided.quilt, _ => divided.landings), seams)
}

test "a quilter can follow the plan for seams at any slant" (size: slants.GridSize, seed: Int) {
  var rng = random.new(seed)
  seams = slants.seams(size, edit rng)
  rehearse(plan(listing.parse(cloth.written(seams, edit rng))), seams)
}

test "at any slant, a partial seam is used only if the layout needs one" (
  size: slants.GridSize,
  seed: Int,
) {
  var rng = random.new(seed)

  // The order of the lines decides which seams run through, so each quilt is listed in several.
  seams = slants.seams(size, edit rng)
  for _ in 0..5 {
    made = plan(listing.parse(cloth.written(seams, edit rng)))
    expect made.steps.any(step => step.action is :start(_)) == not slants.comes_apart(seams)
  }
}

// This once had a partial seam started early, as if a divided seam might have ended at the edge.
test "a divided seam still ends where it crossed" {
  var rng = random.new(13666)
  seams = slants.seams(5, edit rng)
  rehearse(plan(listing.parse(cloth.written(seams, edit rng))), seams)
}

// These once had a partial seam started early, for a reading that fitted the units but not the
// patches inside them.
test "a seam doesn't wait for ends that a unit's own seams rule out" {
  (size, seed) =
    each((6, 109493), (5, 159385), (5, 91683), (6, 36687), (6, 85860), (5, 91200), (6, 78762))
  var rng = random.new(seed)
  seams = slants.seams(size, edit rng)
  expect waits_in(plan(listing.parse(cloth.written(seams, edit rng))), seams) == []
}

// These once had a seam finished across one that hadn't been begun, because the patches beside it
// were already in one unit by another way round.
test "being in one unit isn't enough while seams are open" {
  var rng = random.new(0), hopscotch = cloth.hopscotch(12)
  hopscotch.cut_triangles(edit rng)
  rehearse(plan(listing.parse(cloth.written(hopscotch.seams(), edit rng))), hopscotch.seams())

  rng = random.new(4294967294)
  seams = cloth.scattered(10, edit rng).seams()
  rehearse(plan(listing.parse(cloth.written(seams, edit rng))), seams)
}

type Length = Int where 12 <= it <= 24

test "a quilter never has to unpick, however long the rest of her quilt is" (
  length: Length,
  seed: Int,
) {
  var rng = random.new(seed)
  var blocks = samplers.some_of([samplers.pinwheel], length, edit rng)
  blocks.insert(0, samplers.wedges[rng.below(2)].turned(2 + rng.below(2)))
  blocks.push(samplers.wedges[rng.below(2)].turned(rng.below(2)))
  seams = samplers.seams(blocks, 1, edit rng)
  made = plan(listing.parse(cloth.written(seams, edit rng)))
  rehearse(made, seams)
  rehearse(made.paced(1 + rng.below(10)), seams)
}

test "a correct list gets a plan, however many blocks it has" (seed: Int) {
  var rng = random.new(seed), kinds = rng.sample(samplers.misleading(), rng.between(1, 2))
  kinds.append(rng.sample([samplers.pinwheel, samplers.fan(), samplers.wedges[0]], rng.below(3)))
  columns = rng.between(1, 4)
  blocks = samplers.some_of(kinds, columns * rng.between(1, 24 / columns), edit rng)
  seams = samplers.seams(blocks, columns, edit rng)
  made = plan(listing.parse(cloth.written(seams, edit rng)))
  rehearse(made, seams)
  expect (made.partial_count() == 0) == slants.comes_apart(seams)
}

test "any number of wedges may meet at one point, and the hem waits for them all" {
  count = each(2, 9, 24)
  wedge = wedge_list.replace("a, b | hem\n", "")
  var list = "a 0, a {count} | hem\n"
  for at in 0..count {
    for c in wedge.chars {
      list.add(match c {
        'b' => "a {at + 1}"
        'a'..='h' => "{c} {at}"
        else => "{c}"
      })
    }
  }

  expect outline(list).ends_with(" / 1")
}
