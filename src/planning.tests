import random
import ./cloth
import ./listing
import ./rehearsal { Wait, rehearse, waits_in }
import ./samplers
import ./samples { pinwheel, pinwheels_in_a_row }
import ./shorthand { outline }
import ./slants
import ./wedges { wedge_list, wedge_with_a_tip }

// Whole seams

test "a four-patch is two pairs, and then the long seam" {
  expect outline("a, b | c, d\na | b\nc | d") == "2 3 / 1"
}

test "two seams on the same unit go in different sittings" {
  expect outline("a | b\nb | c\nc | d\nd | e") == "1 3 / 2 / 4"
}

test "a log cabin grows a log at a time" {
  expect outline("heart, a, b | c\nheart, a | b\nheart | a") == "3 / 2 / 1"
}

test "patches that only meet at a point become whole through the patch between them" {
  expect outline("band | sky 1, sky 2\nsky 1 | goose\ngoose | sky 2") == "2 / 3 / 1"
}

// Pinwheels

test "a pinwheel's first seam is started early and finished last" {
  expect outline(pinwheel) == "start 1 / 2 / 3 / 4 / finish 1"
}

test "whole seams come before the start, and a border waits for the finish" {
  expect outline("n, e | border\nn | c, e\nw, x | n, c\nx, c | s\nc, s | e\nw | x")
    == "6 / start 2 / 3 / 4 / 5 / finish 2 / 1"
}

test "a pinwheel is noticed when triangles meet in its corners" {
  // The center is cut from its top left corner to its bottom right, into c and d.
  expect outline("n | c, e\nw | n, d\nw, d | s\nc, s | e\nc | d")
    == "5 / start 1 / 2 / 3 / 4 / finish 1"
}

test "separate pinwheels are sewn in the same sittings" {
  expect outline(pinwheels_in_a_row(2))
    == "start 1 start 5 / 2 6 / 3 7 / 4 8 / finish 1 finish 5 / 9"
}

test "a pinwheel inside a pinwheel is sewn first" {
  outer = "N2 | w, n, E2\nW2 | N2, w, s\nW2, s, y | S2\nn, y, S2 | E2\n"
  expect outline("{outer}{pinwheel}")
    == "start 5 / 6 / 7 / 8 / finish 5 / start 1 / 2 / 3 / 4 / finish 1"
}

// Crossings

test "where seams cross, the first one listed runs through" {
  rows = "a, b, c | d, e, f\nd, e, f | g, h, i\n"
  columns = "a, d, g | b, e, h\nb, e, h | c, f, i\n"
  expect outline(rows + columns) == "3.1 3.2 3.3 / 4.1 4.2 4.3 / 1 / 2"
  expect outline("n, w | e, s\nn, e | w, s") == "2.1 2.2 / 1"
}

test "a later seam runs through if that spares a partial seam" {
  // The last seam cuts a pinwheel in two, from top to bottom.
  halved = "n, n2 | c, c2, e\nw | n, c\nw, c, c2 | s, s2\nc2, s2 | e\nn, c, s | n2, c2, s2"
  expect outline(halved) == "1.1 3.2 / 2 4 / 1.2 3.1 / 5"
}

test "any number of seams may end at a crossing" {
  // One corner of a four-patch is a fan. Another seam crosses its blades, so none can be sewn
  // first.
  count = each(1, 2, 5, 40)
  var lines: List<Text> = [
    "gown, scarf | outer 0, inner 0, shirt",
    "gown, inner {count}, outer {count} | scarf, shirt",
    ["inner", "outer"]
      .map(part => List.filled_by(count + 1, at => "{part} {at}").join(", "))
      .join(" | "),
  ]
  for at in 0..count {
    lines.push("inner {at}, outer {at} | inner {at + 1}, outer {at + 1}")
  }

  if each(false, true) { lines.reverse() }
  expect plan(listing.parse(lines.join("\n"))).partial_count() == 0
}

// Generated quilts, sewn in the model that has coordinates

test "a quilter can follow the plan for scattered patches" (size: cloth.Width, seed: Int) {
  var rng = random.new(seed)
  seams = cloth.scattered(size, edit rng).seams()
  rehearse(plan(listing.parse(cloth.written(seams, edit rng))), seams)
}

test "a quilter can follow the plan for interlocking pinwheels" (size: cloth.Width, seed: Int) {
  var rng = random.new(seed), hopscotch = cloth.hopscotch(size)
  hopscotch.cut_triangles(edit rng)
  seams = hopscotch.seams()
  rehearse(plan(listing.parse(cloth.written(seams, edit rng))), seams)
}

test "with seams that cross, a partial seam is used only if the layout needs one" (
  size: cloth.Width,
  seed: Int,
) {
  var rng = random.new(seed)
  scattered = cloth.scattered(size, edit rng)
  seams = scattered.seams(may_cross: true)
  made = plan(listing.parse(cloth.written(seams, edit rng)))
  rehearse(made, seams)
  expect made.steps.any(step => step.action is :start(_)) == scattered.needs_partial_seam()
}

// A large quilt's crossings are all decided at once, which these sizes wouldn't otherwise reach.
test "a quilter can follow the plan if crossings are decided all at once" (
  size: cloth.Width,
  seed: Int,
) {
  var rng = random.new(seed)
  seams = cloth.scattered(size, edit rng).seams(may_cross: true)
  listed = listing.parse(cloth.written(seams, edit rng))
  divided = dividing.without_crossings(listed, survey.find, max_one_by_one: 0)
  expect divided.landings == survey.find(whole_seams_sewn(divided.quilt)).landings
  rehearse(plan_divided(divided.quilt, _ => divided.landings), seams)
}

test "a quilter can follow the plan for seams at any slant" (size: slants.GridSize, seed: Int) {
  var rng = random.new(seed)
  seams = slants.seams(size, edit rng)
  rehearse(plan(listing.parse(cloth.written(seams, edit rng))), seams)
}

test "at any slant, a partial seam is used only if the layout needs one" (
  size: slants.GridSize,
  seed: Int,
) {
  var rng = random.new(seed)

  // The order of the lines decides which seams run through, so each quilt is listed in several.
  seams = slants.seams(size, edit rng)
  for _ in 0..5 {
    made = plan(listing.parse(cloth.written(seams, edit rng)))
    expect made.steps.any(step => step.action is :start(_)) == not slants.comes_apart(seams)
  }
}

// These once had a seam finished across one that hadn't been begun, because the patches beside it
// were already in one unit by another way round.
test "being in one unit isn't enough while seams are open" {
  var rng = random.new(0), hopscotch = cloth.hopscotch(12)
  hopscotch.cut_triangles(edit rng)
  rehearse(plan(listing.parse(cloth.written(hopscotch.seams(), edit rng))), hopscotch.seams())

  rng = random.new(4294967294)
  seams = cloth.scattered(10, edit rng).seams()
  rehearse(plan(listing.parse(cloth.written(seams, edit rng))), seams)
}

test "a correct list gets a plan, however many blocks it has" (seed: Int) {
  var rng = random.new(seed), kinds = rng.sample(samplers.misleading(), rng.between(1, 2))
  kinds.append(rng.sample([samplers.pinwheel, samplers.fan(), samplers.wedges[0]], rng.below(3)))
  columns = rng.between(1, 4)
  blocks = samplers.some_of(kinds, columns * rng.between(1, 24 / columns), edit rng)
  seams = samplers.seams(blocks, columns, edit rng)
  made = plan(listing.parse(cloth.written(seams, edit rng)))
  rehearse(made, seams)
  expect (made.partial_count() == 0) == slants.comes_apart(seams)
}

test "the rehearsal tells a real early start from a wait that has a reason" {
  // This plan waits for the ends of a second quilt that the tip rules out.
  quilt = listing.parse("{wedge_list}f | tip")
  landings = survey.find(whole_seams_sewn(listing.parse(wedge_list))).landings + [Landings {}]
  expect waits_in(plan_divided(quilt, _ => landings), wedge_with_a_tip())
    == [Wait { label: "8", has_reason: false }]
}
