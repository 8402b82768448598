import random
import ./cloth
import ./listing
import ./planning { plan }
import ./samples { slanted_with_a_gap }
import ./shorthand { outline }
import ./slants
import ./slips { is_impossible, with_a_slip }

test "a list that isn't one quilt top is refused" {
  expect outline("a | b\nc | d").starts_with("no seams connect \"a\" with \"c\"")
  expect outline("a | b\nb | a").starts_with("line 2: other seams already join \"b\" to \"a\"")
  expect outline("a | b\nb | c\nc | a").starts_with("line 3: other seams already join")
  expect outline("a | b, c").starts_with("line 1: \"b\" and \"c\" are next to each other here")
}

test "a sawtooth edge needs a seam for each point" {
  expect outline("hem | point 1, point 2").contains("but no seam ends between them")
  expect outline("hem | point 1\nhem | point 2") == "1 / 2"
}

test "sides that are listed from opposite ends are refused" {
  expect outline("a | b\nc | d\na, b | d, c\n{each("a, c", "d, b")} | border")
    == "line 3: list both sides of this seam from the same end"
}

test "a wrong name isn't taken for a pinwheel" {
  // The last line should be "a, b, c | hem".
  expect outline("a | b\nb | c\ncuff | hem\na, b, cuff | hem")
    .starts_with("line 4: this seam doesn't fit with the others")
}

test "a side whose patches are out of order is refused" {
  // The first line should be "a, b, c | d, e, f".
  expect outline("a, c, b | d, e, f\na | b\nb | c\nd | e\ne | f")
    .starts_with("line 1: this seam doesn't fit with the others")
}

test "four seams through one point are refused, with what to do about it" {
  star = "t1, t4 | t8, t5\nt7, t2 | t6, t3\nt1, t6 | t2, t5\nt8, t3 | t7, t4"
  expect outline(star).ends_with("list only one as running through")
  mended = "t1, t4 | t8, t5\nt7 | t6\nt2 | t3\nt1 | t2\nt6 | t5\nt8 | t7\nt3 | t4"
  expect outline(mended) == "2 3 / 4 5 / 6 7 / 1"
}

test "a missing seam isn't taken for one that ends at a crossing" {
  expect outline(slanted_with_a_gap)
    .starts_with("line 1: \"apron\" and \"shirt\" are next to each other here")
}

test "a list with a seam left out, or listed twice, is refused" (
  size: cloth.Width,
  seed: Int,
  is_twice: Bool,
) {
  var rng = random.new(seed)
  var lines =
    cloth.written(cloth.scattered(size, edit rng).seams(), edit rng).lines().map(line => Text(line))
  patch_count = listing.parse(lines.join("\n")).patch_names.size
  if is_twice { lines.push(copy lines[0]) } else { _ = lines.pop() }

  // A patch that was only on the missing seam is gone too, and what's left may be a smaller quilt.
  quilt = listing.parse(lines.join("\n"))
  if quilt.patch_names.size == patch_count { expect plan(quilt) fails Obstacle(_) }
}

test "a slip that no cloth could match is refused" (
  size: slants.GridSize,
  seed: Int,
  has_slants: Bool,
) {
  var rng = random.new(seed)
  seams = if has_slants {
    slants.seams(size, edit rng)
  } else {
    cloth.scattered(size + 2, edit rng).seams(may_cross: true)
  }

  listed = listing.parse(cloth.written(seams, edit rng))
  expect not is_impossible(listed)
  for _ in 0..20 {
    slipped = with_a_slip(listed, edit rng)
    if is_impossible(slipped) { expect plan(slipped) fails Obstacle(_) }
  }
}
