import random
import ./cloth
import ./junctions
import ./listing
import ./slants
import ./slips { with_a_slip }

// Writes seams out as a list, with their labels.
fn written(seams: [Seam], names: [Text]) -> List<Text> {
  seams.map(seam => {
    sides = [seam.left, seam.right].map(side => side.map(patch => names[patch]).join(" "))
    "{seam.label()}: {sides.join(" | ")}"
  })
}

// a b
// x b
// c d
// e f
test "a seam is divided where others cross it, and its parts are numbered along it" {
  listed = listing.parse("x, b | c, d\nc, d | e, f\na, x, c, e | b, d, f\na | x")
  quilt = without_crossings(listed, junctions.find).quilt
  expect written(quilt.seams, quilt.patch_names)
    == ["1: x b | c d", "2: c d | e f", "3.1: a x | b", "3.2: c | d", "3.3: e | f", "4: a | x"]
}

test "crossings that are out of order on one side don't divide a seam twice" {
  listed = listing.parse("a, b, c | d, e, f")
  crossings = [(1, 2), (2, 1)].map(((left, right)) => SeamPlace { seam: 0, left, right })
  expect written(divide(listed.seams[0], crossings), listed.patch_names)
    == ["1: a | d e", "1: b c | f"]
}

test "setting sewn seams aside doesn't change where any list is divided" (
  size: cloth.Width,
  seed: Int,
) {
  var rng = random.new(seed)
  for seams in [
    cloth.scattered(size, edit rng).seams(may_cross: true),
    slants.seams(size / 2, edit rng),
  ] {
    var quilt = listing.parse(cloth.written(seams, edit rng))
    for _ in 0..5 {
      expect without_plain_crossings(quilt) == without_crossings(quilt, junctions.find).quilt
      quilt = with_a_slip(quilt, edit rng)
    }
  }
}
