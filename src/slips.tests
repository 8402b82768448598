// Makes the slips that a quilter might make in her list, for tests.
import random
import ./quilt { End, Quilt }

// Reverses one side of a seam, swaps two of its patches, or puts a wrong name in it.
pub fn with_a_slip(take quilt: Quilt, edit rng: random.Rng) -> Quilt {
  edit seam = quilt.seams[rng.below(quilt.seams.size)]
  wrong = rng.below(quilt.patch_names.size)
  is_on_the_seam = (seam.left + seam.right).has(wrong)
  var side = copy seam.left
  (one, other) = (rng.below(side.size), rng.below(side.size))
  match rng.below(3) {
    0 => side.reverse()
    1 if not is_on_the_seam => side[one] = wrong
    else => side.swap(one, other)
  }

  seam.left = side
  quilt
}

// Two patches that are sewn together can't face each other at the end of a second seam.
fn sews_a_pair_twice(quilt: Quilt) -> Bool {
  pairs = quilt.seams.flat_map(seam => {
    ends = End.all.map(end => seam.patches_at(end))
    Set.of(ends.map(((left, right)) => (min(left, right), max(left, right)))).keys()
  })

  Set.of(pairs).size < pairs.size
}

// If two patches have a seam to themselves, no other can come between them along a side.
fn parts_a_pair(quilt: Quilt) -> Bool {
  sides = quilt.seams.map(seam => seam.left) + quilt.seams.map(seam => seam.right)
  quilt.seams.filter(seam => seam.left.size == 1 and seam.right.size == 1).any(pair => {
    sides.any(side => {
      side.find(pair.left[0]) is some(one)
        and side.find(pair.right[0]) is some(other)
        and (one - other).abs() > 1
    })
  })
}

pub fn is_impossible(quilt: Quilt) -> Bool { sews_a_pair_twice(quilt) or parts_a_pair(quilt) }
