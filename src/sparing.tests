import random
import ./cloth { Stitch }
import ./listing
import ./planning { plan }
import ./rehearsal { divided_the_other_way, rehearse }
import ./slants

// The crossings are found by their coordinates. The other quilts have none left to choose at.
fn expect_none_to_spare(list: Str, seams: [List<Stitch>]) {
  made = plan(listing.parse(list))
  rehearse(made, seams)
  if made.quilt.patch_names.size > 150 { return }
  for other in divided_the_other_way(made, seams) {
    expect plan(other).partial_count() >= made.partial_count()
  }
}

test "no partial seam can be spared by dividing the other seam at a crossing" (
  size: cloth.Width,
  seed: Int,
) {
  var rng = random.new(seed)
  for seams in [
    cloth.scattered(size, edit rng).seams(may_cross: true),
    slants.seams(size / 2, edit rng),
  ] {
    // The order of the lines decides where the search begins.
    for _ in 0..3 { expect_none_to_spare(cloth.written(seams, edit rng), seams) }
  }
}
