import ./listing
import ./samples { pinwheel, slanted }

// No seam is sewn first, so the units are the patches.
fn outlines_of(list: Str) -> Outlines { Outlines(Work.new(listing.parse(list))) }

// The walks from the first joint.
fn search(outlines: Outlines, max_stops: Int = 99, max_effort: Int = 1_000_000) -> FoundWalks {
  var effort = Effort { left: max_effort }
  outlines.walks_from(outlines.joints()[0], max_stops, edit effort)
}

// The patches that each walk from that joint goes through.
fn walks_in(list: Str) -> List<Text> {
  outlines = outlines_of(list)
  names = listing.parse(list).patch_names
  search(outlines).walks.map(walk => {
    walk.exits.map(exit => names[outlines.ends[exit].unit]).join(" ")
  })
}

test "a walk passes the seam that stops at a joint" { expect walks_in(pinwheel) == ["x y"] }

test "a walk around a crossing passes a slanting seam" {
  // The first is a wrong guess, which takes the second seam's end at the edge for this point.
  expect walks_in(slanted).sorted() == ["gown scarf", "gown scarf shirt apron bib"]
}

test "a search says if it left out longer walks" {
  outlines = outlines_of(slanted)
  expect search(outlines, max_stops: 0) == FoundWalks { is_cut_short: true }
  expect not search(outlines).is_cut_short
  expect search(outlines, max_effort: 0).walks.is_empty()
}

test "a settled walk rules out its rivals until it's unsettled" {
  var outlines = outlines_of(slanted)
  [one, other] = search(outlines).walks else panic("there are two walks")
  outlines.settle(one)
  expect outlines.is_settled(outlines.joints()[0]) and not outlines.fits(other)
  outlines.unsettle(one)
  expect search(outlines).walks == [one, other]
}
