import ./listing

const unlimited = Limits { stop_count: 99, effort: 1_000_000 }

// No seam is sewn first, so the units are the patches.
fn outlines_of(list: Str) -> Outlines { Outlines(Work.new(listing.parse(list))) }

// The first joint of the first seam.
const joint = 1

// The patches that each walk from that joint goes through.
fn walks_in(list: Str, limits: Limits = unlimited) -> List<Text> {
  var outlines = outlines_of(list)
  names = listing.parse(list).patch_names
  outlines.trace(joint, limits).walks.map(walk => {
    walk.exits.map(exit => names[outlines.ends[exit].unit]).join(" ")
  })
}

const pinwheel = "c, e | n\nw | n, c\nw, c | s\nc, s | e"

const slanted =
  "gown, scarf | apron, shirt\ngown, bib | scarf, shirt\nbib, shirt | tie\napron | bib, tie"

test "a walk passes the seam that stops at a joint" { expect walks_in(pinwheel) == ["c e"] }

test "a walk around a crossing passes a slanting seam" {
  // The first is a wrong guess, which takes the second seam's end at the edge for this point.
  expect walks_in(slanted).sorted() == ["gown scarf", "gown scarf shirt apron bib"]
}

test "a search says if it left out longer walks" {
  var outlines = outlines_of(slanted)
  expect outlines.trace(joint, Limits { ..unlimited, stop_count: 0 })
    == Traced { is_cut_short: true }
  expect not outlines.trace(joint, unlimited).is_cut_short
  expect walks_in(slanted, Limits { ..unlimited, effort: 0 }).is_empty()
}

test "a settled walk rules out its rivals until it's unsettled" {
  var outlines = outlines_of(slanted)
  [one, other] = outlines.trace(joint, unlimited).walks else panic("there are two walks")
  outlines.settle(one)
  expect outlines.is_settled(joint) and not outlines.fits(other)
  outlines.unsettle(one)
  expect outlines.trace(joint, unlimited).walks == [one, other]
}
