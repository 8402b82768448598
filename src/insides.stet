// Checks a unit's sides, or a guess at its corners, against the patches inside it.
//
// The unit is taken apart, last seam first. Wherever its outline passes from one half to the other,
// that seam has to end. So each half gets an outline of its own, and is checked in turn. A corner
// that isn't known is left open, as if the quilt's edge were there, which rules nothing out.
import ./quilt { End }
import ./sewing { UnitId, Work }

// The stretch of a patch's outline that lies along a seam.
pub data Edge { seam: Size, patch: Size }

// Two edges that follow each other around a unit, at a corner or along one seam.
pub type Link = (Edge, Edge)

pub type Insides {
  work: read Work,
  parents: List<UnitId?>,                     // by unit: the one that it went into
  seam_counts: List<Int>,                     // by patch
  links_of: Map<UnitId, List<Link>> = Map(),  // those that are known
  effort_left: Int,
}

fn links_along(seam: Size, side: [Size]) -> List<Link> {
  edges = side.map(patch => Edge { seam, patch })
  List.filled_by(edges.size - 1, at => (edges[at], edges[at + 1]))
}

// `corners` has those that are beyond doubt. Once the effort is spent, every guess is taken to fit.
pub fn Insides.new(work: Work, corners: [Link], max_effort: Int) -> Insides {
  require not work.has_open_seam()

  patch_count = work.unit_of.size
  var insides = Insides {
    work,
    parents: List.filled(patch_count + work.steps.size, none),
    seam_counts: List.filled(patch_count, 0),
    effort_left: max_effort,
  }

  for at, step in work.steps {
    for half in [step.left, step.right] { insides.parents[half] = patch_count + at }
  }

  var links = copy corners
  for index, seam in work.seams {
    for patch in seam.left + seam.right { insides.seam_counts[patch] += 1 }
    if work.stages[index] is :sewn { continue }
    links.append(links_along(index, seam.left) + links_along(index, seam.right))
  }

  for (one, other) in links {
    unit = work.unit_of[one.patch]
    if work.unit_of[other.patch] == unit {
      insides.links_of.get_or_insert(unit, []).push((one, other))
    }
  }

  insides
}

fn Insides.is_in(edit self, patch: Size, unit: UnitId) -> Bool {
  var holder = patch
  while holder < unit and @parents[holder] is some(parent) {
    holder = parent
    @effort_left -= 1
  }

  holder == unit
}

// A patch's outline can only close once it has taken in all of its edges.
fn Insides.fits_patch(self, patch: Size, links: [Link]) -> Bool {
  // for the seam at each end of a run: its other end, and its links
  var ends = Map<Size, (Size, Int)>()
  for (one, other) in links {
    (first, before) = ends.get(one.seam) else (one.seam, 0)
    (last, after) = ends.get(other.seam) else (other.seam, 0)
    if first == other.seam { return before + 1 == @seam_counts[patch] }
    ends[first] = (last, before + 1 + after)
    ends[last] = (first, before + 1 + after)
  }

  true
}

// A straight seam has two ends, and they can't both be on another.
fn can_be_ends(cuts: [Link]) -> Bool {
  [one, other] = cuts else return cuts.size < 2
  [one.0, one.1].all(edge => edge.seam != other.0.seam and edge.seam != other.1.seam)
}

fn Insides.fits_unit(edit self, unit: UnitId, links: [Link]) -> Bool {
  @effort_left -= 1 + links.size
  if @effort_left < 0 { return true }
  step = @work.steps.get(unit - @work.unit_of.size) else return @fits_patch(unit, links)
  seam = @work.seams[step.seam]

  // Each cut has its edge in the left half first.
  var left = links_along(step.seam, seam.left), right = links_along(step.seam, seam.right)
  var cuts = List<Link>()
  for (one, other) in links {
    match (@is_in(one.patch, step.left), @is_in(other.patch, step.left)) {
      (true, true) => left.push((one, other))
      (false, false) => right.push((one, other))
      (true, false) => cuts.push((one, other))
      (false, true) => cuts.push((other, one))
    }
  }

  if not can_be_ends(cuts) { return false }

  // The list doesn't say which of the seam's ends is at which cut.
  is_same_either_way = cuts.is_empty() or seam.patches_at(:first) == seam.patches_at(:last)
  for first in End.all {
    var left_links = copy left, right_links = copy right
    for at, cut in cuts {
      (left_patch, right_patch) = seam.patches_at(if at == 0 { first } else { first.other() })
      left_links.push((cut.0, Edge { seam: step.seam, patch: left_patch }))
      right_links.push((cut.1, Edge { seam: step.seam, patch: right_patch }))
    }

    if @fits_unit(step.left, left_links) and @fits_unit(step.right, right_links) { return true }
    if is_same_either_way { break }
  }

  false
}

// Whether straight seams could make the unit that would have this corner.
pub fn Insides.has_room_for(edit self, corner: Link) -> Bool {
  unit = @work.unit_of[corner.0.patch]
  var links = copy @links_of.get(unit) else []
  links.push(corner)
  @fits_unit(unit, links)
}

// This keeps the check prompt on a very large quilt, whose last seams are then taken on trust.
const base_effort = 1_000_000
const effort_per_patch = 200

// Finds a seam whose patches can't lie along it in the order given, in the units that hold them.
pub fn disordered_seam(work: Work) -> Size? {
  require not work.has_open_seam()

  // Small units come first, so that the seam that's found is close to the slip.
  var insides = Insides(work, [], base_effort + effort_per_patch * work.unit_of.size)
  for step in work.steps {
    seam = work.seams[step.seam]
    fits = insides.fits_unit(step.left, links_along(step.seam, seam.left))
      and insides.fits_unit(step.right, links_along(step.seam, seam.right))
    if not fits { return step.seam }
  }

  // These are along the seams that are still unsewn.
  for unit, links in copy insides.links_of {
    if not insides.fits_unit(unit, links) { return links[0].0.seam }
  }

  none
}
