// Works out every point at which the unsewn seams meet, however many of them stop there.
//
// Each joint needs one walk around its point, and no two walks can share a corner. The shortest
// walk is nearly always the right one, so those are settled first. If that leaves a joint with
// none, the walks near it are taken back, and every choice there is tried.
part mending

import ./junctions { Crossing, Junctions }
import ./outlines { Effort, Outlines, Walk, other_end, usual_stop_count }
import ./sewing { Landings, Work }
import ./wedges

// The units weren't found to fit together into one flat quilt. `seam` is where that first showed.
pub data Misfit { seam: Size }

// These limit the search for the shortest walks. It needn't finish, since a joint that's left over
// is mended.
const base_effort = 1_000_000
const effort_per_end = 200

type Survey {
  outlines: Outlines,
  joints: List<Size>,
  crossings_left: Int,     // how many more there have to be
  walks: List<Walk> = [],  // those that are settled
  walk_at: List<Size?>,    // by end: the position of the settled walk that leaves by it
}

fn Survey.new(work: Work) -> Survey {
  outlines = Outlines(work)
  Survey {
    joints: outlines.joints(),
    // Each seam joins two units into one, and each crossing makes one more seam.
    crossings_left: outlines.unit_count() - 1 - work.stages.count(stage => stage is :unsewn),
    walk_at: List.filled(outlines.ends.size, none),
    outlines,
  }
}

fn Survey.unsettled(self, joints: [Size]) -> List<Size> {
  joints.filter(joint => not @outlines.is_settled(joint))
}

fn Survey.settle(edit self, walk: Walk) {
  @outlines.settle(walk)
  if walk.is_crossing() { @crossings_left -= 1 }
  for exit in walk.exits { @walk_at[exit] = @walks.size }
  @walks.push(walk)
}

fn Survey.take_back(edit self, at: Size) -> Walk {
  walk = @walks.swap_remove(at)
  if @walks.get(at) is some(moved) {
    for exit in moved.exits { @walk_at[exit] = at }
  }

  for exit in walk.exits { @walk_at[exit] = none }
  if walk.is_crossing() { @crossings_left += 1 }
  @outlines.unsettle(walk)
  walk
}

// A seam that seems to stop on another may really cross it, and have its end elsewhere. It would
// then have a joint on each side at that same point. So the walk is in doubt until those two joints
// are known to have somewhere else to be.
fn Survey.is_in_doubt(self, walk: Walk, by_joint: Map<Size, List<Walk>>) -> Bool {
  if walk.is_crossing() { return false }
  through = @outlines.ends[walk.joints[0]].seam
  walk.exits[1..].any(stop => {
    next = [other_end(stop), other_end(@outlines.ends[stop].beyond)]
    next.all(end => @outlines.ends[end].is_joint and not @outlines.is_settled(end))
      and next.any(end => {
        by_joint[@outlines.joint_at(end)].all(other => @outlines.takes_in(other, through))
      })
  })
}

fn Survey.settle_shortest_first(edit self) {
  var effort = Effort { left: base_effort + effort_per_end * @outlines.ends.size }, max_stops = 1
  while not effort.is_spent() {
    var by_joint = Map<Size, List<Walk>>(), is_cut_short = false
    for joint in @unsettled(@joints) {
      found = @outlines.walks_from(joint, max_stops, edit effort)
      is_cut_short = is_cut_short or found.is_cut_short
      by_joint[joint] = found.walks
    }

    settled_count = @walks.size
    walks = by_joint.values().flat_map(found => found)
    for walk in walks.sorted_by(found => (found.stop_count(), not found.is_crossing())) {
      if @outlines.fits(walk) and not @is_in_doubt(walk, by_joint) { @settle(walk) }
    }

    if @walks.size > settled_count { continue }
    if not is_cut_short or max_stops >= usual_stop_count { return }
    max_stops += 1 + max_stops / 4
  }
}

fn Survey.of(work: Work) -> Survey {
  var survey = Survey(work)
  survey.settle_shortest_first()
  left_over = survey.unsettled(survey.joints)
  if survey.mend_all() { return survey }

  // The first joint that the shortest walks left over is where the trouble first showed. Mending
  // moves walks about, so the joint at which it gave up may be further from the slip. If none was
  // left over, only the count of crossings is wrong, and any seam will do.
  fail Misfit { seam: survey.outlines.ends[left_over.first() else 0].seam }
}

// A crossing, as each of its two seams sees it.
fn Survey.crossings_at(self, walk: Walk) -> List<Crossing> {
  joints = walk.joints.map(joint => @outlines.ends[joint])
  List.filled_by(2, turn => {
    (one, opposite) = (joints[turn], joints[turn + 2])
    (left, right) = if one.is_left { (one.at, opposite.at) } else { (opposite.at, one.at) }
    Crossing { seam: one.seam, other: joints[1 - turn].seam, left, right }
  })
}

// No seam may be open or ready. A seam that stops at a crossing is said to land on just one of the
// two. An end that may be at the edge, or may run into a seam, is taken to run into it.
pub fn find(work: Work) -> Junctions {
  if work.is_done() { return Junctions { crossings: [], landings: work.landings } }

  var survey = Survey.of(work)
  possible = wedges.possible_exits(edit survey.outlines, survey.walks, work)

  var crossings = List<Crossing>(), landings = List.filled(work.seams.size, Landings {})
  for at, walk in survey.walks {
    if walk.is_crossing() { crossings.append(survey.crossings_at(walk)) }
    through = survey.outlines.ends[walk.joints[0]].seam
    for (seam, end) in survey.outlines.stops_of(possible[at]) {
      if end is :first { landings[seam].first = through } else { landings[seam].last = through }
    }
  }

  Junctions { crossings: crossings.sorted_by(crossing => (crossing.seam, crossing.left)), landings }
}
