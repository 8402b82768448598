// Works out every point at which the unsewn seams meet, however many of them stop there.
//
// Each joint needs one walk around its point, and no two walks can share a corner. The shortest
// walk is nearly always the right one, so those are settled first. If that leaves a joint with
// none, the walks near it are taken back, and every choice there is tried.
part mending

import graph
import ./insides { Edge, Insides, Link }
import ./junctions { Crossing, Junctions }
import ./outlines { Limits, Outlines, Walk, Wedge, other_end, usual_stop_count }
import ./quilt { End, Seam }
import ./sewing { Landings, Work }

// The units weren't found to fit together into one flat quilt. `seam` is where that first showed.
pub data Misfit { seam: Size }

// These limit the search for the shortest walks, and the look inside the units. Neither has to
// finish: a joint that's left over is mended, and an end that isn't ruled out is waited for.
const base_effort = 1_000_000
const effort_per_end = 200

type Survey {
  outlines: Outlines,
  joints: List<Size>,
  crossings_left: Int,  // how many more there have to be
  max_effort: Int,
  walks: List<Walk> = [],  // those that are settled
  walk_at: List<Size?>,    // by end: the position of the settled walk that leaves by it
}

fn Survey.new(work: Work) -> Survey {
  outlines = Outlines(work)
  ends = List.filled_by(outlines.ends.size, end => Size(end))
  Survey {
    joints: ends.filter(end => outlines.ends[end].is_joint and outlines.ends[end].end is :last),
    // Each seam joins two units into one, and each crossing makes one more seam.
    crossings_left: outlines.unit_count() - 1 - work.stages.count(stage => stage is :unsewn),
    max_effort: base_effort + effort_per_end * ends.size,
    walk_at: List.filled(ends.size, none),
    outlines,
  }
}

fn Survey.unsettled(self, joints: [Size]) -> List<Size> {
  joints.filter(joint => not @outlines.is_settled(joint))
}

fn Survey.is_spent(self) -> Bool { @outlines.effort > @max_effort }

fn Survey.settle(edit self, walk: Walk) {
  @outlines.settle(walk)
  if walk.is_crossing() { @crossings_left -= 1 }
  for exit in walk.exits { @walk_at[exit] = @walks.size }
  @walks.push(walk)
}

fn Survey.take_back(edit self, at: Size) -> Walk {
  walk = @walks.swap_remove(at)
  if @walks.get(at) is some(moved) {
    for exit in moved.exits { @walk_at[exit] = at }
  }

  for exit in walk.exits { @walk_at[exit] = none }
  if walk.is_crossing() { @crossings_left += 1 }
  @outlines.unsettle(walk)
  walk
}

// A seam that seems to stop on another may really cross it, and have its end elsewhere. It would
// then have a joint on each side at that same point. So the walk is in doubt until those two joints
// are known to have somewhere else to be.
fn Survey.is_in_doubt(self, walk: Walk, walks_from: Map<Size, List<Walk>>) -> Bool {
  if walk.is_crossing() { return false }
  through = @outlines.ends[walk.joints[0]].seam
  walk.exits[1..].any(stop => {
    next = [other_end(stop), other_end(@outlines.ends[stop].beyond)]
    next.all(end => @outlines.ends[end].is_joint and not @outlines.is_settled(end))
      and next.any(end => {
        walks_from[min(end, @outlines.ends[end].beyond)].all(
          other => @outlines.takes_in(other, through)
        )
      })
  })
}

fn Survey.settle_shortest_first(edit self) {
  var limits = Limits { stop_count: 1, effort: @max_effort }
  while not @is_spent() {
    var walks_from = Map<Size, List<Walk>>(), is_cut_short = false
    for joint in @unsettled(@joints) {
      traced = @outlines.trace(joint, limits)
      is_cut_short = is_cut_short or traced.is_cut_short
      walks_from[joint] = traced.walks
    }

    settled_count = @walks.size
    walks = walks_from.values().flat_map(found => found)
    for walk in walks.sorted_by(found => (found.stop_count(), not found.is_crossing())) {
      if @outlines.fits(walk) and not @is_in_doubt(walk, walks_from) { @settle(walk) }
    }

    if @walks.size > settled_count { continue }
    if not is_cut_short or limits.stop_count >= usual_stop_count { return }
    limits.stop_count += 1 + limits.stop_count / 4
  }
}

fn Survey.of(work: Work) -> Survey {
  var survey = Survey(work)
  survey.settle_shortest_first()

  // If every joint has a walk, only the count of crossings can be wrong, and any seam will do.
  misfit = Misfit {
    seam: survey.outlines.ends[survey.unsettled(survey.joints).first() else 0].seam,
  }

  // A joint that has a walk is left as it is, unless too many crossings were found.
  for joint in copy survey.joints {
    if not survey.mend(joint) { fail misfit }
  }

  if survey.crossings_left != 0 { fail misfit }
  survey
}

// The ends of the seams that stop at a point that has these exits.
fn Survey.stops_of(self, exits: [Size]) -> List<(Size, End)> {
  stops = exits.map(exit => @outlines.ends[exit]).filter(end => not end.is_joint)
  stops.map(stop => (stop.seam, stop.end))
}

// Whether straight seams could make a wedge of `walk` the other way up. If two of its stops would
// only reach the quilt's edge through this point and one other, they'd have to lie on one line.
fn Survey.can_be_cut(self, wedge: Wedge, walk: Walk) -> Bool {
  // The nodes are the ends of the seams, then the points, and last the edge. Each leads to those
  // that it holds in place.
  end_count = 2 * (@outlines.ends[@outlines.ends.size - 1].seam + 1)
  edge = end_count + @walks.size
  var holders = List.filled(end_count, edge), holds = List.filled(edge + 1, List<Int>())
  for at, settled in @walks {
    if settled == walk { continue }
    for (seam, end) in @stops_of(settled.exits) { holders[node_of(seam, end)] = end_count + at }
    for joint in settled.joints {
      for end in End.all {
        holds[node_of(@outlines.ends[joint].seam, end)].push(end_count + at)
      }
    }
  }

  stops = @stops_of(wedge.turned)
  for node, holder in holders {
    if not stops.any(((seam, end)) => node_of(seam, end) == node) { holds[holder].push(node) }
  }

  dominators = graph.Graph.of_lists(holds).dominators(edge)
  anchors = stops.filter_map(((seam, end)) => {
    dominators.tree.successors(edge)
      .find_where(top => dominators.dominates(top, node_of(seam, end.other())))
  })

  Set.of(anchors).size == stops.size
}

fn node_of(seam: Size, end: End) -> Size { 2 * seam + Int(end) }

// Whether an end is where its seam was divided, and so can't be at the edge.
fn is_divided_at(seams: [Seam], seam: Size, end: End) -> Bool {
  seams.get(if end is :first { seam - 1 } else { seam + 1 })?.number == seams[seam].number
}

// Every exit that may be at a walk's point: its own, and then those of any wedge that may be the
// other way up. To miss one would mean unpicking, so there's no limit on the effort here.
fn Survey.possible_exits(edit self, walk: Walk, seams: [Seam]) -> List<Size> {
  var exits = copy walk.exits
  for wedge in @outlines.wedges_at(walk) {
    stops = @stops_of(walk.exits[wedge.from..wedge.to])
    is_fixed = stops.any(((seam, end)) => is_divided_at(seams, seam, end))
    if not is_fixed and @can_be_cut(wedge, walk) { exits.extend(wedge.turned) }
  }

  exits
}

// The edge of the patch that's at one end of a unit's edge.
fn Survey.edge_at(self, end: Size, seams: [Seam]) -> Edge {
  here = @outlines.ends[end]
  side = if here.is_left { seams[here.seam].left[..] } else { seams[here.seam].right[..] }
  Edge { seam: here.seam, patch: side[if here.end is :first { here.at } else { here.at - 1 }] }
}

fn Survey.link_of(self, entry: Size, exit: Size, seams: [Seam]) -> Link {
  (@edge_at(entry, seams), @edge_at(exit, seams))
}

// Keeps the exits that lie on a way round their point whose corners all have room. If there's no
// such way, it keeps them all.
fn Survey.with_room(self, exits: [Size], edit insides: Insides, seams: [Seam]) -> List<Size> {
  corners = graph.Graph.of(exits, (edges, before) => {
    entry = @outlines.ends[before].beyond
    for at, exit in exits {
      is_a_corner = @outlines.ends[exit].unit == @outlines.ends[entry].unit
      if is_a_corner and insides.has_room_for(@link_of(entry, exit, seams)) { edges.add(at) }
    }
  })

  rings = corners.strongly_connected_components()
  kept = List.filled_by(exits.size, at => at).filter(at => corners.is_on_cycle(rings, at))
  if kept.is_empty() { copy exits } else { kept.map(at => exits[at]) }
}

// Drops the exits that the patches inside the units rule out. `possible` is by point. Only the
// points that have no wedge in doubt are relied on.
fn Survey.look_inside(self, edit possible: List<List<Size>>, work: Work) {
  var doubtful = List<Size>(), certain = List<Link>()
  for at, walk in @walks {
    if possible[at] != walk.exits {
      doubtful.push(at)
    } else {
      corners = @outlines.corners_of(walk)
      certain.append(corners.map(((entry, exit)) => @link_of(entry, exit, work.seams)))
    }
  }

  if doubtful.is_empty() { return }
  var insides = Insides(work, certain, base_effort + effort_per_end * @outlines.ends.size)
  for at in doubtful {
    possible[at] = @with_room(possible[at], edit insides, work.seams)
  }
}

// A crossing, as each of its two seams sees it.
fn Survey.crossings_at(self, walk: Walk) -> List<Crossing> {
  joints = walk.joints.map(joint => @outlines.ends[joint])
  List.filled_by(2, turn => {
    (one, opposite) = (joints[turn], joints[turn + 2])
    (left, right) = if one.is_left { (one.at, opposite.at) } else { (opposite.at, one.at) }
    Crossing { seam: one.seam, other: joints[1 - turn].seam, left, right }
  })
}

// No seam may be open or ready. A seam that stops at a crossing is said to land on just one of the
// two. An end that may be at the edge, or may run into a seam, is taken to run into it.
pub fn find(work: Work) -> Junctions {
  if work.is_done() { return Junctions { crossings: [], landings: work.landings } }

  var survey = Survey.of(work)
  var possible = List<List<Size>>()
  for walk in copy survey.walks { possible.push(survey.possible_exits(walk, work.seams)) }
  survey.look_inside(edit possible, work)

  var crossings = List<Crossing>(), landings = List.filled(work.seams.size, Landings {})
  for at, walk in survey.walks {
    if walk.is_crossing() { crossings.append(survey.crossings_at(walk)) }
    through = survey.outlines.ends[walk.joints[0]].seam
    for (seam, end) in survey.stops_of(possible[at]) {
      if end is :first { landings[seam].first = through } else { landings[seam].last = through }
    }
  }

  Junctions { crossings: crossings.sorted_by(crossing => (crossing.seam, crossing.left)), landings }
}
