// Finds the ends that would come to each point if a wedge of the quilt were the other way up.
//
// A survey settles on one way that the units fit together, but the list may fit another too. A seam
// has to wait for the ends of both.
import graph
import ./insides { Edge, Insides, Link }
import ./outlines { Outlines, Walk }
import ./quilt { End, Seam }
import ./sewing { UnitId, Work }

// These limit the look inside the units. It needn't finish, since an end that isn't ruled out is
// waited for.
const base_effort = 1_000_000
const effort_per_end = 200

// If two units meet at a point and both reach the quilt's edge, the list may not show which way up
// the wedge between them is. As it was settled, it has a walk's exits in `from..to`. The other way
// up, it would have those in `turned`, which now seem to be at the edge.
data Wedge { from: Size, to: Size, turned: List<Size> }

// Follows a unit's outline from `from` out to the quilt's edge, and then goes along that as far as
// one of `units`. Returns the exits that it takes there.
fn along_the_edge(outlines: Outlines, from: Size, units: [UnitId]) -> List<Size> {
  var exits = List<Size>(), entry = from
  loop {
    (exit, _) = outlines.far_end(entry)
    exits.push(exit)
    entry = outlines.ends[exit].beyond
    if units.has(outlines.ends[entry].unit) { return exits }
  }
}

// The wedges at a walk's point that could be turned over, each without regard to the others. Every
// joint has to be settled, so that any other end is at the quilt's edge. Then no search is needed.
fn wedges_at(edit outlines: Outlines, walk: Walk) -> List<Wedge> {
  units = walk.exits.map(exit => outlines.ends[exit].unit)
  var wedges = List<Wedge>()
  var border: Size? = none
  for to in 1..=units.size {
    if outlines.ends_of[units[to % units.size]].all(end => outlines.is_settled(end)) { continue }
    if border is some(from) and not walk.exits[from..to].any(exit => outlines.ends[exit].is_joint) {
      wedges.push(Wedge { from, to, turned: along_the_edge(outlines, walk.exits[from], units) })
    }

    border = to
  }

  if wedges.is_empty() { return [] }
  outlines.unsettle(walk)
  wedges.retain(
    wedge => outlines.allows(walk.exits[..wedge.from] + wedge.turned + walk.exits[wedge.to..])
  )
  outlines.settle(walk)
  wedges
}

fn node_of(seam: Size, end: End) -> Size { 2 * seam + Int(end) }

// Whether straight seams could make a wedge of `walk` the other way up. If two of its stops would
// only reach the quilt's edge through this point and one other, they'd have to lie on one line.
fn can_be_cut(outlines: Outlines, walks: [Walk], wedge: Wedge, walk: Walk) -> Bool {
  // The nodes are the ends of the seams, then the points, and last the edge. Each leads to those
  // that it holds in place.
  end_count = 2 * (outlines.ends[outlines.ends.size - 1].seam + 1)
  edge = end_count + walks.size
  var holders = List.filled(end_count, edge), holds = List.filled(edge + 1, List<Int>())
  for at, settled in walks {
    if settled == walk { continue }
    for (seam, end) in outlines.stops_of(settled.exits) {
      holders[node_of(seam, end)] = end_count + at
    }

    for joint in settled.joints {
      for end in End.all {
        holds[node_of(outlines.ends[joint].seam, end)].push(end_count + at)
      }
    }
  }

  stops = outlines.stops_of(wedge.turned)
  for node, holder in holders {
    if not stops.any(((seam, end)) => node_of(seam, end) == node) { holds[holder].push(node) }
  }

  dominators = graph.Graph.of_lists(holds).dominators(edge)
  anchors = stops.filter_map(((seam, end)) => {
    dominators.tree.successors(edge)
      .find_where(top => dominators.dominates(top, node_of(seam, end.other())))
  })

  Set.of(anchors).size == stops.size
}

// Whether an end is where its seam was divided, and so can't be at the edge.
fn is_divided_at(seams: [Seam], seam: Size, end: End) -> Bool {
  seams.get(if end is :first { seam - 1 } else { seam + 1 })?.number == seams[seam].number
}

// The edge of the patch that's at one end of a unit's edge.
fn edge_at(outlines: Outlines, end: Size, seams: [Seam]) -> Edge {
  here = outlines.ends[end]
  side = if here.is_left { seams[here.seam].left[..] } else { seams[here.seam].right[..] }
  Edge { seam: here.seam, patch: side[if here.end is :first { here.at } else { here.at - 1 }] }
}

fn link_of(outlines: Outlines, entry: Size, exit: Size, seams: [Seam]) -> Link {
  (edge_at(outlines, entry, seams), edge_at(outlines, exit, seams))
}

// Keeps the exits that lie on a way round their point whose corners all have room. If there's no
// such way, it keeps them all.
fn with_room(
  outlines: Outlines,
  exits: [Size],
  edit insides: Insides,
  seams: [Seam],
) -> List<Size> {
  corners = graph.Graph.of(exits, (edges, before) => {
    entry = outlines.ends[before].beyond
    for at, exit in exits {
      is_a_corner = outlines.ends[exit].unit == outlines.ends[entry].unit
      if is_a_corner and insides.has_room_for(link_of(outlines, entry, exit, seams)) {
        edges.add(at)
      }
    }
  })

  rings = corners.strongly_connected_components()
  kept = List.filled_by(exits.size, at => at).filter(at => corners.is_on_cycle(rings, at))
  if kept.is_empty() { copy exits } else { kept.map(at => exits[at]) }
}

// Drops the exits that the patches inside the units rule out. `possible` is by point. Only the
// points that have no wedge in doubt are relied on.
fn look_inside(outlines: Outlines, walks: [Walk], edit possible: List<List<Size>>, work: Work) {
  var doubtful = List<Size>(), certain = List<Link>()
  for at, walk in walks {
    if possible[at] != walk.exits {
      doubtful.push(at)
    } else {
      corners = outlines.corners_of(walk)
      certain.append(corners.map(((entry, exit)) => link_of(outlines, entry, exit, work.seams)))
    }
  }

  if doubtful.is_empty() { return }
  var insides = Insides(work, certain, base_effort + effort_per_end * outlines.ends.size)
  for at in doubtful {
    possible[at] = with_room(outlines, possible[at], edit insides, work.seams)
  }
}

// For each settled walk, every exit that may be at its point: its own, and those of any wedge that
// may be the other way up. To miss one would mean unpicking, so no limit on effort leaves one out.
pub fn possible_exits(edit outlines: Outlines, walks: [Walk], work: Work) -> List<List<Size>> {
  var possible = List<List<Size>>()
  for walk in walks {
    var exits = copy walk.exits
    for wedge in wedges_at(edit outlines, walk) {
      stops = outlines.stops_of(walk.exits[wedge.from..wedge.to])
      is_fixed = stops.any(((seam, end)) => is_divided_at(work.seams, seam, end))
      if not is_fixed and can_be_cut(outlines, walks, wedge, walk) { exits.extend(wedge.turned) }
    }

    possible.push(exits)
  }

  look_inside(outlines, walks, edit possible, work)
  possible
}
