// Traces the ways that units might fit together around a point.
//
// A unit has one edge on each seam that it lies along, and the list doesn't say which of its edges
// meet at a corner. But it does say which unit is just beyond each end of an edge. So a walk around
// a point takes turns: it steps into the unit beyond, and guesses the corner that leads out again.
//
// No seam may be open. Every unit is then convex, which rules out most wrong guesses.
import ./quilt { End }
import ./sewing { UnitId, Work }

// One end of a unit's edge.
pub data EdgeEnd {
  seam: Size,
  is_left: Bool,
  end: End,
  at: Size,  // This many of the side's patches come before it.
  unit: UnitId,
  // At a joint, this is the next edge along the same side. At the seam's own end, it's the edge on
  // the other side.
  beyond: Size,
  is_joint: Bool,
}

// The walk around a point, as the edge ends by which it leaves each unit. It begins at a joint.
//
// Where one seam runs through, that's the walk's only joint, and it stays on that side of the seam.
// Where two cross, it passes four: one on each side of each seam, in turn. Every other exit is the
// end of a seam that stops at the point.
pub data Walk { exits: List<Size>, joints: List<Size> }

pub fn Walk.is_crossing(self) -> Bool { @joints.size == 4 }

pub fn Walk.stop_count(self) -> Int { @exits.size - @joints.size }

// The walks from one joint, and whether there might be others that pass more stops.
pub data FoundWalks { walks: List<Walk> = [], is_cut_short: Bool = false }

pub type Outlines {
  pub readonly ends: List<EdgeEnd> = [],  // The two ends of an edge are side by side.
  pub readonly ends_of: Map<UnitId, List<Size>> = Map(),
  corners: List<Size?> = [],       // by end: the one that it meets, once it's settled
  met: Set<(Size, Size)> = Set(),  // the pairs of seams that meet at a settled point
}

pub fn other_end(end: Size) -> Size { end ^ 1 }

fn Outlines.add_side(edit self, work: Work, seam: Size, is_left: Bool) {
  side = if is_left { work.seams[seam].left[..] } else { work.seams[seam].right[..] }
  var at = 0
  for patches in side.chunks_by(patch => work.unit_of[patch]) {
    unit = work.unit_of[patches[0]]
    for end in End.all {
      if end is :last { at += patches.size }
      index = @ends.size
      is_joint = 0 < at < side.size
      beyond = if not is_joint { index } else if end is :first { index - 1 } else { index + 1 }
      @ends_of.get_or_insert(unit, []).push(index)
      @corners.push(none)
      @ends.push(EdgeEnd { seam, is_left, end, at, unit, beyond, is_joint })
    }
  }
}

pub fn Outlines.new(work: Work) -> Outlines {
  require not work.has_open_seam()

  var outlines = Outlines {}
  for seam, stage in work.stages {
    if stage is :sewn { continue }
    left = outlines.ends.size
    outlines.add_side(work, seam, true)
    right = outlines.ends.size
    outlines.add_side(work, seam, false)
    for (one, other) in [(left, right), (right - 1, outlines.ends.size - 1)] {
      outlines.ends[one].beyond = other
      outlines.ends[other].beyond = one
    }
  }

  outlines
}

pub fn Outlines.unit_count(self) -> Size { @ends_of.size }

// Two edge ends meet at a joint, and a walk could begin from either. So that a joint is only
// searched once, it always goes by the earlier of the two.
pub fn Outlines.joint_at(self, end: Size) -> Size { min(end, @ends[end].beyond) }

pub fn Outlines.joints(self) -> List<Size> {
  List
    .filled_by(@ends.size, end => Size(end))
    .filter(end => @ends[end].is_joint and @joint_at(end) == end)
}

pub fn Outlines.is_settled(self, end: Size) -> Bool { @corners[end] is not none }

// Follows a unit's outline along an end's edge, and on round its settled corners. Returns the end
// at which that stops, and the number of edges. The outline mustn't have closed.
pub fn Outlines.far_end(self, end: Size) -> (Size, Int) {
  var far = other_end(end), edge_count = 1
  while @corners[far] is some(next) {
    far = other_end(next)
    edge_count += 1
  }

  (far, edge_count)
}

// A unit's outline can only close once it has taken in all of its edges, and that's three at least.
fn Outlines.can_turn(self, entry: Size, exit: Size) -> Bool {
  if @is_settled(entry) or @is_settled(exit) { return false }
  (far, edge_count) = @far_end(entry)
  far != exit or (edge_count >= 3 and 2 * edge_count == @ends_of[@ends[exit].unit].size)
}

fn Outlines.lies_along(self, unit: UnitId, seam: Size) -> Bool {
  @ends_of[unit].any(end => @ends[end].seam == seam)
}

pub fn Outlines.takes_in(self, walk: Walk, seam: Size) -> Bool {
  walk.exits.any(exit => @ends[exit].seam == seam)
}

// Two straight seams meet only once, and a unit that touches the point can only lie along two of
// the seams there.
fn Outlines.can_take_in(self, walk: Walk, seam: Size) -> Bool {
  not @takes_in(walk, seam)
    and not walk.exits.any(exit => @met.has((@ends[exit].seam, seam)))
    and not walk.exits[1..].any(exit => @lies_along(@ends[exit].unit, seam))
}

// Whether a walk that isn't back at its first unit can go on by this exit.
fn Outlines.can_leave(self, walk: Walk, exit: Size) -> Bool {
  here = @ends[exit]
  if walk.exits[1..].any(earlier => @ends[earlier].unit == @ends[here.beyond].unit) { return false }

  // If the first unit lies along a seam that stops at the point, that has to be the way back.
  first = @ends[walk.exits[0]].unit
  if not here.is_joint and @ends[here.beyond].unit != first and @lies_along(first, here.seam) {
    return false
  }

  if not here.is_joint or walk.joints.size == 1 { return @can_take_in(walk, here.seam) }
  if walk.is_crossing() { return false }

  // Halfway round, the walk passes the same seam on its other side, going the other way.
  before = @ends[walk.joints[walk.joints.size - 2]]
  here.seam == before.seam and here.is_left != before.is_left and here.end != before.end
}

// Whether one of a walk's units lies across the seam from this end. If units that touch the point
// lie on both sides of a seam, the seam has to pass through it.
fn Outlines.faces(self, walk: Walk, end: Size) -> Bool {
  here = @ends[end]
  walk.exits.any(exit => {
    @ends_of[@ends[exit].unit].any(
      other => @ends[other].seam == here.seam and @ends[other].is_left != here.is_left
    )
  })
}

// The end by which a walk enters the unit that it has come to.
fn Outlines.entry_of(self, walk: Walk) -> Size { @ends[walk.exits[walk.exits.size - 1]].beyond }

// The exits by which a walk can go on. Once it's back at its first unit, that's the exit that it
// began with, or none.
fn Outlines.ways_on(self, walk: Walk) -> List<Size> {
  entry = @entry_of(walk)
  (unit, entry_seam) = (@ends[entry].unit, @ends[entry].seam)
  var exits = @ends_of[unit].filter(exit => @ends[exit].seam != entry_seam)

  // If the unit lies along another seam that reaches the point, that has to be the way out.
  taken = exits.filter(exit => @takes_in(walk, @ends[exit].seam) or @faces(walk, exit))
  if taken.size > 2 { return [] }
  if not taken.is_empty() { exits = taken }

  exits.retain(exit => @can_turn(entry, exit))
  if unit != @ends[walk.exits[0]].unit { return exits.filter(exit => @can_leave(walk, exit)) }
  exits.filter(exit => exit == walk.exits[0] and walk.joints.size is 1 | 4)
}

// About how many more corners may be tried. Searches that share one find nothing once it's spent.
pub data Effort { left: Int }

pub fn Effort.is_spent(self) -> Bool { @left < 0 }

// Few points have more stops than this, and none in a layout.
pub const usual_stop_count = 8

// The longer walks may be beyond counting, as each wedge along the way doubles them. So past the
// usual number of stops, a search only takes each exit this many times.
const max_visits = 8

fn Outlines.walk_on(
  self,
  edit walk: Walk,
  edit found: FoundWalks,
  edit visits: Map<Size, Int>,
  max_stops: Int,
  edit effort: Effort,
) {
  // The walk can turn to either end of any edge but the one that it came in by. Each of those is
  // checked against the whole walk, so a long one costs more.
  corner_count = @ends_of[@ends[@entry_of(walk)].unit].size - 2
  effort.left -= corner_count * (1 + walk.exits.size / 32)
  if effort.is_spent() { return }

  for exit in @ways_on(walk) {
    is_joint = @ends[exit].is_joint
    if exit == walk.exits[0] {
      found.walks.push(walk)
    } else if not is_joint and walk.stop_count() == max_stops {
      found.is_cut_short = true
    } else {
      if walk.stop_count() > usual_stop_count {
        visits.increment(exit)
        if visits[exit] > max_visits { continue }
      }

      walk.exits.push(exit)
      if is_joint { walk.joints.push(exit) }
      @walk_on(edit walk, edit found, edit visits, max_stops, edit effort)
      _ = walk.exits.pop()
      if is_joint { _ = walk.joints.pop() }
    }
  }
}

// The walks from a joint that agree with what's been settled, shortest first.
pub fn Outlines.walks_from(self, joint: Size, max_stops: Int, edit effort: Effort) -> FoundWalks {
  var walk = Walk { exits: [joint], joints: [joint] }, found = FoundWalks {}
  var visits = Map<Size, Int>()
  @walk_on(edit walk, edit found, edit visits, max_stops, edit effort)
  found.walks.sort_by(one => one.stop_count())
  found
}

// Each corner of a walk, as its entry and its exit.
pub fn Outlines.corners_of(self, walk: Walk) -> List<(Size, Size)> {
  List.filled_by(walk.exits.size, at => {
    (@ends[walk.exits[at]].beyond, walk.exits[(at + 1) % walk.exits.size])
  })
}

// The ends of the seams that stop at a point that has these exits.
pub fn Outlines.stops_of(self, exits: [Size]) -> List<(Size, End)> {
  stops = exits.map(exit => @ends[exit]).filter(end => not end.is_joint)
  stops.map(stop => (stop.seam, stop.end))
}

fn Outlines.meetings_of(self, walk: Walk) -> List<(Size, Size)> {
  seams = walk.exits.map(exit => @ends[exit].seam)
  seams.flat_map(one => seams.filter(other => other != one).map(other => (one, other)))
}

// Whether a walk still agrees with what's been settled.
pub fn Outlines.fits(self, walk: Walk) -> Bool {
  @corners_of(walk).all(((entry, exit)) => @can_turn(entry, exit))
    and not @meetings_of(walk).any(pair => @met.has(pair))
}

pub fn Outlines.settle(edit self, walk: Walk) {
  for (entry, exit) in @corners_of(walk) {
    @corners[entry] = exit
    @corners[exit] = entry
  }

  @met.extend(@meetings_of(walk))
}

pub fn Outlines.unsettle(edit self, walk: Walk) {
  for (entry, exit) in @corners_of(walk) {
    @corners[entry] = none
    @corners[exit] = none
  }

  for pair in @meetings_of(walk) { _ = @met.swap_remove(pair) }
}

// Whether a walk could take these exits.
pub fn Outlines.allows(self, exits: [Size]) -> Bool {
  var walk = Walk { exits: [exits[0]], joints: [exits[0]] }
  for exit in exits[1..] + exits[..1] {
    if not @ways_on(walk).has(exit) { return false }
    walk.exits.push(exit)
    if @ends[exit].is_joint { walk.joints.push(exit) }
  }

  true
}
