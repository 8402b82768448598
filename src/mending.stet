// Finds a walk for a joint that was left with none, by taking back the walks near it.
//
// Each joint is mended by itself, with effort of its own, so it makes no difference how many others
// the quilt has. Whatever was taken back is settled again, so no mend undoes an earlier one.
part of survey

// A list with a mistake has no answer, and trying every choice to show that could take years. So
// each attempt may only try so many corners.
const effort_per_attempt = 250_000

// How far an attempt looks.
data Scope {
  max_stops: Int,  // the most stops that a new walk may have
  reach: Int,      // how many units away a walk may be taken back
}

// Settles all of these joints, or else leaves things as they were and returns false.
fn Survey.try_every_choice(edit self, joints: [Size], max_stops: Int, edit effort: Effort) -> Bool {
  open = @unsettled(joints)
  if open.is_empty() { return @crossings_left >= 0 }

  var fewest = @outlines.walks_from(open[0], max_stops, edit effort).walks
  for joint in open[1..] {
    if fewest.size <= 1 { break }
    walks = @outlines.walks_from(joint, max_stops, edit effort).walks
    if walks.size < fewest.size { fewest = walks }
  }

  for walk in fewest {
    @settle(walk)
    if @try_every_choice(open, max_stops, edit effort) { return true }
    _ = @take_back(@walks.size - 1)
  }

  false
}

// Every end of the units on either side of these ends.
fn Survey.ends_near(self, ends: [Size]) -> List<Size> {
  sides = ends + ends.map(end => @outlines.ends[end].beyond)
  Set.of(sides.map(end => @outlines.ends[end].unit))
    .keys()
    .flat_map(unit => @outlines.ends_of[unit])
}

// Settles the joint, or else leaves things as they were and returns false.
fn Survey.attempt(edit self, joint: Size, scope: Scope) -> Bool {
  var effort = Effort { left: effort_per_attempt + effort_per_end * scope.max_stops }
  var open: List<Size> = [joint], near = List<Size>(), taken = List<Walk>()
  if @try_every_choice(open, scope.max_stops, edit effort) { return true }

  var max_stops = scope.max_stops
  for _ in 0..scope.reach {
    near.extend(open)
    near = @ends_near(near)
    taken_count = taken.size
    for end in near {
      at = @walk_at[end] else continue
      walk = @take_back(at)
      open.extend(walk.joints.map(side => @outlines.joint_at(side)))
      max_stops = max(max_stops, walk.stop_count())
      taken.push(walk)
    }

    open.sort()
    if taken.size > taken_count and @try_every_choice(open, max_stops, edit effort) { return true }
    if effort.is_spent() { break }
  }

  for walk in taken { @settle(walk) }
  false
}

// Returns false if no way was found. The mistake is nearly always close by, and the walk short.
fn Survey.mend(edit self, joint: Size) -> Bool {
  var scope = Scope { max_stops: usual_stop_count, reach: 4 }
  while not @attempt(joint, scope) {
    if scope.max_stops >= @outlines.unit_count() { return false }
    scope = Scope { max_stops: 4 * scope.max_stops, reach: 2 * scope.reach }
  }

  true
}

// Returns false unless every joint gets a walk, and they make the right number of crossings.
fn Survey.mend_all(edit self) -> Bool {
  // A joint that has a walk is left as it is, unless too many crossings were found.
  for joint in copy @joints {
    if not @mend(joint) { return false }
  }

  @crossings_left == 0
}
