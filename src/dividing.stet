// Two seams that cross can't both be sewn in one run. One runs through, and this module divides the
// other into shorter seams.
import graph
import ./junctions { Crossing, Junctions }
import ./quilt { Quilt, Seam, are_same_seams, have_own_labels, side_of, sides_add_up }
import ./sewing { Landings, UnitId, Work, whole_seams_sewn }

// A seam is outermost if it doesn't run into a crossed seam, even by way of others. It can be left
// until last in its part of the quilt, so letting it run through never makes a pinwheel.
fn outermost_seams(runs_into: graph.Graph, crossings: [Crossing]) -> List<Bool> {
  var is_crossed = List.filled(runs_into.node_count, false)
  for crossing in crossings { is_crossed[crossing.seam] = true }

  leads_to_crossed = runs_into.ancestors(is_crossed)
  List.filled_by(runs_into.node_count, seam => {
    not runs_into.successors(seam).any(next => leads_to_crossed[next])
  })
}

// Whether a crossing's `seam` leads back to itself or to the other, so that it can't be left until
// last.
fn leads_back(runs_into: graph.Graph, crossing: Crossing) -> Bool {
  // allow(slow-guard): a seam has only two ends to check
  is_reached = runs_into.reached(runs_into.successors(crossing.seam).map(next => Int(next)))
  is_reached[crossing.seam] or is_reached[crossing.other]
}

// Chooses at least one crossing at which to divide its `seam`. The rest are looked at again
// afterward.
fn choose(edit work: Work, found: Junctions, max_one_by_one: Int?) -> List<Crossing> {
  crossings = found.crossings
  work.set_landings(junctions.landings(work, crossings))
  seems_outermost = outermost_seams(work.runs_into(), crossings)
  work.set_landings(found.landings)
  runs_into = work.runs_into()
  is_outermost = outermost_seams(runs_into, crossings)

  // The seam that's listed first keeps its turn unless it's plainly further in, or has to give way.
  // It may be outermost once other crossings are gone.
  safe = crossings.filter(crossing => is_outermost[crossing.other])
  chosen = safe.filter(crossing => {
    crossing.other < crossing.seam
      or not seems_outermost[crossing.seam]
      or (not is_outermost[crossing.seam] and leads_back(runs_into, crossing))
  })

  if not chosen.is_empty() { return chosen }
  if not safe.is_empty() { return safe }

  // No seam is outermost in a pinwheel, which needs a partial seam whichever runs through.
  if max_one_by_one is some(most) and crossings.size / 2 > most {
    return crossings.filter(crossing => crossing.other < crossing.seam)
  }

  first = crossings.min_by(crossing => crossing.other) else panic("there's a crossing")
  crossings.filter(crossing => crossing.other == first.other)
}

// A place along a seam, with how many patches come before it on each side.
data SeamPlace { seam: Size, left: Size = 0, right: Size = 0 }

fn place_of(crossing: Crossing) -> SeamPlace {
  SeamPlace { seam: crossing.seam, left: crossing.left, right: crossing.right }
}

fn by_seam(places: [SeamPlace], seam_count: Size) -> List<List<SeamPlace>> {
  var found = List.filled(seam_count, List<SeamPlace>())
  for place in places { found[place.seam].push(place) }
  found
}

// `crossings` are in order along the seam's left side.
fn divide(seam: Seam, crossings: [SeamPlace]) -> List<Seam> {
  claim are_same_seams(result, [seam])

  var parts = List<Seam>(), left = 0, right = 0
  for crossing in crossings {
    invariant 0 <= left <= seam.left.size and 0 <= right <= seam.right.size
    invariant every part in parts { part.number == seam.number }
    invariant every number: Int {
      side_of(parts, number, true) == (if number == seam.number { seam.left[..left] } else { [] })
        and side_of(parts, number, false)
          == (if number == seam.number { seam.right[..right] } else { [] })
    }

    // In a muddled list they may be out of order on the right. Planning then reports that joint.
    if crossing.left <= left or crossing.right <= right { continue }
    parts.push(Seam {
      ..seam,
      left: copy seam.left[left..crossing.left],
      right: copy seam.right[right..crossing.right],
    })

    left = crossing.left
    right = crossing.right
  }

  parts.push(Seam { ..seam, left: copy seam.left[left..], right: copy seam.right[right..] })
  parts
}

// `chosen` has the crossings at which to divide each seam.
fn divide_all(seams: [Seam], chosen: [List<SeamPlace>]) -> List<Seam> {
  claim are_same_seams(result, seams)

  var divided = List<Seam>()
  for index, seam in seams {
    invariant are_same_seams(divided, seams[..index])

    parts = divide(seam, chosen[index])
    prove every number: Int {
      side_of(divided + parts, number, true) == side_of(seams[..index + 1], number, true)
        and side_of(divided + parts, number, false) == side_of(seams[..index + 1], number, false)
    } by {
      // The reason is the same for both sides.
      sides_add_up(divided, parts, number, true)
      sides_add_up(divided, parts, number, false)
    }

    divided.append(parts)
  }

  divided
}

fn number_parts(seams: [Seam]) -> List<Seam> {
  claim are_same_seams(result, seams)
  claim have_own_labels(result)

  var part_counts = Map<Int, Int>(), seen_counts = Map<Int, Int>(), numbered = List<Seam>()
  for index, seam in seams {
    invariant every number: Int {
      (part_counts.get(number) else 0) == seams[..index].count(other => other.number == number)
    }

    part_counts.increment(seam.number)
  }

  for index, seam in seams {
    invariant numbered.size == index
    invariant are_same_seams(numbered, seams[..index])
    invariant every number: Int {
      (seen_counts.get(number) else 0) == seams[..index].count(other => other.number == number)
    }

    invariant every at, done in numbered { done.number == seams[at].number }
    invariant every done in numbered {
      if done.part is some(part) {
        1 <= part <= (seen_counts.get(done.number) else 0)
      } else {
        part_counts.get(done.number) == 1 and seen_counts.get(done.number) == 1
      }
    }

    invariant have_own_labels(numbered)

    seen_counts.increment(seam.number)
    part: Int? = if part_counts[seam.number] == 1 { none } else { seen_counts[seam.number] }
    numbered.push(Seam { ..seam, part })
  }

  numbered
}

// A quilt in which no seams cross, and the landings that were found for its seams.
pub data Divided { quilt: Quilt, landings: List<Landings> }

// In pinwheels, one seam at a time runs through, and `find` is asked again after each. If more than
// `max_one_by_one` crossings are left, they're all decided at once by the order of the list.
pub fn without_crossings<E>(
  listed: Quilt,
  find: fn(Work) -> Junctions fails E,
  max_one_by_one: Int? = none,
) -> Divided {
  claim if succeeds {
    result.quilt.is_same_as(listed) and have_own_labels(result.quilt.seams)
  }

  var quilt = listed
  loop {
    // Crossings show up between units, so triangles have to be joined first.
    var work = whole_seams_sewn(quilt)
    found = find(work)
    if found.crossings.is_empty() {
      numbered = Quilt { ..quilt, seams: number_parts(quilt.seams) }
      return Divided { quilt: numbered, landings: found.landings }
    }

    chosen = choose(edit work, found, max_one_by_one).map(crossing => place_of(crossing))
    quilt.seams = divide_all(quilt.seams, by_seam(chosen, quilt.seams.size))
  }
}

fn divided_at(listed: Quilt, places: [SeamPlace]) -> Quilt {
  claim result.is_same_as(listed)

  chosen = by_seam(places.sorted_by(place => place.left), listed.seams.size)
  Quilt { ..listed, seams: divide_all(listed.seams, chosen) }
}

// What's left to sew, as a smaller quilt whose patches are the units that have been made.
type Remainder {
  quilt: Quilt,
  starts: List<SeamPlace>,     // where each of its seams begins, along a listed one
  cuts: List<SeamPlace> = [],  // where the listed seams have been divided so far
}

// Sets the sewn seams aside, and divides the others at the crossings that were chosen for each.
fn Remainder.shrink(edit self, work: Work, chosen: [List<SeamPlace>]) {
  var units = Map<UnitId, Size>(), patch_for = List<Size>()
  for unit in work.unit_of { patch_for.push(units.get_or_insert(unit, units.size)) }

  var seams = List<Seam>(), starts = List<SeamPlace>()
  for index, seam in work.seams {
    if work.stages[index] is :sewn { continue }
    left = seam.left.map(patch => patch_for[patch])
    right = seam.right.map(patch => patch_for[patch])
    var start = @starts[index]
    for at, part in take divide(Seam { ..seam, left, right }, chosen[index]) {
      if at > 0 { @cuts.push(start) }
      starts.push(start)
      start.left += part.left.size
      start.right += part.right.size
      seams.push(part)
    }
  }

  @quilt = Quilt { title: "", patch_names: List.filled(units.size, ""), seams }
  @starts = starts
}

// Gives the same quilt as `without_crossings(listed, junctions.find)`. That search only asks which
// patches are in the same unit, so hundreds of rounds needn't each sew the whole quilt again.
pub fn without_plain_crossings(listed: Quilt) -> Quilt {
  claim result.is_same_as(listed) and have_own_labels(result.seams)

  starts = List.filled_by(listed.seams.size, seam => SeamPlace { seam })
  var rest = Remainder { quilt: listed, starts }
  loop {
    var work = whole_seams_sewn(rest.quilt)
    found = junctions.find(work)
    if found.crossings.is_empty() { break }
    chosen = choose(edit work, found, none).map(crossing => place_of(crossing))
    rest.shrink(work, by_seam(chosen, work.seams.size))
  }

  Quilt { ..listed, seams: number_parts(divided_at(listed, rest.cuts).seams) }
}

// A crossing, as the seam that's divided there sees it, and as the one that runs through does.
pub data Choice { divided: Crossing, through: Crossing }

fn Choice.other_way(self) -> Choice { Choice { divided: @through, through: @divided } }

pub fn with_one_changed(choices: [Choice], at: Size) -> List<Choice> {
  var changed = copy choices
  changed[at] = choices[at].other_way()
  changed
}

// What was chosen at each of the listed quilt's crossings, to make the divided one.
pub fn choices_in(divided: Quilt, listed: Quilt, crossings: [Crossing]) -> List<Choice> {
  var part_ends = Set<(Int, Int)>()
  for parts in divided.seams.chunks_by(seam => seam.number) {
    for at, part in parts {
      part_ends.add((part.number, parts[..at + 1].sum(seam => seam.left.size)))
    }
  }

  by_seams = Map.of(crossings, crossing => ((crossing.seam, crossing.other), crossing))
  crossings.filter(crossing => crossing.seam < crossing.other).map(crossing => {
    choice = Choice { divided: crossing, through: by_seams[(crossing.other, crossing.seam)] }
    is_divided = part_ends.has((listed.seams[crossing.seam].number, crossing.left))
    if is_divided { choice } else { choice.other_way() }
  })
}

pub fn as_chosen(listed: Quilt, choices: [Choice]) -> Quilt {
  claim result.is_same_as(listed)

  divided_at(listed, choices.map(choice => place_of(choice.divided)))
}
