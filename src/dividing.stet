// Two seams that cross can't both be sewn in one run. One runs through, and this module divides the
// other into shorter seams.
import graph
import ./junctions { Crossing, Junctions }
import ./quilt { Quilt, Seam, are_same_seams, have_own_labels, side_of, sides_add_up }
import ./sewing { Work }

// A seam is outermost if it doesn't run into a crossed seam, even by way of others. It can be left
// until last in its part of the quilt, so letting it run through never makes a pinwheel.
fn outermost_seams(runs_into: graph.Graph, crossings: [Crossing]) -> List<Bool> {
  var is_crossed = List.filled(runs_into.node_count, false)
  for crossing in crossings { is_crossed[crossing.seam] = true }

  leads_to_crossed = runs_into.ancestors(is_crossed)
  List.filled_by(runs_into.node_count, seam => {
    not runs_into.successors(seam).any(next => leads_to_crossed[next])
  })
}

// Whether a crossing's `seam` leads back to itself or to the other, so that it can't be left until
// last.
fn leads_back(runs_into: graph.Graph, crossing: Crossing) -> Bool {
  // allow(slow-guard): a seam has only two ends to check
  is_reached = runs_into.reached(runs_into.successors(crossing.seam).map(next => Int(next)))
  is_reached[crossing.seam] or is_reached[crossing.other]
}

// Chooses at least one crossing at which to divide its `seam`. The rest are looked at again
// afterward.
fn choose(take work: Work, found: Junctions, max_one_by_one: Int?) -> List<Crossing> {
  crossings = found.crossings
  work.set_landings(junctions.landings(work, crossings))
  seems_outermost = outermost_seams(work.runs_into(), crossings)
  work.set_landings(found.landings)
  runs_into = work.runs_into()
  is_outermost = outermost_seams(runs_into, crossings)

  // The seam that's listed first keeps its turn unless it's plainly further in, or has to give way.
  // It may be outermost once other crossings are gone.
  safe = crossings.filter(crossing => is_outermost[crossing.other])
  chosen = safe.filter(crossing => {
    crossing.other < crossing.seam
      or not seems_outermost[crossing.seam]
      or (not is_outermost[crossing.seam] and leads_back(runs_into, crossing))
  })

  if not chosen.is_empty() { return chosen }
  if not safe.is_empty() { return safe }

  // No seam is outermost in a pinwheel, which needs a partial seam whichever runs through.
  if max_one_by_one is some(most) and crossings.size / 2 > most {
    return crossings.filter(crossing => crossing.other < crossing.seam)
  }

  first = crossings.min_by(crossing => crossing.other) else panic("there's a crossing")
  crossings.filter(crossing => crossing.other == first.other)
}

// `crossings` are in order along the seam's left side.
fn divide(seam: Seam, crossings: [Crossing]) -> List<Seam> {
  claim are_same_seams(result, [seam])

  var parts = List<Seam>(), left = 0, right = 0
  for crossing in crossings {
    invariant 0 <= left <= seam.left.size and 0 <= right <= seam.right.size
    invariant every part in parts { part.number == seam.number }
    invariant every number: Int {
      side_of(parts, number, true) == (if number == seam.number { seam.left[..left] } else { [] })
        and side_of(parts, number, false)
          == (if number == seam.number { seam.right[..right] } else { [] })
    }

    // In a muddled list they may be out of order on the right. Planning then reports that joint.
    if crossing.left <= left or crossing.right <= right { continue }
    parts.push(Seam {
      ..seam,
      left: copy seam.left[left..crossing.left],
      right: copy seam.right[right..crossing.right],
    })

    left = crossing.left
    right = crossing.right
  }

  parts.push(Seam { ..seam, left: copy seam.left[left..], right: copy seam.right[right..] })
  parts
}

// `chosen` has the crossings at which to divide each seam.
fn divide_all(seams: [Seam], chosen: [List<Crossing>]) -> List<Seam> {
  claim are_same_seams(result, seams)

  var divided = List<Seam>()
  for index, seam in seams {
    invariant are_same_seams(divided, seams[..index])

    parts = divide(seam, chosen[index])
    prove every number: Int {
      side_of(divided + parts, number, true) == side_of(seams[..index + 1], number, true)
        and side_of(divided + parts, number, false) == side_of(seams[..index + 1], number, false)
    } by {
      // The reason is the same for both sides.
      sides_add_up(divided, parts, number, true)
      sides_add_up(divided, parts, number, false)
    }

    divided.append(parts)
  }

  divided
}

fn number_parts(seams: [Seam]) -> List<Seam> {
  claim are_same_seams(result, seams)
  claim have_own_labels(result)

  var part_counts = Map<Int, Int>(), seen_counts = Map<Int, Int>(), numbered = List<Seam>()
  for index, seam in seams {
    invariant every number: Int {
      (part_counts.get(number) else 0) == seams[..index].count(other => other.number == number)
    }

    part_counts.increment(seam.number)
  }

  for index, seam in seams {
    invariant numbered.size == index
    invariant are_same_seams(numbered, seams[..index])
    invariant every number: Int {
      (seen_counts.get(number) else 0) == seams[..index].count(other => other.number == number)
    }

    invariant every at, done in numbered { done.number == seams[at].number }
    invariant every done in numbered {
      if done.part is some(part) {
        1 <= part <= (seen_counts.get(done.number) else 0)
      } else {
        part_counts.get(done.number) == 1 and seen_counts.get(done.number) == 1
      }
    }

    invariant have_own_labels(numbered)

    seen_counts.increment(seam.number)
    part: Int? = if part_counts[seam.number] == 1 { none } else { seen_counts[seam.number] }
    numbered.push(Seam { ..seam, part })
  }

  numbered
}

// In pinwheels, one seam at a time runs through, and `find` is asked again after each. If more than
// `max_one_by_one` crossings are left, they're all decided at once by the order of the list.
pub fn without_crossings<E>(
  listed: Quilt,
  find: fn(Work) -> Junctions fails E,
  max_one_by_one: Int? = none,
) -> Quilt {
  claim if succeeds { result.is_same_as(listed) and have_own_labels(result.seams) }

  var quilt = listed
  loop {
    // Crossings show up between units, so triangles have to be joined first.
    var work = Work.new(quilt)
    work.sew_all_that_is_ready()
    found = find(work)
    if found.crossings.is_empty() { return Quilt { ..quilt, seams: number_parts(quilt.seams) } }

    var chosen = List.filled(work.seams.size, List<Crossing>())
    for crossing in choose(work, found, max_one_by_one) { chosen[crossing.seam].push(crossing) }
    quilt.seams = divide_all(quilt.seams, chosen)
  }
}

// A crossing, as the seam that's divided there sees it, and as the one that runs through does.
pub data Choice { divided: Crossing, through: Crossing }

fn Choice.other_way(self) -> Choice { Choice { divided: @through, through: @divided } }

pub fn with_one_changed(choices: [Choice], at: Size) -> List<Choice> {
  var changed = copy choices
  changed[at] = choices[at].other_way()
  changed
}

// What was chosen at each of the listed quilt's crossings, to make the divided one.
pub fn choices_in(divided: Quilt, listed: Quilt, crossings: [Crossing]) -> List<Choice> {
  var part_ends = Set<(Int, Int)>()
  for parts in divided.seams.chunks_by(seam => seam.number) {
    for at, part in parts {
      part_ends.add((part.number, parts[..at + 1].sum(seam => seam.left.size)))
    }
  }

  by_seams = Map.of(crossings, crossing => ((crossing.seam, crossing.other), crossing))
  crossings.filter(crossing => crossing.seam < crossing.other).map(crossing => {
    choice = Choice { divided: crossing, through: by_seams[(crossing.other, crossing.seam)] }
    is_divided = part_ends.has((listed.seams[crossing.seam].number, crossing.left))
    if is_divided { choice } else { choice.other_way() }
  })
}

pub fn as_chosen(listed: Quilt, choices: [Choice]) -> Quilt {
  claim result.is_same_as(listed)

  var chosen = List.filled(listed.seams.size, List<Crossing>())
  for choice in choices.sorted_by(choice => choice.divided.left) {
    chosen[choice.divided.seam].push(choice.divided)
  }

  Quilt { ..listed, seams: divide_all(listed.seams, chosen) }
}
