// Two seams that cross can't both be sewn in one run. One runs through, and this module divides the
// other into shorter seams.
import graph
import ./junctions { Crossing, Junctions }
import ./quilt { Quilt, Seam }
import ./sewing { Work }

// A seam is outermost if it doesn't run into a crossed seam, even by way of others. It can be left
// until last in its part of the quilt, so letting it run through never makes a pinwheel.
fn outermost_seams(runs_into: graph.Graph, crossings: [Crossing]) -> List<Bool> {
  var is_crossed = List.filled(runs_into.node_count, false)
  for crossing in crossings { is_crossed[crossing.seam] = true }

  leads_to_crossed = runs_into.ancestors(is_crossed)
  List.filled_by(runs_into.node_count, seam => {
    not runs_into.successors(seam).any(next => leads_to_crossed[next])
  })
}

// Whether a crossing's `seam` leads back to itself or to the other, so that it can't be left until
// last.
fn leads_back(runs_into: graph.Graph, crossing: Crossing) -> Bool {
  // allow(slow-guard): a seam has only two ends to check
  is_reached = runs_into.reached(runs_into.successors(crossing.seam).map(next => Int(next)))
  is_reached[crossing.seam] or is_reached[crossing.other]
}

// Chooses at least one crossing at which to divide its `seam`. The rest are looked at again
// afterward.
fn choose(take work: Work, found: Junctions, max_one_by_one: Int?) -> List<Crossing> {
  crossings = found.crossings
  work.set_landings(junctions.landings(work, crossings))
  seems_outermost = outermost_seams(work.runs_into(), crossings)
  work.set_landings(found.landings)
  runs_into = work.runs_into()
  is_outermost = outermost_seams(runs_into, crossings)

  // The seam that's listed first keeps its turn unless it's plainly further in, or has to give way.
  // It may be outermost once other crossings are gone.
  safe = crossings.filter(crossing => is_outermost[crossing.other])
  chosen = safe.filter(crossing => {
    crossing.other < crossing.seam
      or not seems_outermost[crossing.seam]
      or (not is_outermost[crossing.seam] and leads_back(runs_into, crossing))
  })

  if not chosen.is_empty() { return chosen }
  if not safe.is_empty() { return safe }

  // No seam is outermost in a pinwheel, which needs a partial seam whichever runs through.
  if max_one_by_one is some(most) and crossings.size / 2 > most {
    return crossings.filter(crossing => crossing.other < crossing.seam)
  }

  first = crossings.min_by(crossing => crossing.other) else panic("there's a crossing")
  crossings.filter(crossing => crossing.other == first.other)
}

// `crossings` are in order along the seam's left side.
fn divide(seam: Seam, crossings: [Crossing]) -> List<Seam> {
  var parts = List<Seam>(), left = 0, right = 0
  for crossing in crossings {
    // In a muddled list they may be out of order on the right. Planning then reports that joint.
    if crossing.left <= left or crossing.right <= right { continue }
    parts.push(Seam {
      ..seam,
      left: copy seam.left[left..crossing.left],
      right: copy seam.right[right..crossing.right],
    })

    left = crossing.left
    right = crossing.right
  }

  parts.push(Seam { ..seam, left: copy seam.left[left..], right: copy seam.right[right..] })
  parts
}

fn number_parts(seams: [Seam]) -> List<Seam> {
  var numbered = List<Seam>()
  for parts in seams.chunks_by(seam => seam.number) {
    for index, seam in parts {
      numbered.push(if parts.size == 1 { seam } else { Seam { ..seam, part: index + 1 } })
    }
  }

  numbered
}

// In pinwheels, one seam at a time runs through, and `find` is asked again after each. If more than
// `max_one_by_one` crossings are left, they're all decided at once by the order of the list.
pub fn without_crossings<E>(
  listed: Quilt,
  find: fn(Work) -> Junctions fails E,
  max_one_by_one: Int? = none,
) -> Quilt {
  var quilt = listed
  loop {
    // Crossings show up between units, so triangles have to be joined first.
    var work = Work.new(quilt)
    work.sew_all_that_is_ready()
    found = find(work)
    if found.crossings.is_empty() { return Quilt { ..quilt, seams: number_parts(quilt.seams) } }

    var chosen = List.filled(work.seams.size, List<Crossing>())
    for crossing in choose(work, found, max_one_by_one) { chosen[crossing.seam].push(crossing) }
    quilt.seams = []
    for index, seam in work.seams { quilt.seams.append(divide(seam, chosen[index])) }
  }
}
