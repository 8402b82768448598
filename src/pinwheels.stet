// Chooses partial seams.
//
// A seam has to wait for every seam that runs into it. In a pinwheel, each seam runs into the next,
// all the way round, so none is ever ready. Starting one at the end that's in the ring lets the
// next one go ahead. A knot is a pinwheel, or several that share seams.
import ./quilt { End }
import ./sewing { Move, Work }

// Each list is by seam.
type Knots {
  loose_ends: List<List<Size?>>,
  labels: List<u32>,  // Seams have the same label if they're in the same knot.
}

fn Knots.of(work: Work) -> Knots {
  Knots {
    loose_ends: List.filled_by(work.seams.size, seam => work.loose_ends(seam)),
    labels: work.runs_into().strongly_connected_components().labels,
  }
}

// The seam that an end runs into, if that's in the same knot.
fn Knots.inside(self, seam: Size, landing: Size?) -> Size? {
  next = try landing
  if @labels[next] == @labels[seam] { next } else { none }
}

// For each seam, how many others it takes to get out of its knot by following loose ends.
fn Knots.depths(self) -> List<Int?> {
  var arrivals = List.filled(@labels.size, List<Size>()), queue = Deque<(Size, Int)>()
  for seam, ends in @loose_ends {
    for landing in ends {
      match @inside(seam, landing) {
        some(next) => arrivals[next].push(seam)
        none => queue.push_back((seam, 0))
      }
    }
  }

  var depths: List<Int?> = List.filled(@labels.size, none)
  while queue.pop_front() is some((seam, depth)) {
    if depths[seam] is not none { continue }
    depths[seam] = depth
    for arrival in arrivals[seam] { queue.push_back((arrival, depth + 1)) }
  }

  depths
}

// A partial seam's open end has to be a shortest way out of its knot. Such ends never form a ring,
// so every ring keeps a seam that can be started, and no seam ever needs starting from both ends.
fn Knots.leads_out(self, depths: [Int?], seam: Size, landing: Size?) -> Bool {
  next = @inside(seam, landing) else return true
  depths[next] is some(there) and depths[seam] is some(here) and there < here
}

// A way to start a seam, and how many seams are holding up the one that it runs into.
data Candidate { move: Move, wait_count: Int }

spec fn is_a_start(work: Work, move: Move) -> Bool {
  move.action is :start(end)
    and move.seam < work.seams.size
    and work.stages[move.seam] is :unsewn
    and not work.table().is_joined_at(move.seam, end)
}

// Returns one start for each knot that isn't waiting for a seam outside itself.
pub fn starts(work: Work) -> List<Move> {
  claim every move in result { is_a_start(work, move) }

  knots = Knots.of(work)
  var wait_counts = List.filled(work.seams.size, 0), waiting_knots = Set<u32>()
  for seam, ends in knots.loose_ends {
    for landing in ends {
      next = landing else continue
      wait_counts[next] += 1
      if knots.inside(seam, next) is none { waiting_knots.add(knots.labels[next]) }
    }
  }

  depths = knots.depths()
  var best = Map<u32, Candidate>()
  for seam, knot in knots.labels {
    if work.stages[seam] is not :unsewn or waiting_knots.has(knot) { continue }
    for end in End.all {
      invariant every _, candidate in best { is_a_start(work, candidate.move) }

      freed = knots.inside(seam, work.landings[seam].at(end)) else continue
      open_end = work.landings[seam].at(end.other())
      (left, right) = work.units_at(seam, end)
      if left == right or not knots.leads_out(depths, seam, open_end) { continue }

      // The best start frees the seam that's nearest to being ready.
      move = Move { seam, action: :start(end) }
      candidate = Candidate { move, wait_count: wait_counts[freed] }
      edit chosen = best.get_or_insert(knot, candidate)
      if candidate.wait_count < chosen.wait_count { chosen = candidate }
    }
  }

  best.values().map(candidate => candidate.move)
}
