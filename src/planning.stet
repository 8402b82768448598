// Finds the order of sewing, or says why there is none.
part pacing, sparing

import ./dividing { Choice, with_one_changed }
import ./insides
import ./junctions { Junctions }
import ./obstacles { Obstacle, obstacle_to }
import ./pinwheels
import ./quilt { End, Quilt, have_own_labels }
import ./rules
import ./sewing { Landings, Move, Step, Work, whole_seams_sewn }
import ./survey

// The steps are in order, and the last one makes the quilt top. None of the quilt's seams cross.
pub type Plan {
  pub readonly quilt: Quilt,
  pub readonly steps: List<Step>,
  pub readonly landings: ProofOnly<List<List<Landings>>>,  // by sitting, as they were then known
}
  claim have_own_labels(@quilt.seams)
  claim every seam in 0..@quilt.seams.size { rules.has_reached(@steps, seam, :sewn) }
  claim rules.finishes_follow_starts(@steps)

  // However the plan was made, nothing is sewn before it's ready, or started while a seam is ready.
  claim rules.every_step_is_allowed(@quilt.seams, @quilt.patch_names.size, @steps, @landings)
  claim rules.whole_seams_come_first(@quilt.seams, @quilt.patch_names.size, @steps)
  claim rules.steps_join_units(@quilt.seams, @quilt.patch_names.size, @steps)
  claim rules.sittings_are_independent(@steps)

  // The patches all end up in one unit.
  claim every patch in 0..@quilt.patch_names.size {
    rules.unit_after(@steps, @quilt.patch_names.size, patch)
      == rules.unit_after(@steps, @quilt.patch_names.size, 0)
  }

// Sews every seam, and starts partial seams whenever nothing else is ready.
fn sew(quilt: Quilt, find_landings: fn(Work) -> List<Landings>) -> Work {
  claim if succeeds {
    result.seams == quilt.seams
      and result.unit_of.size == quilt.patch_names.size
      and result.is_done()
  }

  claim if succeeds {
    rules.whole_seams_come_first(quilt.seams, quilt.patch_names.size, result.steps)
  }

  var work = whole_seams_sewn(quilt)
  while not work.is_done() {
    // A unit with an open seam has a notch in it, which would mislead the search for junctions.
    if not work.has_open_seam() { work.set_landings(find_landings(work)) }

    // What's ready depends on the landings, so ask again.
    if work.ready_moves().is_empty() {
      starts = pinwheels.starts(work)
      if starts.is_empty() { fail obstacle_to(work, quilt.patch_names) }
      work.sew_sitting(starts)
    }

    work.sew_all_that_is_ready()
  }

  work
}

fn plan_divided(quilt: Quilt, find_landings: fn(Work) -> List<Landings>) -> Plan {
  proved require have_own_labels(quilt.seams)
  claim if succeeds { result.quilt == quilt }

  names = quilt.patch_names
  work = sew(quilt, find_landings)
  if work.unit_of.find_where(unit => unit != work.unit_of[0]) is some(apart) {
    fail Obstacle.separate_pieces(names[0], names[apart])
  }

  Plan { quilt, steps: work.steps, landings: work.landings_then }
}

// Goes by the junctions that are plain to see, which are usually enough.
fn quick_plan(listed: Quilt) -> Plan {
  plan_divided(dividing.without_plain_crossings(listed), work => junctions.landings(work))
}

// Goes by all of the junctions. There's none if the list has a mistake.
fn surveyed_plan(listed: Quilt) -> Plan? {
  // A survey is too slow to repeat for each of thousands of crossings.
  divided = dividing.without_crossings(listed, survey.find, max_one_by_one: 100) catch _ {
    return none
  }

  plan_divided(divided.quilt, _ => divided.landings) catch _ { return none }
}

pub fn Plan.partial_count(self) -> Int { @steps.count(step => step.action is :start(_)) }

// The sitting in which each seam is completed.
fn Plan.completed_in(self) -> List<Int> {
  var sittings = List.filled(@quilt.seams.size, 0)
  for step in @steps { sittings[step.seam] = step.sitting }
  sittings
}

// The ends of seams that are sewn after the seam that they run into has been completed.
fn Plan.late_ends(self, landings: [Landings]) -> List<(Size, End)> {
  completed_in = @completed_in()
  var sewn_ends = Set<(Size, End)>(), late = List<(Size, End)>()
  for step in @steps {
    for end in End.all {
      if step.action == :start(end.other()) or not sewn_ends.add((step.seam, end)) { continue }
      if landings[step.seam].at(end) is some(next) and completed_in[next] <= step.sitting {
        late.push((step.seam, end))
      }
    }
  }

  late
}

fn all_junctions(work: Work) -> Junctions {
  survey.find(work) catch misfit { fail Obstacle.misfit(work.seams[misfit.seam].line) }
}

// Whether the quick search finds all that a survey does. To that search, a slip in the list can
// look like a pinwheel, so this fails if the survey does.
fn has_only_plain_junctions(listed: Quilt) -> Bool {
  work = whole_seams_sewn(listed)
  all_junctions(work) == junctions.find(work)
}

// There's none if a survey shows that nothing in the plan would have to be unpicked. A survey that
// fails hasn't shown that, so it counts as a fault.
fn Plan.fault(self) -> Obstacle? {
  found = all_junctions(whole_seams_sewn(@quilt)) catch obstacle { return obstacle }
  (late, _) = try @late_ends(found.landings).first()
  Obstacle.misfit(@quilt.seams[late].line)
}

// The quick plan stands unless it has a fault, or the surveyed plan has fewer partial seams. If
// there's no quick plan, or it has a fault, the list gets the surveyed plan or is refused.
fn better_plan(listed: Quilt) -> Plan {
  claim if succeeds { result.quilt.is_same_as(listed) }

  quick = quick_plan(listed) catch obstacle { return surveyed_plan(listed) else fail obstacle }

  // A second plan is slow, and can't help in these cases. A plan of whole seams has no fault, since
  // a whole side then has no loose end in it.
  if quick.partial_count() == 0 or has_only_plain_junctions(listed) { return quick }

  // Missing a junction can let the wrong seam run through a crossing, which makes a pinwheel.
  surveyed = surveyed_plan(listed)
  if surveyed is some(other) and other.partial_count() < quick.partial_count() { return other }

  fault = quick.fault() else return quick
  surveyed else fail fault
}

pub fn plan(listed: Quilt) -> Plan {
  claim if succeeds { result.quilt.is_same_as(listed) }

  if junctions.backward_seam(listed) is some(seam) {
    fail Obstacle.backward_side(listed.seams[seam].line)
  }

  made = better_plan(listed)

  // A side is whole as soon as its patches are in one unit, in whatever order they were listed.
  if insides.disordered_seam(whole_seams_sewn(made.quilt)) is some(seam) {
    fail Obstacle.misfit(made.quilt.seams[seam].line)
  }

  with_partials_spared(listed, made)
}
