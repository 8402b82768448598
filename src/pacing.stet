// Fits a plan to a quilter who can only sew so many steps at a sitting.
//
// It isn't enough to number the sittings again. The first starts of a sitting make other seams
// ready, and a start that was put off then has to wait for those. So the plan is sewn once more,
// with the same seams and the same starts.
part of planning

// The most steps that a sitting may have.
pub type Limit = Int where it >= 1

// Sews until no seam is ready. Of those that are, it takes the ones from the plan's earliest
// sitting, so that a short sitting isn't filled up from the next.
fn sew_in_turn(edit work: Work, completed_in: [Int], limit: Limit) {
  claim work.seams == old work.seams
    and work.landings == old work.landings
    and work.unit_of.size == (old work.unit_of).size
  claim (old work.steps).is_prefix_of(work.steps)
  claim every step in work.steps[(old work.steps).size..] { step.action is not :start(_) }
  claim work.table().has_nothing_ready()
  claim if rules.no_sitting_is_over(old work.steps, limit) {
    rules.no_sitting_is_over(work.steps, limit)
  }

  loop {
    ready = work.ready_moves()
    earliest = ready.map(move => completed_in[move.seam]).min() else return
    work.sew_first(ready.filter(move => completed_in[move.seam] == earliest), limit)
  }
}

// Makes the starts of one of the plan's sittings, `limit` at a time, and sews what they make ready.
fn start_in_turn(edit work: Work, starts: [Step], completed_in: [Int], limit: Limit) {
  claim work.seams == old work.seams and work.unit_of.size == (old work.unit_of).size
  claim (old work.steps).is_prefix_of(work.steps)
  claim rules.starts_are_among(work.steps[(old work.steps).size..], starts)
  claim if rules.no_sitting_is_over(old work.steps, limit) {
    rules.no_sitting_is_over(work.steps, limit)
  }

  moves = starts.map(step => Move { seam: step.seam, action: step.action })
  loop {
    sew_in_turn(edit work, completed_in, limit)
    waiting = moves.filter(move => work.can_start(move))
    if waiting.is_empty() { return }
    work.sew_first(waiting, limit)
  }
}

// Where the seams that are left run into each other. An end that the quick search missed may have
// been sewn in time only by luck, so this takes a survey. If the list has a slip, that may fail, or
// find an end that the plan doesn't wait for, and waiting for it now could stop the work.
fn Plan.landings_to_keep(self, work: Work) -> List<Landings> {
  var landings = survey.find(work).landings catch _ { junctions.landings(work) }
  for (seam, end) in @late_ends(landings) {
    if end is :first { landings[seam].first = none } else { landings[seam].last = none }
  }

  landings
}

fn Plan.sewn_again(self, limit: Limit) -> Work {
  claim result.seams == @quilt.seams and result.unit_of.size == @quilt.patch_names.size
  claim rules.whole_seams_come_first(@quilt.seams, @quilt.patch_names.size, result.steps)
  claim rules.no_sitting_is_over(result.steps, limit)
  claim rules.starts_are_among(result.steps, @steps)

  completed_in = @completed_in()
  var work = Work.new(@quilt)
  sew_in_turn(edit work, completed_in, limit)
  spec whole_seams = work.steps
  prove rules.run_out_of_whole_seams(@quilt.seams, @quilt.patch_names.size, whole_seams)
  work.set_landings(@landings_to_keep(work))

  starts = @steps.filter(step => step.action is :start(_))
  for sitting in starts.chunks_by(step => step.sitting) {
    invariant whole_seams.is_prefix_of(work.steps)
    invariant rules.no_sitting_is_over(work.steps, limit)
    invariant rules.starts_are_among(work.steps, @steps)

    start_in_turn(edit work, sitting, completed_in, limit)
  }

  prove work.steps[..whole_seams.size] == whole_seams
  work
}

fn Plan.is_within(self, limit: Limit) -> Bool {
  claim result == rules.no_sitting_is_over(@steps, limit)

  var sizes = Map<Int, Int>()
  for done, step in @steps {
    invariant every sitting: Int {
      (sizes.get(sitting) else 0) == @steps[..done].count(other => other.sitting == sitting)
    }

    sizes.increment(step.sitting)
  }

  sizes.all((_, size) => size <= limit)
}

pub fn Plan.paced(take self, limit: Limit) -> Plan {
  claim rules.no_sitting_is_over(result.steps, limit)
  claim if rules.no_sitting_is_over(old @steps, limit) { result == old self }

  // The seams are the same, and none is partial that wasn't.
  claim result.quilt == old @quilt and rules.starts_are_among(result.steps, old @steps)

  if @is_within(limit) { return self }

  work = @sewn_again(limit)
  if not (work.is_done() and work.unit_of.all(unit => unit == work.unit_of[0])) {
    panic("the plan's own starts are enough to make the quilt top")
  }

  Plan { quilt: @quilt, steps: work.steps, landings: work.landings_then }
}
