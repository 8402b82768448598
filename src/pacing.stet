// Fits a plan to a quilter who can only sew so many steps at a sitting.
//
// It isn't enough to number the sittings again. The first starts of a sitting make other seams
// ready, and a start that was put off then has to wait for those. So the plan is sewn once more,
// with the same seams and the same starts.
part of planning

// The most steps that a sitting may have.
pub type Limit = Int where it >= 1

// Sews until no seam is ready. Of those that are, it takes the ones from the plan's earliest
// sitting, so that a short sitting isn't filled up from the next.
fn sew_in_turn(edit work: Work, completed_in: [Int], limit: Limit) {
  loop {
    ready = work.ready_moves()
    earliest = ready.map(move => completed_in[move.seam]).min() else return
    work.sew_sitting(ready.filter(move => completed_in[move.seam] == earliest).first_items(limit))
  }
}

// Where the seams that are left run into each other. An end that the quick search missed may have
// been sewn in time only by luck, so this takes a survey. If the list has a slip, that may fail, or
// find an end that the plan doesn't wait for, and waiting for it now could stop the work.
fn Plan.landings_to_keep(self, work: Work) -> List<Landings> {
  var landings = survey.find(work).landings catch _ { junctions.landings(work) }
  for (seam, end) in @late_ends(landings) {
    if end is :first { landings[seam].first = none } else { landings[seam].last = none }
  }

  landings
}

fn Plan.sewn_again(self, limit: Limit) -> Work {
  completed_in = @completed_in()
  var work = Work.new(@quilt)
  sew_in_turn(edit work, completed_in, limit)
  work.set_landings(@landings_to_keep(work))

  starts = @steps.filter(step => step.action is :start(_))
  for sitting in starts.chunks_by(step => step.sitting) {
    var waiting = sitting.map(step => Move { seam: step.seam, action: step.action })
    loop {
      sew_in_turn(edit work, completed_in, limit)
      waiting.retain(move => work.can_start(move))
      if waiting.is_empty() { break }
      work.sew_sitting(waiting.first_items(limit))
    }
  }

  work
}

pub fn Plan.paced(take self, limit: Limit) -> Plan {
  if @steps.chunks_by(step => step.sitting).all(sitting => sitting.size <= limit) { return self }

  work = @sewn_again(limit)
  if not (work.is_done() and work.unit_of.all(unit => unit == work.unit_of[0])) {
    panic("the plan's own starts are enough to make the quilt top")
  }

  Plan { quilt: @quilt, steps: work.steps, landings: work.landings_then }
}
