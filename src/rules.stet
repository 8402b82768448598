// The rules that a plan has to keep, as terms for claims. They go by the plan's own steps, and not
// by what the code kept track of while it made them. None of this is in the built program.
import ./quilt { End, Seam, Side }
import ./sewing { Action, Landings, Stage, Step }

spec fn whole_count(steps: [Step], seam: Int) -> Int {
  steps.count(step => step.seam == seam and step.action is :whole)
}

spec fn start_count(steps: [Step], seam: Int) -> Int {
  steps.count(step => step.seam == seam and step.action is :start(_))
}

spec fn finish_count(steps: [Step], seam: Int) -> Int {
  steps.count(step => step.seam == seam and step.action is :finish)
}

// A sewn seam was sewn whole once, or else it was started once and finished once.
pub spec fn has_reached(steps: [Step], seam: Int, stage: Stage) -> Bool {
  counts = (whole_count(steps, seam), start_count(steps, seam), finish_count(steps, seam))
  match stage {
    :unsewn => counts == (0, 0, 0)
    :started(_) => counts == (0, 1, 0)
    :sewn => counts == (1, 0, 0) or counts == (0, 1, 1)
  }
}

pub spec fn is_started_before(steps: [Step], seam: Int, sitting: Int) -> Bool {
  any step in steps {
    step.seam == seam and step.action is :start(_) and step.sitting < sitting
  }
}

pub spec fn finishes_follow_starts(steps: [Step]) -> Bool {
  every step in steps {
    if step.action is :finish { is_started_before(steps, step.seam, step.sitting) }
  }
}

// The unit that a patch is in after some steps. This goes by the steps alone: each makes a new unit
// of all that was in the units it picked up, and leaves every other patch where it was.
pub spec fn unit_after(steps: [Step], patch_count: Int, patch: Int) -> Int {
  claim if patch < patch_count { result < patch_count + steps.size }

  last = steps.last() else return patch
  before = unit_after(steps[..steps.size - 1], patch_count, patch)
  if before == last.left or before == last.right { patch_count + steps.size - 1 } else { before }
}

pub spec fn stage_after(steps: [Step], seam: Int) -> Stage {
  last = steps.last() else return :unsewn
  if last.seam != seam { return stage_after(steps[..steps.size - 1], seam) }
  if last.action is :start(end) { :started(end) } else { :sewn }
}

// The sewing table as a sitting begins.
pub spec data Table {
  seams: List<Seam>,
  patch_count: Int,
  done: List<Step>,
  landings: List<Landings>,  // by seam, as far as they were known
}

pub spec fn Table.unit_of(self, patch: Int) -> Int { unit_after(@done, @patch_count, patch) }

pub spec fn Table.stage_of(self, seam: Int) -> Stage { stage_after(@done, seam) }

spec fn Table.is_whole(self, side: [Size]) -> Bool {
  every patch in side { @unit_of(patch) == @unit_of(side[0]) }
}

pub spec fn Table.has_loose_end_on(self, seam: Int) -> Bool {
  any other, landings in @landings {
    (landings.first == seam and @stage_of(other) is :unsewn | :started(:last))
      or (landings.last == seam and @stage_of(other) is :unsewn | :started(:first))
  }
}

// Whether a seam could be completed now.
spec fn Table.is_ready(self, seam: Int) -> Bool {
  Seam { left, right, .. } = @seams.get(seam) else return false
  @stage_of(seam) is not :sewn
    and @is_whole(left)
    and @is_whole(right)
    and (@stage_of(seam) is :started(_) or @unit_of(left[0]) != @unit_of(right[0]))
    and not @has_loose_end_on(seam)
}

pub spec fn Table.has_nothing_ready(self) -> Bool {
  every seam in 0..@seams.size { not @is_ready(seam) }
}

// Whether the two patches at one end of a seam are in the same unit.
pub spec fn Table.is_joined_at(self, seam: Int, end: End) -> Bool {
  Seam { left, right, .. } = @seams.get(seam) else return false
  @unit_of(patch_at(left, end)) == @unit_of(patch_at(right, end))
}

spec fn patch_at(side: Side, end: End) -> Size {
  side[if end is :first { 0 } else { side.size - 1 }]
}

// The rules for each move of a sitting, judged as the sitting begins.
pub spec fn Table.allows(self, seam: Size, action: Action) -> Bool {
  seam < @seams.size and match action {
    :whole => @stage_of(seam) is :unsewn and @is_ready(seam)
    :start(end) =>
      @stage_of(seam) is :unsewn and not @is_joined_at(seam, end) and @has_nothing_ready()
    :finish => @stage_of(seam) is :started(_) and @is_ready(seam)
  }
}

// The two patches where the sewing begins.
pub spec fn patches_at(seam: Seam, action: Action) -> (Size, Size) {
  end: End = if action is :start(:last) { :last } else { :first }
  (patch_at(seam.left, end), patch_at(seam.right, end))
}

// Whether a step names the units that hold the patches where its sewing begins.
pub spec fn Table.is_in_hand(self, step: Step) -> Bool {
  seam = @seams.get(step.seam) else return false
  (left, right) = patches_at(seam, step.action)
  left < @patch_count
    and right < @patch_count
    and @unit_of(left) == step.left
    and @unit_of(right) == step.right
}

// Each step picks up units that are still on the table: two of them, or for a finish just one.
pub spec fn steps_join_units(seams: [Seam], patch_count: Int, steps: [Step]) -> Bool {
  last = steps.last() else return true
  done = steps[..steps.size - 1]
  steps_join_units(seams, patch_count, done)
    and Table { seams, patch_count, done, landings: [] }.is_in_hand(last)
    and (last.left == last.right) == (last.action is :finish)
}

pub spec fn are_apart(one: Step, other: Step) -> Bool {
  one.seam != other.seam
    and one.left != other.left
    and one.left != other.right
    and one.right != other.left
    and one.right != other.right
}

// The sittings are in order, and no two steps of one touch the same seam or unit.
pub spec fn sittings_are_independent(steps: [Step]) -> Bool {
  every later in 0..steps.size {
    every earlier in 0..later {
      steps[earlier].sitting < steps[later].sitting
        or (steps[earlier].sitting == steps[later].sitting
          and are_apart(steps[earlier], steps[later]))
    }
  }
}

pub spec fn no_sitting_is_over(steps: [Step], limit: Int) -> Bool {
  every sitting: Int { steps.count(step => step.sitting == sitting) <= limit }
}

// Whether each seam that's started is started in the other steps too, and at the same end.
pub spec fn starts_are_among(steps: [Step], others: [Step]) -> Bool {
  every step in steps {
    if step.action is :start(_) {
      any other in others { other.seam == step.seam and other.action == step.action }
    }
  }
}

// Whether the table allowed each step when its sitting began. `landings` is by sitting.
pub spec fn every_step_is_allowed(
  seams: [Seam],
  patch_count: Int,
  steps: [Step],
  landings: [List<Landings>],
) -> Bool {
  every step in steps {
    done = steps.filter(other => other.sitting < step.sitting)
    table = Table { seams, patch_count, done, landings: landings.get(step.sitting - 1) else [] }
    table.allows(step.seam, step.action) and table.is_in_hand(step)
  }
}

// Whether these steps start no seam, and leave none whose sides are whole units.
pub spec fn run_out_of_whole_seams(seams: [Seam], patch_count: Int, done: [Step]) -> Bool {
  not done.any(step => step.action is :start(_))
    and Table { seams, patch_count, done, landings: [] }.has_nothing_ready()
}

// An end that was wrongly taken to run into a seam could excuse an early start. This rule about the
// first start leaves the landings out of it.
pub spec fn whole_seams_come_first(seams: [Seam], patch_count: Int, steps: [Step]) -> Bool {
  any count in 0..steps.size + 1 { run_out_of_whole_seams(seams, patch_count, steps[..count]) }
}

pub proof fn a_start_joins_its_end(table: Table, seam: Int) {
  require steps_join_units(table.seams, table.patch_count, table.done)
  decreases table.done.size
  claim if table.stage_of(seam) is :started(end) { table.is_joined_at(seam, end) }

  if table.done.size > 0 {
    a_start_joins_its_end(Table { ..table, done: table.done[..table.done.size - 1] }, seam)
  }
}

pub proof fn one_more_sitting(table: Table, landings: [List<Landings>], sitting: [Step]) {
  require every_step_is_allowed(table.seams, table.patch_count, table.done, landings)
  require every step in table.done { 1 <= step.sitting <= landings.size }
  require every step in sitting {
    step.sitting == landings.size + 1
      and table.allows(step.seam, step.action)
      and table.is_in_hand(step)
  }

  claim every_step_is_allowed(
    table.seams,
    table.patch_count,
    table.done + sitting,
    landings + [table.landings],
  )

  prove every step in table.done {
    (table.done + sitting).filter(other => other.sitting < step.sitting)
      == table.done.filter(other => other.sitting < step.sitting)
  }
}
