// The work on the sewing table: which seams are sewn, which unit each patch is in, and what is
// ready to be sewn next.
import graph
import ./quilt { End, Quilt, Seam }
import ./rules { Table, are_apart, finishes_follow_starts, has_reached, stage_after, unit_after }

// A piece of work that can be picked up. The first units are the patches themselves, with their own
// numbers, and each step then makes the next one.
pub type UnitId = Size

// A start only joins the two patches at one end, and leaves the rest of the seam open.
pub type Action = whole | start(End) | finish
pub type Stage = unsewn | started(End) | sewn

// The seams that a seam's two ends run into. An end at the edge of the quilt has none.
pub data Landings { first: Size? = none, last: Size? = none }

pub fn Landings.at(self, end: End) -> Size? {
  if end is :first { @first } else { @last }
}

// Something to do to a seam, which is given by its position in the quilt's list.
pub data Move { seam: Size, action: Action }

// A move that has been made, with the units that were on its two sides. For a finish, those
// are the same unit.
pub data Step { sitting: Int, seam: Size, action: Action, left: UnitId, right: UnitId }

pub type Work {
  pub readonly seams: List<Seam>,
  pub readonly stages: List<Stage>,       // by seam
  pub readonly landings: List<Landings>,  // by seam, as far as they're known
  pub readonly unit_of: List<UnitId>,     // by patch
  pub readonly steps: List<Step> = [],
  sitting_count: Int = 0,
  pub readonly landings_then: ProofOnly<List<List<Landings>>> = proof_only([]),  // by sitting
}
  claim @stages.size == @seams.size and @landings.size == @seams.size
  claim @landings_then.size == @sitting_count
  claim every step in @steps { 1 <= step.sitting <= @sitting_count }

  // What's kept track of is what the steps would give.
  claim every patch, unit in @unit_of { unit == unit_after(@steps, @unit_of.size, patch) }
  claim every seam, stage in @stages { stage == stage_after(@steps, seam) }
  claim every seam, stage in @stages { has_reached(@steps, seam, stage) }

  // The steps so far have kept the rules.
  claim finishes_follow_starts(@steps)
  claim rules.every_step_is_allowed(@seams, @unit_of.size, @steps, @landings_then)
  claim rules.sittings_are_independent(@steps)
  claim rules.steps_join_units(@seams, @unit_of.size, @steps)

pub spec fn Work.table(self) -> Table {
  Table { seams: @seams, patch_count: @unit_of.size, done: @steps, landings: @landings }
}

pub fn Work.new(quilt: Quilt) -> Work {
  Work {
    seams: quilt.seams,
    stages: List.filled(quilt.seams.size, Stage.unsewn),
    landings: List.filled(quilt.seams.size, Landings {}),
    unit_of: List.filled_by(quilt.patch_names.size, patch => patch),
  }
}

pub fn Work.set_landings(edit self, take landings: List<Landings>) {
  require landings.size == @seams.size

  @landings = landings
}

pub fn Work.is_done(self) -> Bool { @stages.all(stage => stage is :sewn) }

pub fn Work.has_open_seam(self) -> Bool { @stages.any(stage => stage is :started(_)) }

pub fn Work.units_at(self, seam: Size, end: End) -> (UnitId, UnitId) {
  (left, right) = @seams[seam].patches_at(end)
  (@unit_of[left], @unit_of[right])
}

pub fn Work.is_one_unit(self, patches: [Size]) -> Bool {
  patches.all(patch => @unit_of[patch] == @unit_of[patches[0]])
}

// For each of a seam's ends that isn't sewn yet, the seam that it runs into, if any.
pub fn Work.loose_ends(self, seam: Size) -> List<Size?> {
  match @stages[seam] {
    :unsewn => [@landings[seam].first, @landings[seam].last]
    :started(end) => [@landings[seam].at(end.other())]
    :sewn => []
  }
}

// Leads from each seam to those that its loose ends run into.
pub fn Work.runs_into(self) -> graph.Graph {
  graph.Graph.filled_by(@seams.size, (edges, seam) => {
    for landing in @loose_ends(seam) {
      if landing is some(next) { edges.add(next) }
    }
  })
}

// A seam can't be sewn across another's loose end. Once a partial seam has been started, being in
// one unit doesn't show that, since two neighbors may be joined only by way of other patches.
fn Work.held_up_seams(self) -> List<Bool> {
  claim result.size == @seams.size
  claim every seam, is_held in result { is_held == @table().has_loose_end_on(seam) }

  var is_held_up = List.filled(@seams.size, false)
  for seam in 0..@seams.size {
    for landing in @loose_ends(seam) {
      if landing is some(next) { is_held_up[next] = true }
    }
  }

  is_held_up
}

// The moves that would complete a seam. Finishes come first, so that no seam stays open for longer
// than it has to.
pub fn Work.ready_moves(self) -> List<Move> {
  claim every move in result { @table().allows(move.seam, move.action) }
  claim every move in result { move.action is not :start(_) }
  claim if result.is_empty() { @table().has_nothing_ready() }

  is_held_up = @held_up_seams()
  var finishes = List<Move>(), wholes = List<Move>()
  for index, seam in @seams {
    if @stages[index] is :sewn or is_held_up[index] { continue }
    if not (@is_one_unit(seam.left) and @is_one_unit(seam.right)) { continue }

    if @stages[index] is :started(_) {
      finishes.push(Move { seam: index, action: :finish })
    } else if @unit_of[seam.left[0]] != @unit_of[seam.right[0]] {
      wholes.push(Move { seam: index, action: :whole })
    }
  }

  finishes + wholes
}

// Whether a move is a start that could be made once no seam is ready.
pub fn Work.can_start(self, move: Move) -> Bool {
  claim if result and @table().has_nothing_ready() { @table().allows(move.seam, move.action) }

  :start(end) = move.action else return false
  (left, right) = @units_at(move.seam, end)
  @stages[move.seam] is :unsewn and left != right
}

// The step that a move would be in the next sitting.
fn Work.step_for(self, move: Move) -> Step {
  (left, right) = @units_at(move.seam, if move.action is :start(end) { end } else { :first })
  Step { sitting: @sitting_count + 1, seam: move.seam, action: move.action, left, right }
}

// Takes each move that touches neither the seam nor a unit of one that's already been taken.
fn Work.next_sitting(self, moves: [Move]) -> List<Step> {
  proved require every move in moves { @table().allows(move.seam, move.action) }
  claim every step in result {
    @table().allows(step.seam, step.action) and step.sitting == @sitting_count + 1
  }

  claim every step in result { @table().is_in_hand(step) }
  claim every step in result {
    moves.any(move => move.seam == step.seam and move.action == step.action)
  }

  claim result.size <= moves.size
  claim every later in 0..result.size {
    every earlier in 0..later { are_apart(result[earlier], result[later]) }
  }

  var steps = List<Step>(), units = Set<UnitId>(), seams = Set<Size>()
  for move in moves {
    invariant every step in steps {
      seams.has(step.seam) and units.has(step.left) and units.has(step.right)
    }

    step = @step_for(move)
    if units.has(step.left) or units.has(step.right) or seams.has(step.seam) { continue }
    units.add(step.left)
    units.add(step.right)
    seams.add(step.seam)
    steps.push(step)
  }

  steps
}

// Makes as many of the moves as are independent, preferring the earlier ones. Every step of a plan
// is made here.
pub fn Work.sew_sitting(edit self, moves: [Move]) {
  proved require every move in moves { @table().allows(move.seam, move.action) }
  claim @seams == old @seams and @unit_of.size == (old @unit_of).size
  claim @steps == old @steps + (old self).next_sitting(moves)

  sitting = @next_sitting(moves)
  @sitting_count += 1
  @landings_then = proof_only(@landings_then + [@landings])
  spec first_made = @unit_of.size + @steps.size
  prove every unit in @unit_of { unit < first_made }
  prove every step in sitting { step.left < first_made and step.right < first_made }
  prove every step in sitting { (step.left == step.right) == (step.action is :finish) } by {
    rules.a_start_joins_its_end((old self).table(), step.seam)
  }

  var becomes = List.filled_by(@unit_of.size + @steps.size, unit => unit)
  for done, step in sitting {
    invariant @steps == old @steps + sitting[..done]
    invariant @stages.size == @seams.size
    invariant every seam, stage in @stages { has_reached(@steps, seam, stage) }
    invariant every seam, stage in @stages { stage == stage_after(@steps, seam) }
    invariant rules.steps_join_units(@seams, @unit_of.size, @steps)
    invariant finishes_follow_starts(@steps)
    invariant every at in done..sitting.size {
      @stages[sitting[at].seam] == (old @stages)[sitting[at].seam]
    }

    invariant becomes.size == first_made
    invariant every unit, next in becomes { next == unit or next >= first_made }
    invariant every at in done..sitting.size {
      becomes[sitting[at].left] == sitting[at].left
        and becomes[sitting[at].right] == sitting[at].right
    }

    invariant every patch, unit in @unit_of {
      becomes[unit] == unit_after(@steps, @unit_of.size, patch)
    }

    made = @unit_of.size + @steps.size
    becomes[step.left] = made
    becomes[step.right] = made
    @stages[step.seam] = if step.action is :start(end) { :started(end) } else { :sewn }
    @steps.push(step)
  }

  for edit unit in @unit_of { unit = becomes[unit] }
  proof rules.one_more_sitting((old self).table(), old @landings_then, sitting)
}

// Sews one sitting, of no more than the first `limit` moves.
pub fn Work.sew_first(edit self, moves: [Move], limit: Int) {
  require limit >= 0
  proved require every move in moves { @table().allows(move.seam, move.action) }
  claim @seams == old @seams and @unit_of.size == (old @unit_of).size
  claim (old @steps).is_prefix_of(@steps)
  claim every step in @steps[(old @steps).size..] {
    moves.any(move => move.seam == step.seam and move.action == step.action)
  }

  claim if rules.no_sitting_is_over(old @steps, limit) { rules.no_sitting_is_over(@steps, limit) }

  @sew_sitting(moves.first_items(limit))
}

// Sews sitting after sitting, until no seam is ready.
pub fn Work.sew_all_that_is_ready(edit self) {
  claim @seams == old @seams and @landings == old @landings and @unit_of.size == (old @unit_of).size
  claim (old @steps).is_prefix_of(@steps)
  claim every step in @steps[(old @steps).size..] { step.action is not :start(_) }
  claim @table().has_nothing_ready()

  loop {
    moves = @ready_moves()
    if moves.is_empty() { return }
    @sew_sitting(moves)
  }
}

// The work when it first comes to a stop. Either it's done, or the seams that are left cross or
// wait for each other.
pub fn whole_seams_sewn(quilt: Quilt) -> Work {
  claim result.seams == quilt.seams and result.unit_of.size == quilt.patch_names.size
  claim rules.run_out_of_whole_seams(quilt.seams, quilt.patch_names.size, result.steps)

  var work = Work.new(quilt)
  work.sew_all_that_is_ready()
  work
}
