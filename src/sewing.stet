// The work on the sewing table: which seams are sewn, which unit each patch is in, and what is
// ready to be sewn next.
import graph
import ./quilt { End, Quilt, Seam }

// A piece of work that can be picked up. The first units are the patches themselves, with their own
// numbers, and each step then makes the next one.
pub type Unit = Size

// A start only joins the two patches at one end, and leaves the rest of the seam open.
pub type Action = whole | start(End) | finish
pub type Stage = unsewn | started(End) | sewn

// The seams that a seam's two ends run into. An end at the edge of the quilt has none.
pub data Landings { first: Size? = none, last: Size? = none }

pub fn Landings.at(self, end: End) -> Size? {
  if end is :first { @first } else { @last }
}

// Something to do to a seam, which is given by its position in the quilt's list.
pub data Move { seam: Size, action: Action }

// A move that has been made, with the units that were on its two sides. For a finish, those
// are the same unit.
pub data Step { sitting: Int, seam: Size, action: Action, left: Unit, right: Unit }

pub type Work {
  pub readonly seams: List<Seam>,
  pub readonly stages: List<Stage>,       // by seam
  pub readonly landings: List<Landings>,  // by seam, as far as they're known
  pub readonly unit_of: List<Unit>,       // by patch
  pub readonly steps: List<Step> = [],
  sitting_count: Int = 0,
}

pub fn Work.new(quilt: Quilt) -> Work {
  Work {
    seams: quilt.seams,
    stages: List.filled(quilt.seams.size, Stage.unsewn),
    landings: List.filled(quilt.seams.size, Landings {}),
    unit_of: List.filled_by(quilt.patch_names.size, patch => patch),
  }
}

pub fn Work.set_landings(edit self, take landings: List<Landings>) { @landings = landings }

pub fn Work.is_done(self) -> Bool { @stages.all(stage => stage is :sewn) }

pub fn Work.has_open_seam(self) -> Bool { @stages.any(stage => stage is :started(_)) }

pub fn Work.units_at(self, seam: Size, end: End) -> (Unit, Unit) {
  (left, right) = @seams[seam].patches_at(end)
  (@unit_of[left], @unit_of[right])
}

pub fn Work.is_one_unit(self, patches: [Size]) -> Bool {
  patches.all(patch => @unit_of[patch] == @unit_of[patches[0]])
}

// The two units that a move picks up.
fn Work.units_for(self, move: Move) -> (Unit, Unit) {
  @units_at(move.seam, if move.action is :start(end) { end } else { :first })
}

// For each of a seam's ends that isn't sewn yet, the seam that it runs into, if any.
pub fn Work.loose_ends(self, seam: Size) -> List<Size?> {
  match @stages[seam] {
    :unsewn => [@landings[seam].first, @landings[seam].last]
    :started(end) => [@landings[seam].at(end.other())]
    :sewn => []
  }
}

// Leads from each seam to those that its loose ends run into.
pub fn Work.runs_into(self) -> graph.Graph {
  graph.Graph.filled_by(@seams.size, (edges, seam) => {
    for landing in @loose_ends(seam) {
      if landing is some(next) { edges.add(next) }
    }
  })
}

// A seam can't be sewn across another's loose end. Once a partial seam has been started, being in
// one unit doesn't show that, since two neighbors may be joined only by way of other patches.
fn Work.held_up_seams(self) -> List<Bool> {
  var is_held_up = List.filled(@seams.size, false)
  for seam in 0..@seams.size {
    for landing in @loose_ends(seam) {
      if landing is some(next) { is_held_up[next] = true }
    }
  }

  is_held_up
}

// The moves that would complete a seam. Finishes come first, so that no seam stays open for longer
// than it has to.
pub fn Work.ready_moves(self) -> List<Move> {
  is_held_up = @held_up_seams()
  var finishes = List<Move>(), wholes = List<Move>()
  for index, seam in @seams {
    if @stages[index] is :sewn or is_held_up[index] { continue }
    if not (@is_one_unit(seam.left) and @is_one_unit(seam.right)) { continue }

    if @stages[index] is :started(_) {
      finishes.push(Move { seam: index, action: :finish })
    } else if @unit_of[seam.left[0]] != @unit_of[seam.right[0]] {
      wholes.push(Move { seam: index, action: :whole })
    }
  }

  finishes + wholes
}

// Keeps each move that touches no unit of an earlier one that was kept.
fn Work.independent(self, moves: [Move]) -> List<Move> {
  var kept = List<Move>(), in_use = Set<Unit>()
  for move in moves {
    (left, right) = @units_for(move)
    if in_use.has(left) or in_use.has(right) { continue }
    in_use.add(left)
    in_use.add(right)
    kept.push(move)
  }

  kept
}

// Makes as many of the moves as are independent, preferring the earlier ones.
pub fn Work.sew_sitting(edit self, moves: [Move]) {
  @sitting_count += 1
  var becomes = List.filled_by(@unit_of.size + @steps.size, unit => unit)
  for move in @independent(moves) {
    (left, right) = @units_for(move)
    made = @unit_of.size + @steps.size
    becomes[left] = made
    becomes[right] = made
    @stages[move.seam] = if move.action is :start(end) { :started(end) } else { :sewn }
    @steps.push(Step { sitting: @sitting_count, seam: move.seam, action: move.action, left, right })
  }

  for edit unit in @unit_of { unit = becomes[unit] }
}

// Sews sitting after sitting, until no seam is ready.
pub fn Work.sew_all_that_is_ready(edit self) {
  loop {
    moves = @ready_moves()
    if moves.is_empty() { return }
    @sew_sitting(moves)
  }
}
