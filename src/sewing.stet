// The work on the sewing table: which seams are sewn, which unit each patch is in, and what is
// ready to be sewn next.
import ./quilt { Quilt, Seam }

// A piece of work that can be picked up. The first units are the patches themselves, with their own
// numbers, and each step then makes the next one.
pub type Unit = Size

pub type Action = whole
pub type Stage = unsewn | sewn

// Something to do to a seam, which is given by its position in the quilt's list.
pub data Move { seam: Size, action: Action }

// A move that has been made, with the units that were on its two sides.
pub data Step { sitting: Int, seam: Size, action: Action, left: Unit, right: Unit }

pub type Work {
  pub readonly seams: List<Seam>,
  pub readonly stages: List<Stage>,  // by seam
  pub readonly unit_of: List<Unit>,  // by patch
  pub readonly steps: List<Step> = [],
  sitting_count: Int = 0,
}

pub fn Work.new(quilt: Quilt) -> Work {
  Work {
    seams: quilt.seams,
    stages: List.filled(quilt.seams.size, Stage.unsewn),
    unit_of: List.filled_by(quilt.patch_names.size, patch => patch),
  }
}

pub fn Work.is_done(self) -> Bool { @stages.all(stage => stage is :sewn) }

fn Work.is_one_unit(self, side: [Size]) -> Bool {
  side.all(patch => @unit_of[patch] == @unit_of[side[0]])
}

// The two units that a move picks up.
fn Work.units_for(self, move: Move) -> (Unit, Unit) {
  seam = @seams[move.seam]
  (@unit_of[seam.left[0]], @unit_of[seam.right[0]])
}

fn Work.is_ready(self, index: Size) -> Bool {
  seam = @seams[index]
  @stages[index] is :unsewn
    and @is_one_unit(seam.left)
    and @is_one_unit(seam.right)
    and @unit_of[seam.left[0]] != @unit_of[seam.right[0]]
}

pub fn Work.ready_moves(self) -> List<Move> {
  var moves = List<Move>()
  for seam in 0..@seams.size {
    if @is_ready(seam) { moves.push(Move { seam, action: :whole }) }
  }

  moves
}

// Keeps each move that touches no unit of an earlier one that was kept.
fn Work.independent(self, moves: [Move]) -> List<Move> {
  var kept = List<Move>(), in_use = Set<Unit>()
  for move in moves {
    (left, right) = @units_for(move)
    if in_use.has(left) or in_use.has(right) { continue }
    in_use.add(left)
    in_use.add(right)
    kept.push(move)
  }

  kept
}

// Makes as many of the moves as are independent, preferring the earlier ones.
pub fn Work.sew_sitting(edit self, moves: [Move]) {
  @sitting_count += 1
  var becomes = List.filled_by(@unit_of.size + @steps.size, unit => unit)
  for move in @independent(moves) {
    (left, right) = @units_for(move)
    made = @unit_of.size + @steps.size
    becomes[left] = made
    becomes[right] = made
    @stages[move.seam] = :sewn
    @steps.push(Step { sitting: @sitting_count, seam: move.seam, action: move.action, left, right })
  }

  for edit unit in @unit_of { unit = becomes[unit] }
}

// Sews sitting after sitting, until no seam is ready.
pub fn Work.sew_all_that_is_ready(edit self) {
  loop {
    moves = @ready_moves()
    if moves.is_empty() { return }
    @sew_sitting(moves)
  }
}
