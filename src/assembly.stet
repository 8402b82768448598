// A plan as a tree of lettered units. The letters are given out here, once, so that the written
// order and every page agree on them.
part proofs/assembly

import ./naming { patch_key }
import ./planning { Plan }
import ./quilt { Quilt, Seam }
import ./rules { unit_after }
import ./sewing { Action, Step }

// I and O are left out, because on a scrap of paper they look like 1 and 0.
const alphabet = "ABCDEFGHJKLMNPQRSTUVWXYZ"

pub table Kind | noun: Str {
  strip        | "strip"
  block        | "block"
  top          | "quilt top"
}

// What goes into a step: a patch, or the unit at this position in `Assembly.units`.
pub type Piece = patch(Size) | unit(Size)

// A step, and the unit that it makes.
pub data Unit {
  letter: Text,
  kind: Kind,
  sitting: Int,
  seam: Seam,
  action: Action,
  pieces: List<Piece>,   // There are two, or for a finish just one.
  open_seam_count: Int,  // how many of its seams have been started and not finished
}

// The units are in the order that they're sewn, so the last is the quilt top.
pub type Assembly { pub readonly quilt: Quilt, pub readonly units: List<Unit> }
  claim every later in 0..@units.size {
    every earlier in 0..later { @units[earlier].letter != @units[later].letter }
  }

  // No strip or block is called what a patch is, and no patch's name is a unit's letter.
  claim every unit in @units {
    not is_a_name(unit.letter, @quilt.patch_names)
      and (unit.kind is :top or not is_a_name(called(unit.kind, unit.letter), @quilt.patch_names))
  }

  // Following the branches back from the top leads to each patch exactly once.
  claim @units.is_empty() or every patch in 0..@quilt.patch_names.size {
    times_in(@units, :unit(@units.size - 1), patch) == 1
  }

// What a strip or a block is called.
pub fn called(kind: Kind, letter: Str) -> Text { "{kind.noun} {letter}" }

spec fn is_a_name(words: Str, patch_names: [Text]) -> Bool {
  any name in patch_names { patch_key(name) == patch_key(words) }
}

// How many times a patch is reached by following the branches back from a piece.
spec fn times_in(units: [Unit], piece: Piece, patch: Int) -> Int {
  decreases units.size

  match piece {
    :patch(own) => if own == patch { 1 } else { 0 }
    :unit(at) => if at < units.size {
      units[at].pieces.sum(inner => times_in(units[..at], inner, patch))
    } else {
      0
    }
  }
}

spec fn Piece.stands_for(self, unit: Int, patch_count: Int) -> Bool {
  match self {
    :patch(patch) => patch == unit and patch < patch_count
    :unit(at) => patch_count + at == unit
  }
}

spec fn Unit.is_made_by(self, step: Step, quilt: Quilt) -> Bool {
  patch_count = quilt.patch_names.size
  @sitting == step.sitting
    and quilt.seams.get(step.seam) == @seam
    and @action == step.action
    and @pieces.size == (if step.action is :finish { 1 } else { 2 })
    and @pieces[0].stands_for(step.left, patch_count)
    and (step.action is :finish or @pieces[1].stands_for(step.right, patch_count))
}

spec fn are_made_by(units: [Unit], steps: [Step], quilt: Quilt) -> Bool {
  units.size == steps.size and every at, unit in units { unit.is_made_by(steps[at], quilt) }
}

// Reads a letter back as a number. No two positions can then have the same one.
spec fn position_of(letter: [u8]) -> Int {
  last = letter.last() else return -1
  digit = last - 'A' - (if last > 'O' { 2 } else if last > 'I' { 1 } else { 0 })
  (position_of(letter[..letter.size - 1]) + 1) * alphabet.size + digit
}

// Counts A, B, … Z, AA, AB, and so on, from 0.
fn letter_at(position: Size) -> Text {
  claim position_of(result.bytes) == position

  digit = position % alphabet.size
  before = if position < alphabet.size { "" } else { letter_at(position / alphabet.size - 1) }
  "{before}{alphabet[digit..digit + 1]}"
}

// Skips any letter that's the name of a patch, by itself or as a strip's or a block's.
fn letters(count: Size, patch_names: [Text]) -> List<Text> {
  claim result.size == count
  claim every later in 0..result.size {
    every earlier in 0..later { result[earlier] != result[later] }
  }

  claim every letter in result {
    not is_a_name(letter, patch_names)
      and not is_a_name(called(:strip, letter), patch_names)
      and not is_a_name(called(:block, letter), patch_names)
  }

  taken = Set.of(patch_names.map(name => patch_key(name)))
  var found = List<Text>(), position = 0
  while found.size < count {
    invariant every earlier in found { position_of(earlier.bytes) < position }

    letter = letter_at(position)
    is_taken = taken.has(patch_key(letter))
      or taken.has(patch_key(called(:strip, letter)))
      or taken.has(patch_key(called(:block, letter)))
    if not is_taken { found.push(letter) }
    position += 1
  }

  found
}

// A strip is one patch wide, so it's made by joining patches and strips end to end. `seam_counts`
// has the seams that each patch is in so far, including this one.
fn makes_strip(seam: Seam, pieces: [Piece], earlier: [Unit], seam_counts: [Int]) -> Bool {
  has_block = pieces.any(piece => piece is :unit(at) and earlier[at].kind is :block)
  not has_block
    and [seam.left, seam.right].all(side => side.size == 1 and seam_counts[side[0]] <= 2)
}

fn open_seams_after(action: Action, pieces: [Piece], earlier: [Unit]) -> Int {
  before = pieces.sum(piece => if piece is :unit(at) { earlier[at].open_seam_count } else { 0 })
  match action {
    :whole => before
    :start(_) => before + 1
    :finish => before - 1
  }
}

fn pieces_of(step: Step, patch_count: Size) -> List<Piece> {
  joined: List<Size> = if step.action is :finish { [step.left] } else { [step.left, step.right] }
  joined.map(unit => if unit < patch_count {
    Piece.patch(unit)
  } else {
    Piece.unit(unit - patch_count)
  })
}

pub fn assemble(plan: Plan) -> Assembly {
  claim result.quilt == plan.quilt and are_made_by(result.units, plan.steps, plan.quilt)

  var units = List<Unit>(), seam_counts = List.filled(plan.quilt.patch_names.size, 0)
  all_letters = letters(plan.steps.size, plan.quilt.patch_names)
  for index, letter in all_letters {
    invariant every at, unit in units { unit.letter == all_letters[at] }
    invariant units.size == index
      and every at, unit in units { unit.is_made_by(plan.steps[at], plan.quilt) }

    step = plan.steps[index]
    seam = plan.quilt.seams[step.seam]
    pieces = pieces_of(step, plan.quilt.patch_names.size)
    for patch in seam.left + seam.right { seam_counts[patch] += 1 }

    kind: Kind = if index == plan.steps.size - 1 {
      :top
    } else if makes_strip(seam, pieces, units, seam_counts) {
      :strip
    } else {
      :block
    }

    open_seam_count = open_seams_after(step.action, pieces, units)
    units.push(Unit {
      letter,
      kind,
      sitting: step.sitting,
      seam,
      action: step.action,
      pieces,
      open_seam_count,
    })
  }

  prove every patch in 0..plan.quilt.patch_names.size {
    if units.size > 0 { times_in(units, :unit(units.size - 1), patch) == 1 }
  } by {
    step = plan.steps[units.size - 1]
    (member, _) = rules.patches_at(plan.quilt.seams[step.seam], step.action)
    piece_has_its_patches(plan.quilt, plan.steps, units, :unit(units.size - 1), member, patch)
  }

  Assembly { quilt: plan.quilt, units }
}
