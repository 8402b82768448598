// A plan as a tree of lettered units. The letters are given out here, once, so that the written
// order and every page agree on them.
import unicode
import ./planning { Plan }
import ./quilt { Quilt, Seam }
import ./sewing { Action, Step }

// I and O are left out, because on a scrap of paper they look like 1 and 0.
const alphabet = "ABCDEFGHJKLMNPQRSTUVWXYZ"

pub table Kind | noun: Str {
  strip        | "strip"
  block        | "block"
  top          | "quilt top"
}

// What goes into a step: a patch, or the unit at this position in `Assembly.units`.
pub type Piece = patch(Size) | unit(Size)

// A step, and the unit that it makes.
pub data Unit {
  letter: Text,
  kind: Kind,
  sitting: Int,
  seam: Seam,
  action: Action,
  pieces: List<Piece>,   // There are two, or for a finish just one.
  open_seam_count: Int,  // how many of its seams have been started and not finished
}

// The units are in the order that they're sewn, so the last is the quilt top.
pub data Assembly { quilt: Quilt, units: List<Unit> }

// Counts A, B, … Z, AA, AB, and so on, from 0.
fn letter_at(position: Int) -> Text {
  digit = position % alphabet.size
  before = if position < alphabet.size { "" } else { letter_at(position / alphabet.size - 1) }
  "{before}{alphabet[digit..digit + 1]}"
}

// Skips any letter that's also the name of a patch.
fn letters(count: Size, patch_names: [Text]) -> List<Text> {
  taken = Set.of(patch_names.map(name => unicode.upper(name)))
  var found = List<Text>(), position = 0
  while found.size < count {
    letter = letter_at(position)
    if not taken.has(letter) { found.push(letter) }
    position += 1
  }

  found
}

// A strip is one patch wide, so it's made by joining patches and strips end to end. `seam_counts`
// has the seams that each patch is in so far, including this one.
fn makes_strip(seam: Seam, pieces: [Piece], earlier: [Unit], seam_counts: [Int]) -> Bool {
  has_block = pieces.any(piece => piece is :unit(at) and earlier[at].kind is :block)
  not has_block
    and [seam.left, seam.right].all(side => side.size == 1 and seam_counts[side[0]] <= 2)
}

fn open_seams_after(action: Action, pieces: [Piece], earlier: [Unit]) -> Int {
  before = pieces.sum(piece => if piece is :unit(at) { earlier[at].open_seam_count } else { 0 })
  match action {
    :whole => before
    :start(_) => before + 1
    :finish => before - 1
  }
}

fn pieces_of(step: Step, patch_count: Size) -> List<Piece> {
  joined: List<Size> = if step.action is :finish { [step.left] } else { [step.left, step.right] }
  joined.map(unit => if unit < patch_count {
    Piece.patch(unit)
  } else {
    Piece.unit(unit - patch_count)
  })
}

pub fn assemble(plan: Plan) -> Assembly {
  var units = List<Unit>(), seam_counts = List.filled(plan.quilt.patch_names.size, 0)
  for index, letter in letters(plan.steps.size, plan.quilt.patch_names) {
    step = plan.steps[index]
    seam = plan.quilt.seams[step.seam]
    pieces = pieces_of(step, plan.quilt.patch_names.size)
    for patch in seam.left + seam.right { seam_counts[patch] += 1 }

    kind: Kind = if index == plan.steps.size - 1 {
      :top
    } else if makes_strip(seam, pieces, units, seam_counts) {
      :strip
    } else {
      :block
    }

    open_seam_count = open_seams_after(step.action, pieces, units)
    units.push(Unit {
      letter,
      kind,
      sitting: step.sitting,
      seam,
      action: step.action,
      pieces,
      open_seam_count,
    })
  }

  Assembly { quilt: plan.quilt, units }
}
