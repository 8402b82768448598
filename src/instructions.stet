// Puts the order of sewing into words.
import ./assembly { Assembly, Piece, Unit, called }
import ./quilt { End, Side }

// One thing to tick off. Each sentence goes on a line of its own.
pub data Instruction {
  unit: Size,  // the position of the unit that it makes
  is_partial: Bool,
  sentences: List<Text>,
}

pub data Sitting { number: Int, instructions: List<Instruction> }

fn patch_name(assembly: Assembly, patch: Size) -> Text { "\"{assembly.quilt.patch_names[patch]}\"" }

fn unit_name(unit: Unit) -> Text {
  if unit.kind is :top { "the quilt top, {unit.letter}" } else { called(unit.kind, unit.letter) }
}

fn piece_name(assembly: Assembly, piece: Piece) -> Text {
  match piece {
    :patch(patch) => patch_name(assembly, patch)
    :unit(at) => unit_name(assembly.units[at])
  }
}

fn end_names(assembly: Assembly, side: Side) -> (Text, Text) {
  (patch_name(assembly, side[0]), patch_name(assembly, side[side.size - 1]))
}

// Says which edges go together. It only names the patches at the ends, however long the seam is.
fn how_to_match(assembly: Assembly, unit: Unit) -> Text {
  (left_first, left_last) = end_names(assembly, unit.seam.left)
  (right_first, right_last) = end_names(assembly, unit.seam.right)
  match (unit.seam.left.size, unit.seam.right.size) {
    (1, 1) => "{left_first} meets {right_first}."
    (1, _) => "{left_first} runs from {right_first} to {right_last}."
    (_, 1) => "{right_first} runs from {left_first} to {left_last}."
    else => "Match {left_first} with {right_first}, and {left_last} with {right_last}."
  }
}

// The quilter finds the right end by the patch that will come next along the seam.
fn how_to_start(assembly: Assembly, unit: Unit, end: End) -> Text {
  (left, right) = unit.seam.patches_at(end)
  longer = if unit.seam.left.size > 1 { unit.seam.left } else { unit.seam.right }
  next = longer[if end is :first { 1 } else { longer.size - 2 }]
  "Line up {patch_name(assembly, left)} with {patch_name(assembly, right)} at the end away from "
    + "{patch_name(assembly, next)}."
}

fn instruction_for(assembly: Assembly, at: Size) -> Instruction {
  unit = assembly.units[at]
  pieces = unit.pieces.map(piece => piece_name(assembly, piece)).join(" to ")
  (seam, made) = (unit.seam.label(), unit_name(unit))
  var sentences = List<Text>()
  match unit.action {
    :whole => {
      sentences.push("Seam {seam}: sew {pieces} to make {made}.")
      if unit.pieces.any(piece => piece is :unit(_)) {
        sentences.push(how_to_match(assembly, unit))
      }
    }
    :start(end) => {
      sentences.push("START partial seam {seam}: sew {pieces}, part way, to make {made}.")
      sentences.push(how_to_start(assembly, unit, end))
      sentences.push("Sew from there, and stop halfway along the shorter patch.")
    }
    :finish => {
      sentences.push("FINISH partial seam {seam}: close it in {pieces} to make {made}.")
      sentences.push(how_to_match(assembly, unit))
      sentences.push("Sew on from where you stopped.")
    }
  }

  Instruction { unit: at, is_partial: unit.action is not :whole, sentences }
}

pub fn sittings(assembly: Assembly) -> List<Sitting> {
  steps = List.filled_by(assembly.units.size, at => instruction_for(assembly, at))
  steps.chunks_by(step => assembly.units[step.unit].sitting).map(chunk => {
    Sitting { number: assembly.units[chunk[0].unit].sitting, instructions: copy chunk }
  })
}

fn totals(assembly: Assembly) -> Text {
  patches = assembly.quilt.patch_names.size.with_noun("patch", "patches")
  seams = assembly.quilt.seams.size.with_noun("seam", "seams")
  partial_count = assembly.units.count(unit => unit.action is :start(_))
  partial = if partial_count > 0 { " ({partial_count.with_commas()} partial)" } else { "" }
  sitting_count = assembly.units[assembly.units.size - 1].sitting
  "{patches}, {seams}{partial}, {sitting_count.with_noun("sitting", "sittings")}."
}

// The sentences that come before the first sitting.
pub fn summary(assembly: Assembly) -> List<Text> {
  divided =
    assembly.quilt.seams.first_where(seam => seam.part is not none) else return [totals(assembly)]
  [
    totals(assembly),
    "Where two seams cross, one is sewn as shorter seams, such as {divided.number}.1 and {divided.number}.2.",
  ]
}

pub fn plain_text(assembly: Assembly) -> Text {
  var text = "{assembly.quilt.title}\n{summary(assembly).join("\n")}\n"
  for sitting in sittings(assembly) {
    text.add("\nSitting {sitting.number}\n")
    for instruction in sitting.instructions {
      text.add("[ ] {instruction.sentences.join("\n    ")}\n")
    }
  }

  text
}
