// The reasons that a list of seams has no plan, and how they're put to the quilter.
import ./junctions
import ./sewing { Work }

pub type Obstacle =
  | backward_side(line: Int)
  | separate_pieces(one: Text, other: Text)
  | sides_already_joined(line: Int, left: Text, right: Text)
  | nothing_between(line: Int, one: Text, other: Text)
  | no_order(line: Int)
  | misfit(line: Int)

pub fn Obstacle.message(self) -> Text {
  match self {
    :backward_side(line) => "line {line}: list both sides of this seam from the same end"
    :separate_pieces(one, other) =>
      "no seams connect \"{one}\" with \"{other}\". Is a seam missing, or a name misspelled?"
    :sides_already_joined(line, left, right) =>
      "line {line}: other seams already join \"{left}\" to \"{right}\". List each straight seam "
        + "once, from end to end. Set-in (Y) seams can't be planned"
    :nothing_between(line, one, other) =>
      "line {line}: \"{one}\" and \"{other}\" are next to each other here, but no seam ends "
        + "between them. Is one missing, a name misspelled, or a side listed backward? "
        + "If three or more seams cross there, list only one as running through"
    :no_order(line) =>
      "line {line}: this seam's sides never become whole units, and no partial seam was found "
        + "that would help"
    :misfit(line) =>
      "line {line}: this seam doesn't fit with the others. Is a name wrong or out of order, "
        + "here or on a seam nearby?"
  }
}

// Explains why the work has stopped short.
pub fn obstacle_to(work: Work, names: [Text]) -> Obstacle {
  for index, seam in work.seams {
    if work.stages[index] is :unsewn and work.is_one_unit(seam.left + seam.right) {
      return :sides_already_joined(seam.line, names[seam.left[0]], names[seam.right[0]])
    }
  }

  if junctions.joint_without_a_seam(work) is some(joint) {
    (one, other) = joint.patches
    return :nothing_between(work.seams[joint.seam].line, names[one], names[other])
  }

  stuck = work.stages.find_where(stage => stage is not :sewn) else panic("the work is done")
  :no_order(work.seams[stuck].line)
}
