// The reasons that what was typed can't be read, and how they're put to the quilter.
pub type Mistake =
  // in a list of seams
  | no_seams
  | not_two_sides(line: Int)
  | missing_name(line: Int)
  | repeated_patch(line: Int, name: Text)
  // in a layout
  | before_layout(line: Int)
  | no_rows(line: Int)
  | wrong_length(line: Int, length: Int, first_length: Int)
  | tab(line: Int, before: Text, after: Text)
  | semicolon(line: Int)
  | missing_square_name(line: Int)
  | two_cuts(line: Int, square: Text)
  | bar(line: Int, name: Text)
  | hash(line: Int, name: Text)
  // in either
  | second_title(line: Int)
  | control_character(line: Int)
  | note_or_seam(line: Int)

pub fn Mistake.message(self) -> Text {
  match self {
    :no_seams => "there are no seams in the list. Write one on each line, as in: apron | tie, scarf"
    :not_two_sides(line) =>
      "line {line}: a seam needs one | between its two sides, as in: apron | tie, scarf"
    :missing_name(line) => "line {line}: a patch's name is missing beside a comma or the |"
    :repeated_patch(line, name) =>
      "line {line}: \"{name}\" is in this seam twice. Give each patch a name of its own"

    :before_layout(line) =>
      "line {line}: only the title and notes can come before layout:. Give either seams or rows"
    :no_rows(line) =>
      "line {line}: there are no rows after layout:. Write one on each line, as in: apron, tie"
    :wrong_length(line, length, first_length) =>
      "line {line}: this row has {length.with_noun("square", "squares")}, and the first row has "
        + first_length.with_commas()
    :tab(line, before, after) =>
      "line {line}: there's a tab between \"{before}\" and \"{after}\". Put commas between the "
        + "squares"
    :semicolon(line) =>
      "line {line}: this row has a semicolon and no comma. Put commas between the squares"
    :missing_square_name(line) => "line {line}: a patch's name is missing beside a comma or a cut"
    :two_cuts(line, square) => "line {line}: a square can only have one cut, unlike \"{square}\""
    :bar(line, name) =>
      "line {line}: \"{name}\" has a | in it. A layout has no seams, only commas between squares"
    :hash(line, name) =>
      "line {line}: a name can't begin with #, as \"{name}\" does. Notes go before layout:"

    :second_title(line) => "line {line}: the quilt already has a title"
    :control_character(line) => "line {line}: there's a character here that can't be printed"
    :note_or_seam(line) =>
      "line {line}: is this a note or a seam? If it's a note, begin it with ##. If it's a seam, "
        + "rename its first patch, so that it doesn't begin with #"
  }
}
