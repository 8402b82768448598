import ./typing

pub fn laid_out(text: Str) -> Layout {
  lines = typing.lines_of(text)
  Layout.of(rows.parse(lines, rows.find_layout(lines) else panic("it's a layout")))
}

// The patches' names, or the message if the rows are refused. The first row is on line 2.
fn patches_in(text: Str) -> Text {
  layout = laid_out("layout:\n{text}") catch Mistake(mistake) { return mistake.message() }
  layout.patch_names.join(", ")
}

test "squares and triangles of one name are one patch if they share an edge" {
  expect patches_in("a, a, b\na, a, b") == "a, b"
  expect patches_in("a / a, b \\ B") == "a, b"
  expect patches_in("sky / goose, goose \\ sky\nbib, tie") == "sky 1, goose, sky 2, bib, tie"
  expect patches_in("a \\ b\na / c") == "a, b, c"
  expect patches_in("a / b\nc \\ b") == "a, b, c"
}

test "touching at a point doesn't join them, and nor does the end of a row" {
  expect patches_in("Red, white\nWHITE, red") == "Red 1, white 1, white 2, Red 2"
  expect patches_in("a / b\na / c") == "a 1, b, a 2, c"
}

test "patches are numbered by their first squares" {
  layout = laid_out("layout:\na, b, a\na, c, a\nd, a, e")
  expect [(0, 1), (2, 0), (1, 2)].map(point => {
    layout.patch_names[layout.square_at(point)?.left else panic("it's in the quilt")]
  }) == ["a 1", "a 2", "a 3"]
}

test "one patch isn't a quilt" {
  expect patches_in(each("a", "a / A", "a, a\na, a"))
    == "line 2: \"a\" is the only patch, so there's nothing to sew"
}

test "numbering never gives two patches one name" {
  expect patches_in("tie, bib, tie\napron, TIE  2, gown")
    == "line 3: once patches are numbered, \"TIE 2\" would be the name of two, here and on line 2. "
      + "Rename one"
  expect patches_in("tie 1, tie, bib, tie").contains("\"tie 1\" would be the name of two")
  expect patches_in("tie, tie 1, tie, tie 1, tie 3") == "tie 1, tie 1 1, tie 2, tie 1 2, tie 3"
}

test "a patch with an inward corner is refused" {
  expect patches_in("denim, bib\n\ndenim, denim")
    == "line 2: \"denim\" has an inward corner after square 1, between this row and the one on "
      + "line 4. That needs a set-in seam, so give part of it another name"
  expect patches_in(each("a, a, a\na, b, a\na, a, a", "a, a / b\na, a \\ b", "a, b\na, a \\ b"))
    .starts_with("line 2: \"a\" has an inward corner after square 1,")
}

test "so is a point that no seam runs through" {
  expect patches_in("apron, apron / tie\nbib, tie")
    == "line 2: \"apron\" and \"tie\" and \"bib\" meet after square 1, between this row and the one "
      + "on line 3, and no seam runs through there. That needs a set-in seam, so give part of one "
      + "another name"
}
