// Small quilts that the tests of several modules use.

// w n n
// w x y
// s s y
pub const pinwheel: Str = "n | x, y\nw | n, x\nw, x | s\nx, s | y\n"

// The same quilt as a layout, with a title and longer names.
pub const pinwheel_layout: Str = embed "../examples/pinwheel-layout.txt"

// Pinwheels in a row, and then the seams between them.
pub fn pinwheels_in_a_row(count: Size) -> Text {
  blocks = List.filled_by(count, at => {
    pinwheel.char_list().map(c => if c is 'a'..='z' { "{c}{at}" } else { "{c}" }).join("")
  })

  joins = List.filled_by(count - 1, at => "n{at}, y{at} | w{at + 1}, s{at + 1}\n")
  (blocks + joins).join("")
}

// A slanting seam ends where the first two cross.
pub const slanted: Str =
  "gown, scarf | apron, shirt\ngown, bib | scarf, shirt\nbib, shirt | tie\napron | bib, tie\n"

// That list without its last line, which leaves a gap.
pub const slanted_with_a_gap: Text = slanted.replace("apron | bib, tie\n", "")
