// A quilt, as its seams describe it. There are no measurements, only which patches lie where along
// each seam.

// The patches along one side of a seam, in order, as positions in `Quilt.patch_names`.
pub type Side = List<Size> where it.size > 0

// A straight seam. Both sides are listed from the same end.
pub data Seam {
  number: Int,        // Seams are numbered from 1, in the order that they were listed.
  part: Int? = none,  // If the listed seam had to be divided, this counts its parts from 1.
  line: Int,          // This is the line of the list that it came from, for messages.
  left: Side,
  right: Side,
}

pub fn Seam.label(self) -> Text {
  if @part is some(part) { "{@number}.{part}" } else { "{@number}" }
}

pub type End = first | last

pub fn End.other(self) -> End {
  if self is :first { :last } else { :first }
}

// The two patches that face each other at one end, left and then right.
pub fn Seam.patches_at(self, end: End) -> (Size, Size) {
  match end {
    :first => (@left[0], @right[0])
    :last => (@left[@left.size - 1], @right[@right.size - 1])
  }
}

pub data Quilt { title: Text, patch_names: List<Text>, seams: List<Seam> }

// The patches along one side of a numbered seam, through all of its parts in order.
pub spec fn side_of(seams: [Seam], number: Int, is_left: Bool) -> List<Size> {
  last = seams.last() else return []
  before = side_of(seams[..seams.size - 1], number, is_left)
  if last.number != number {
    before
  } else if is_left {
    before + last.left
  } else {
    before + last.right
  }
}

// Whether two lists have the same seams, however they're divided. No side is empty, so neither list
// can have a number that the other lacks.
pub spec fn are_same_seams(one: [Seam], other: [Seam]) -> Bool {
  every number: Int {
    side_of(one, number, true) == side_of(other, number, true)
      and side_of(one, number, false) == side_of(other, number, false)
  }
}

pub spec fn Quilt.is_same_as(self, listed: Quilt) -> Bool {
  @title == listed.title
    and @patch_names == listed.patch_names
    and are_same_seams(@seams, listed.seams)
}

// The parts of a divided seam are numbered in order, so no two seams have the same label.
pub spec fn have_own_labels(seams: [Seam]) -> Bool {
  every later in 0..seams.size {
    every earlier in 0..later {
      if seams[earlier].number == seams[later].number {
        seams[earlier].part is some(one) and seams[later].part is some(other) and one < other
      }
    }
  }
}

pub proof fn sides_add_up(front: [Seam], back: [Seam], number: Int, is_left: Bool) {
  claim side_of(front + back, number, is_left)
    == side_of(front, number, is_left) + side_of(back, number, is_left)
}
