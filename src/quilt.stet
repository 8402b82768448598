// A quilt, as its seams describe it. There are no measurements, only which patches lie where along
// each seam.

// The patches along one side of a seam, in order, as positions in `Quilt.patch_names`.
pub type Side = List<Size> where it.size > 0

// A straight seam. Both sides are listed from the same end.
pub data Seam {
  number: Int,        // Seams are numbered from 1, in the order that they were listed.
  part: Int? = none,  // If the listed seam had to be divided, this counts its parts from 1.
  line: Int,          // This is the line of the list that it came from, for messages.
  left: Side,
  right: Side,
}

pub fn Seam.label(self) -> Text {
  if @part is some(part) { "{@number}.{part}" } else { "{@number}" }
}

pub type End = first | last

pub fn End.other(self) -> End {
  if self is :first { :last } else { :first }
}

// The two patches that face each other at one end, left and then right.
pub fn Seam.patches_at(self, end: End) -> (Size, Size) {
  match end {
    :first => (@left[0], @right[0])
    :last => (@left[@left.size - 1], @right[@right.size - 1])
  }
}

pub data Quilt { title: Text, patch_names: List<Text>, seams: List<Seam> }
