// A quilt, as its seams describe it. There are no measurements, only which patches lie where along
// each seam.

// The patches along one side of a seam, in order, as positions in `Quilt.patch_names`.
pub type Side = List<Size> where it.size > 0

// A straight seam. Both sides are listed from the same end.
pub data Seam {
  number: Int,  // Seams are numbered from 1, in the order that they were listed.
  line: Int,    // This is the line of the list that it came from, for messages.
  left: Side,
  right: Side,
}

pub data Quilt { title: Text, patch_names: List<Text>, seams: List<Seam> }
