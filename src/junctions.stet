// Finds where the seams that are left to sew run into each other.
//
// Wherever one patch gives way to the next along a seam, some other seam ends between the two. That
// seam is found by the units that it separates, and not by its patches, because triangles may
// come to a point there without being named on either side.
import ./quilt { End }
import ./sewing { Landings, Unit, Work }

// A place on one side of a seam where two neighboring patches aren't yet in the same unit.
pub data Joint { seam: Size, patches: (Size, Size) }

// Two units, whichever way round they were given.
type Pair = (Unit, Unit)

fn pair_of(units: (Unit, Unit)) -> Pair { (min(units.0, units.1), max(units.0, units.1)) }

fn Joint.pair(self, work: Work) -> Pair {
  pair_of((work.unit_of[@patches.0], work.unit_of[@patches.1]))
}

fn add_joints(edit joints: List<Joint>, work: Work, seam: Size, side: [Size]) {
  for at in 1..side.size {
    patches = (side[at - 1], side[at])
    if work.unit_of[patches.0] != work.unit_of[patches.1] { joints.push(Joint { seam, patches }) }
  }
}

fn joints(work: Work) -> List<Joint> {
  var found = List<Joint>()
  for index, seam in work.seams {
    add_joints(edit found, work, index, seam.left)
    add_joints(edit found, work, index, seam.right)
  }

  found
}

// Returns the landings of each seam.
pub fn landings(work: Work) -> List<Landings> {
  seam_with = Map.of(joints(work), joint => (joint.pair(work), joint.seam))
  List.filled_by(work.seams.size, seam => Landings {
    first: seam_with.get(pair_of(work.units_at(seam, :first))),
    last: seam_with.get(pair_of(work.units_at(seam, :last))),
  })
}

// Finds a joint that no seam's end will close, which is the sign of a mistake in the list.
pub fn joint_without_a_seam(work: Work) -> Joint? {
  var ends = Set<Pair>()
  for seam in 0..work.seams.size {
    for end in End.all { ends.add(pair_of(work.units_at(seam, end))) }
  }

  joints(work).first_where(joint => not ends.has(joint.pair(work)))
}
