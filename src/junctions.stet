// Finds where the seams that are left to sew run into each other.
//
// Wherever one patch gives way to the next along a seam, some other seam ends between the two. That
// seam is found by the units that it separates, and not by its patches, because triangles may
// come to a point there without being named on either side.
//
// That's quick, and what it finds is right. But it misses any point at which further seams are
// still unsewn, such as a slanting seam that stops at a crossing. survey.stet finds those too.
import ./quilt { End, Quilt }
import ./sewing { Landings, UnitId, Work }

// A place on one side of a seam where two neighboring patches aren't yet in the same unit.
pub data Joint {
  seam: Size,
  is_left: Bool,
  at: Size,  // This many of the side's patches come before it.
  patches: (Size, Size),
  units: (UnitId, UnitId),
}

fn Joint.is_opposite(self, other: Joint) -> Bool {
  @seam == other.seam and @is_left != other.is_left
}

// Two units, whichever way round they were given.
type Pair = (UnitId, UnitId)

fn pair_of(units: (UnitId, UnitId)) -> Pair { (min(units.0, units.1), max(units.0, units.1)) }

fn joints(work: Work) -> List<Joint> {
  var found = List<Joint>()
  for index, seam in work.seams {
    for is_left in [true, false] {
      side = if is_left { seam.left[..] } else { seam.right[..] }
      for at in 1..side.size {
        patches = (side[at - 1], side[at])
        units = (work.unit_of[patches.0], work.unit_of[patches.1])
        if units.0 != units.1 {
          found.push(Joint { seam: index, is_left, at, patches, units })
        }
      }
    }
  }

  found
}

// Returns the landings of each seam. No seam ends at a crossing, so those joints are left out.
pub fn landings(work: Work, crossed: [Crossing] = []) -> List<Landings> {
  var run_through = Set<(Size, Bool, Size)>()
  for crossing in crossed {
    run_through.extend([
      (crossing.seam, true, crossing.left),
      (crossing.seam, false, crossing.right),
    ])
  }

  ends = joints(work).filter(joint => not run_through.has((joint.seam, joint.is_left, joint.at)))
  seam_with = Map.of(ends, joint => (pair_of(joint.units), joint.seam))
  List.filled_by(work.seams.size, seam => Landings {
    first: seam_with.get(pair_of(work.units_at(seam, :first))),
    last: seam_with.get(pair_of(work.units_at(seam, :last))),
  })
}

// A point that `seam` and `other` both run through. `left` and `right` count the patches that come
// before it on each side of `seam`. Each point is found twice, once for each of its seams.
pub data Crossing { seam: Size, other: Size, left: Size, right: Size }

// Four units meet at a crossing. If a, b | c, d lie along one seam, a, c | b, d lie along the
// other.
fn crossings(work: Work) -> List<Crossing> {
  var joints_of = List.filled(work.unit_of.size + work.steps.size, List<Joint>())  // by unit
  all_joints = joints(work)
  for joint in all_joints {
    joints_of[joint.units.0].push(joint)
    joints_of[joint.units.1].push(joint)
  }

  var found = List<Crossing>()
  for left in all_joints {
    if not left.is_left { continue }
    (a, b) = left.units
    for near in joints_of[a] {
      if near.seam == left.seam { continue }
      c = if near.units.0 == a { near.units.1 } else { near.units.0 }
      right = joints_of[c].first_where(joint => { joint.is_opposite(left) and joint.units.0 == c })
        else continue

      far = pair_of((b, right.units.1))
      if joints_of[b].any(joint => joint.is_opposite(near) and pair_of(joint.units) == far) {
        found.push(Crossing { seam: left.seam, other: near.seam, left: left.at, right: right.at })
      }
    }
  }

  found
}

// Where the unsewn seams cross, in order along each seam, and the landings of each seam.
pub data Junctions { crossings: List<Crossing>, landings: List<Landings> }

pub fn find(work: Work) -> Junctions {
  crossed = crossings(work)
  Junctions { landings: landings(work, crossed), crossings: crossed }
}

// Finds a seam whose sides were listed from opposite ends. The sign is that the first patch of one
// side and the last of the other are neighbors along another seam.
pub fn backward_seam(quilt: Quilt) -> Size? {
  neighbors = Set.of(joints(Work.new(quilt)).map(joint => pair_of(joint.patches)))
  quilt.seams.find_where(seam => {
    (first, last) = (seam.patches_at(:first), seam.patches_at(:last))
    seam.left.size > 1
      and seam.right.size > 1
      and (neighbors.has(pair_of((first.0, last.1))) or neighbors.has(pair_of((last.0, first.1))))
  })
}

// Finds a joint that no seam's end will close, which is the sign of a mistake in the list.
pub fn joint_without_a_seam(work: Work) -> Joint? {
  var ends = Set<Pair>()
  for seam in 0..work.seams.size {
    for end in End.all { ends.add(pair_of(work.units_at(seam, end))) }
  }

  joints(work).first_where(joint => not ends.has(pair_of(joint.units)))
}
