// Sews a plan in cloth that has coordinates, and expects that a quilter could follow it.
import ./cloth { Point, Stitch }
import ./planning { Plan }
import ./quilt { Quilt, Seam }
import ./sewing { Step }
import ./turning { Cut }

type Rehearsal {
  plan: Plan,
  stitches: List<Stitch>,
  stitches_of: List<List<Int>>,       // by seam
  touching: Map<Point, List<Int>>,    // the stitches that end at each point
  closed: Set<(Int, Point)> = Set(),  // the ends of stitches that have been sewn
  started: Set<Int> = Set(),
  completed: Set<Int> = Set(),
  piece_of: Map<Text, Int>,  // Patches that are sewn together have the same number.
}

fn Stitch.joins(self, one: [Text], other: [Text]) -> Bool {
  (a, b) = @patches
  (one.has(a) and other.has(b)) or (one.has(b) and other.has(a))
}

fn names_of(plan: Plan, patches: [Size]) -> List<Text> {
  patches.map(patch => plan.quilt.patch_names[patch])
}

fn Rehearsal.new(plan: Plan, stitches: [Stitch]) -> Rehearsal {
  var touching = Map<Point, List<Int>>(), piece_of = Map<Text, Int>()
  for index, stitch in stitches {
    for point in [stitch.from, stitch.to] { touching.get_or_insert(point, []).push(index) }
  }

  for patch, name in plan.quilt.patch_names { piece_of[name] = patch }
  stitches_of = plan.quilt.seams.map(seam => {
    (left, right) = (names_of(plan, seam.left), names_of(plan, seam.right))
    List.filled_by(stitches.size, at => Int(at)).filter(at => stitches[at].joins(left, right))
  })

  Rehearsal { plan, stitches: copy stitches, stitches_of, touching, piece_of }
}

fn Rehearsal.is_midway(self, seam: Int, point: Point) -> Bool {
  @touching[point].count(at => @stitches_of[seam].has(at)) == 2
}

// A seam can be sewn in one run once everything that meets it along the way is sewn up to it.
fn Rehearsal.can_complete(self, seam: Int) -> Bool {
  own = @stitches_of[seam]
  not @completed.has(seam) and own.all(at => {
    point = @stitches[at].to
    not @is_midway(seam, point)
      or @touching[point].all(other => own.has(other) or @closed.has((other, point)))
  })
}

fn Rehearsal.midway_points(self, seam: Int) -> List<Point> {
  @stitches_of[seam].map(at => @stitches[at].to).filter(point => @is_midway(seam, point))
}

// The stitches at a point whose seam was divided there.
fn Rehearsal.divided_at(self, point: Point) -> List<Int> {
  numbers = @touching[point].map(at => {
    @plan.quilt.seams[
      @stitches_of.find_where(own => own.has(at)) else panic("a stitch has a seam")
    ].number
  })

  List
    .filled_by(numbers.size, at => at)
    .filter(at => numbers.count(number => number == numbers[at]) > 1)
    .map(at => @touching[point][at])
}

// Whether the list also fits another quilt, on which this seam would be sewn across an open end.
fn Rehearsal.has_reason_to_wait(self, seam: Int) -> Bool {
  var cut = Cut { stitches: @stitches, through: Map() }
  for other, own in @stitches_of {
    for point in @midway_points(other) {
      cut.through[point] = @touching[point].filter(at => own.has(at))
    }
  }

  @midway_points(seam).any(point => {
    cut.ends_that_might_be_at(point, @divided_at(point)).any(end => not @closed.has(end))
  })
}

fn Rehearsal.join(edit self, stitch: Stitch) {
  (kept, merged) = (@piece_of[stitch.patches.0], @piece_of[stitch.patches.1])
  for _, edit piece in @piece_of {
    if piece == merged { piece = kept }
  }
}

fn Rehearsal.sew(edit self, step: Step) {
  own = copy @stitches_of[step.seam]
  if step.action is :start(end) {
    expect @started.add(step.seam) and not @completed.has(step.seam)
    (left, right) = @plan.quilt.seams[step.seam].patches_at(end)
    for at in own {
      stitch = @stitches[at]
      if not stitch.joins(names_of(@plan, [left]), names_of(@plan, [right])) { continue }
      @join(stitch)
      for point in [stitch.from, stitch.to] {
        if not @is_midway(step.seam, point) { @closed.add((at, point)) }
      }
    }
  } else {
    expect @started.has(step.seam) == (step.action is :finish)
    expect @completed.add(step.seam)
    for at in own {
      stitch = @stitches[at]
      @join(stitch)
      @closed.extend([(at, stitch.from), (at, stitch.to)])
    }
  }
}

// The pieces of cloth that a step picks up.
fn Rehearsal.pieces_for(self, step: Step) -> Set<Int> {
  seam = @plan.quilt.seams[step.seam]
  patches: List<Size> = match step.action {
    :start(end) => [seam.patches_at(end).0, seam.patches_at(end).1]
    :whole | :finish => seam.left + seam.right
  }

  Set.of(names_of(@plan, patches).map(name => @piece_of[name]))
}

// A seam that was ready as a partial seam was started. It had reason to wait if the list fits
// another quilt on which it wasn't ready, since never unpicking comes first.
pub data Wait { label: Text, has_reason: Bool }

// Checks every rule but the one about early starts, and returns the seams that waited.
pub fn waits_in(plan: Plan, seams: [List<Stitch>]) -> List<Wait> {
  stitches = seams.flat_map(seam => seam)
  var room = Rehearsal(plan, stitches), waits = List<Wait>()

  // The plan's seams cover each stitch once.
  expect room.stitches_of.flat_map(own => own).sorted()
    == List.filled_by(stitches.size, at => Int(at))

  for sitting in plan.steps.chunks_by(step => step.sitting) {
    var in_use = Set<Int>()
    for step in sitting {
      pieces = room.pieces_for(step)
      expect pieces.size == if step.action is :finish { 1 } else { 2 }
      expect not in_use.has_any(pieces)
      in_use.add_all(pieces)
      if step.action is :start(_) {
        for at, seam in plan.quilt.seams {
          if not room.can_complete(at) { continue }
          waits.push_unique(Wait { label: seam.label(), has_reason: room.has_reason_to_wait(at) })
        }
      } else {
        expect room.can_complete(step.seam)
      }
    }

    for step in sitting { room.sew(step) }
  }

  expect room.completed.size == plan.quilt.seams.size
  expect Set.of(room.piece_of.values()).size == 1
  waits
}

pub fn rehearse(plan: Plan, seams: [List<Stitch>]) {
  expect waits_in(plan, seams).filter(wait => not wait.has_reason) == []
}

// The two parts of a seam, on either side of a point that's midway along it.
fn Rehearsal.halves(self, at: Int, point: Point) -> List<Seam> {
  seam = @plan.quilt.seams[at]
  own = @stitches_of[at].map(stitch => @stitches[stitch])
  last = own.find_where(stitch => stitch.to == point) else panic("the point is on the seam")
  near = own[..last + 1].flat_map(stitch => [stitch.patches.0, stitch.patches.1])
  sides = [seam.left, seam.right].map(side => {
    side.chunks_by(patch => near.has(@plan.quilt.patch_names[patch])).map(half => copy half)
  })

  [0, 1].map(half => Seam { ..seam, left: sides[0][half], right: sides[1][half] })
}

// For each point at which the plan divides a seam, the quilt with the other one divided there.
pub fn divided_the_other_way(plan: Plan, seams: [List<Stitch>]) -> List<Quilt> {
  room = Rehearsal(plan, seams.flat_map(seam => seam))
  var quilts = List<Quilt>()
  for through in 0..plan.quilt.seams.size {
    for point in room.midway_points(through) {
      stitches = room.divided_at(point).filter(at => not room.stitches_of[through].has(at))
      first = room.stitches_of.find_where(own => own.any(at => stitches.has(at))) else continue
      var parts = plan.quilt.seams.map(seam => List.filled(1, seam))
      (one, other) = (plan.quilt.seams[first], plan.quilt.seams[first + 1])
      parts[first] = [Seam { ..one, left: one.left + other.left, right: one.right + other.right }]
      parts[first + 1] = []
      parts[through] = room.halves(through, point)
      quilts.push(Quilt { ..plan.quilt, seams: parts.flat_map(part => part) })
    }
  }

  expect quilts.size == plan.quilt.seams.size - seams.size
  quilts
}
