import random
import ./cloth { Stitch }
import ./listing
import ./planning { Limit, Plan, plan }
import ./rehearsal { rehearse }
import ./samples { pinwheels_in_a_row }
import ./sewing { Step }
import ./shorthand { outline }
import ./slants
import ./slips { with_a_slip }

test "a long sitting is split, and a short one isn't filled up" {
  rows = "a, c, e, g, i | b, d, f, h, j\n"
  list = "a, b | c, d\nc, d | e, f\ne, f | g, h\ng, h | i, j\n{rows}"
  expect outline(list) == "5.1 5.2 5.3 5.4 5.5 / 1 3 / 2 / 4"
  expect outline(list, 2) == "5.1 5.2 / 5.3 5.4 / 5.5 / 1 3 / 2 / 4"
  expect outline(list, 5) == outline(list)
}

test "a start that's put off waits until no whole seam is ready" {
  expect outline(pinwheels_in_a_row(2), 1)
    == "start 1 / 2 / 3 / 4 / finish 1 / start 5 / 6 / 7 / 8 / finish 5 / 9"
  expect outline(pinwheels_in_a_row(3), 2)
    == "start 1 start 5 / 2 6 / 3 7 / 4 8 / finish 1 finish 5 / 13 / "
      + "start 9 / 10 / 11 / 12 / finish 9 / 14"
}

// Each sitting keeps its first `limit` steps, and the others follow `limit` at a time. This takes
// no thought for partial seams.
fn plainly_split(steps: [Step], limit: Limit) -> List<Step> {
  var split = List<Step>(), sitting = 0
  for today in steps.chunks_by(step => step.sitting) {
    for at, step in today {
      if at % limit == 0 { sitting += 1 }
      split.push(Step { ..step, sitting })
    }
  }

  split
}

fn expect_short_sittings(paced: Plan, limit: Limit) {
  for at, sitting in paced.steps.chunks_by(step => step.sitting) {
    expect sitting[0].sitting == at + 1 and sitting.size <= limit
  }
}

fn expect_well_paced(made: Plan, limit: Limit, seams: [List<Stitch>]) {
  paced = made.paced(limit)
  rehearse(paced, seams)
  expect_short_sittings(paced, limit)
  expect paced.quilt == made.quilt and paced.steps.size == made.steps.size

  // Each step is one of the plan's own, and shares its sitting only with those that it did there.
  for sitting in paced.steps.chunks_by(step => step.sitting) {
    places = sitting.map(step => {
      made.steps.find_where(own => own.seam == step.seam and own.action == step.action)
        else panic("the step is new")
    })

    expect places.is_sorted() and Set.of(places.map(at => made.steps[at].sitting)).size == 1
  }

  // It only differs from a plain split from where that would start a seam while one is ready.
  for at, step in plainly_split(made.steps, limit) {
    if step == paced.steps[at] { continue }
    expect step.action is :start(_) and paced.steps[at].action is not :start(_)
    expect made.steps[at - 1].sitting == made.steps[at].sitting
    return
  }
}

test "a quilter can follow the plan with a limit on its sittings" (size: cloth.Width, seed: Int) {
  var rng = random.new(seed), hopscotch = cloth.hopscotch(size)
  hopscotch.cut_triangles(edit rng)
  for seams in [
    cloth.scattered(size, edit rng).seams(may_cross: true),
    slants.seams(size / 2, edit rng),
    hopscotch.seams(),
  ] {
    made = plan(listing.parse(cloth.written(seams, edit rng)))
    for limit in [1, 2 + rng.below(9)] { expect_well_paced(made, limit, seams) }
  }
}

test "a list with an unnoticed slip can be paced too" (size: cloth.Width, seed: Int) {
  var rng = random.new(seed)
  for seams in [cloth.scattered(size, edit rng).seams(), slants.seams(size / 2, edit rng)] {
    listed = listing.parse(cloth.written(seams, edit rng))
    for _ in 0..5 {
      made = plan(with_a_slip(listed, edit rng)) catch _ { continue }
      paced = made.paced(1)
      expect_short_sittings(paced, 1)
      expect paced.steps.size == made.steps.size and paced.partial_count() == made.partial_count()
    }
  }
}
