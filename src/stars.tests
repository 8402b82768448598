import random
import ./cloth { Point, Stitch }
import ./layout { laid_out }
import ./listing
import ./planning { Plan }
import ./rehearsal { rehearse }
import ./sketches { Sketch, sketch }
import ./slants

fn plan_of(seams: [List<Stitch>]) -> Plan { planning.plan(listing.parse(sketches.listed(seams))) }

fn partials_in(plan: Plan) -> Int { plan.steps.count(step => step.action is :start(_)) }

// The slant that the program runs through each star. Its list has to be the sketch's for those.
fn chosen_for(drawn: Sketch) -> Map<Point, Point> {
  layout = laid_out(drawn.typed())
  stars = choose(layout)
  chosen = Map.of(stars.keys(), point => (point, (stars[point].across, stars[point].down)))
  expect Set.of(chosen.keys()) == Set.of(drawn.stars().keys())
  expect tracing.trace(layout, stars).list() == sketches.listed(drawn.seams(chosen))
  chosen
}

fn expect_good_choices(drawn: Sketch) {
  chosen = chosen_for(drawn)
  made = plan_of(drawn.seams(chosen))
  rehearse(made, drawn.seams(chosen))
  expect (partials_in(made) == 0) == slants.comes_apart(drawn.seams(Map()))

  usual = drawn.stars()
  if chosen != usual {
    expect partials_in(made) < partials_in(plan_of(drawn.seams(usual)))
  }

  for point, slant in usual {
    if chosen[point] == slant { continue }
    var changed = copy chosen
    changed[point] = slant
    expect partials_in(made) < partials_in(plan_of(drawn.seams(changed)))
  }
}

type Squares = Int where 3 <= it <= 9

test "a layout gets a partial seam only if it needs one, and an unusual seam only to spare one" (
  width: Squares,
  height: Squares,
  seed: Int,
) {
  var rng = random.new(seed)
  expect_good_choices(sketch(width, height, edit rng))
}
