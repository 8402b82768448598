import random
import ./cloth { Point, Stitch }
import ./layout { laid_out }
import ./listing
import ./planning { Plan }
import ./rehearsal { rehearse }
import ./samples { pinwheel_layout }
import ./sketches { Sketch, sketch }
import ./slants

fn plan_of(seams: [List<Stitch>]) -> Plan { planning.plan(listing.parse(sketches.listed(seams))) }

fn partials_in(plan: Plan) -> Int { plan.steps.count(step => step.action is :start(_)) }

// The slant that the program runs through each star. Its list has to be the sketch's for those.
fn chosen_for(drawn: Sketch) -> Map<Point, Point> {
  layout = laid_out(drawn.typed())
  stars = choose(layout)
  chosen = Map.of(stars.keys(), point => (point, (stars[point].across, stars[point].down)))
  expect Set.of(chosen.keys()) == Set.of(drawn.stars().keys())
  expect tracing.trace(layout, stars).list() == sketches.listed(drawn.seams(chosen))
  chosen
}

fn expect_good_choices(drawn: Sketch) {
  chosen = chosen_for(drawn)
  made = plan_of(drawn.seams(chosen))
  rehearse(made, drawn.seams(chosen))
  expect (partials_in(made) == 0) == slants.comes_apart(drawn.seams(Map()))

  usual = drawn.stars()
  if chosen != usual {
    expect partials_in(made) < partials_in(plan_of(drawn.seams(usual)))
  }

  // No star would be as good with a more usual slant, and in a small quilt none would be better.
  is_small = made.quilt.patch_names.size <= 150
  for point, slant in chosen {
    var is_more_usual = true
    for other in drawn.slants_at(point, 2) {
      is_more_usual = is_more_usual and other != slant
      if other == slant or not (is_more_usual or (is_small and partials_in(made) > 0)) { continue }
      var changed = copy chosen
      changed[point] = other
      count = partials_in(plan_of(drawn.seams(changed)))
      expect if is_more_usual { count > partials_in(made) } else { count >= partials_in(made) }
    }
  }
}

test "a layout gets a partial seam only if it needs one, and an unusual seam only to spare one" (
  width: sketches.StarSpan,
  height: sketches.StarSpan,
  seed: Int,
) {
  var rng = random.new(seed)
  expect_good_choices(sketch(width, height, edit rng))
}

// Each of these needs its upright seam to run through its star.
const block: List<Text> = [
  "apron@, bib@, scarf@, scarf@",
  "apron@, lace@ / satin@, gown@, tie@",
  "plaid@ / denim@, shirt@, shirt@, tie@",
]

// The partial seams and the unusual stars in a row of those blocks, which may end in a pinwheel.
fn counts_for(block_count: Int, has_pinwheel: Bool) -> (Int, Int) {
  pinwheel = pinwheel_layout.lines().last_items(3).map(row => Text(row))
  rows = List.filled_by(3, y => {
    blocks = List.filled_by(block_count, at => block[y].replace("@", "-{at}")).join(", ")
    if has_pinwheel { "{blocks}, {pinwheel[y]}" } else { blocks }
  })

  layout = laid_out("layout:\n{rows.join("\n")}")
  stars = choose(layout)
  made = planning.plan(listing.parse(tracing.trace(layout, stars).list()))
  (partials_in(made), stars.values().count(direction => direction is not :level))
}

test "a block is spared its partial seam in a quilt of any size, even beside a pinwheel" {
  count = each(1, 3, 40)
  expect counts_for(count, false) == (0, count) and counts_for(count, true) == (1, count)
}
