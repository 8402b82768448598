// Chooses the seam that runs through each point of a layout where three or more cross.
import ./cutting { Exception }
import ./layout { Layout }
import ./listing
import ./planning
import ./tracing { Stars }

// A choice costs less if it has fewer partial seams, or as many and more usual directions.
data Cost { partial_count: Int, oddness: Int }

fn Cost.is_below(self, other: Cost) -> Bool {
  @partial_count < other.partial_count
    or (@partial_count == other.partial_count and @oddness < other.oddness)
}

data Costed { stars: Stars, cost: Cost }

fn costed(layout: Layout, take stars: Stars) -> Costed? {
  plan = planning.plan(listing.parse(tracing.trace(layout, stars).list())) catch _ { return none }
  oddness = stars.values().sum(direction => Int(direction))
  Costed { stars, cost: Cost { partial_count: plan.partial_count(), oddness } }
}

// There's none unless the change would cost less.
fn Costed.bettered_by(self, change: Exception, layout: Layout) -> Costed? {
  (point, direction) = change
  if @stars[point] == direction { return none }
  var stars = copy @stars
  stars[point] = direction
  changed = try costed(layout, stars)
  if changed.cost.is_below(@cost) { changed } else { none }
}

// Makes one change at a time, until none would cost less.
fn improved(layout: Layout, first: Costed, changes: [Exception]) -> Costed {
  claim every change in changes { result.bettered_by(change, layout) is none }
  claim result == first or result.cost.is_below(first.cost)

  // Each change takes a whole plan, so none is tried twice on the same choice.
  var best = copy first, in_vain = Set<Exception>()
  while not changes.all(change => in_vain.has(change)) {
    invariant every change in in_vain { best.bettered_by(change, layout) is none }

    for change in changes {
      if in_vain.has(change) { continue }
      if best.bettered_by(change, layout) is some(better) {
        best = better
        in_vain = Set()
      } else {
        in_vain.add(change)
      }
    }
  }

  best
}

pub fn choose(layout: Layout) -> Stars {
  usual = tracing.usual_stars(layout)
  var stars = copy usual
  for (point, direction) in cutting.exceptions_for(layout, usual) { stars[point] = direction }
  if stars.is_empty() or layout.patch_names.size > planning.max_patches_to_retry { return stars }

  // Where some partial seams can't be avoided, only a whole plan can tell whether a change helps.
  var first = costed(layout, stars) else return stars
  if first.cost.partial_count == 0 { return stars }
  if costed(layout, usual) is some(other) and other.cost.is_below(first.cost) { first = other }
  changes = usual.keys().flat_map(point => layout.seams_through(point).map(way => (point, way)))
  improved(layout, first, changes).stars
}
