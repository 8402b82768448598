// Chooses the seam that runs through each point of a layout where three or more cross.
import ./cutting
import ./layout { Layout }
import ./tracing { Stars }

pub fn choose(layout: Layout) -> Stars {
  var stars = tracing.usual_stars(layout)
  for (point, direction) in cutting.exceptions_for(layout, stars) { stars[point] = direction }
  stars
}
