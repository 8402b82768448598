// Writes a plan in a line, for tests.
import ./listing
import ./obstacles { Obstacle }
import ./planning { Limit, plan }
import ./sewing { Action }

fn sign(action: Action) -> Str {
  match action {
    :whole => ""
    :start(_) => "start "
    :finish => "finish "
  }
}

// The plan in short, such as "1 2 / 3" for two sittings, or the message if there's no plan.
pub fn outline(list: Str, limit: Limit? = none) -> Text {
  var made = plan(listing.parse(list)) catch Obstacle(obstacle) { return obstacle.message() }
  if limit is some(most) { made = made.paced(most) }
  var sittings = List<Text>()
  for steps in made.steps.chunks_by(step => step.sitting) {
    sittings.push(
      steps.map(step => "{sign(step.action)}{made.quilt.seams[step.seam].label()}").join(" ")
    )
  }

  sittings.join(" / ")
}
