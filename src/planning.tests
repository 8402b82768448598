import ./listing

// The plan in short, such as "1 2 / 3" for two sittings, or the message if there's no plan.
fn outline(list: Str) -> Text {
  made = plan(listing.parse(list)) catch Obstacle(obstacle) { return obstacle.message() }
  var sittings = List<Text>()
  for steps in made.steps.chunks_by(step => step.sitting) {
    sittings.push(steps.map(step => "{made.quilt.seams[step.seam].number}").join(" "))
  }

  sittings.join(" / ")
}

test "a four-patch is two pairs, and then the long seam" {
  expect outline("a, b | c, d\na | b\nc | d") == "2 3 / 1"
}

test "two seams on the same unit go in different sittings" {
  expect outline("a | b\nb | c\nc | d\nd | e") == "1 3 / 2 / 4"
}

test "a log cabin grows a log at a time" {
  expect outline("heart, a, b | c\nheart, a | b\nheart | a") == "3 / 2 / 1"
}

test "patches that only meet at a point become whole through the patch between them" {
  expect outline("band | sky 1, sky 2\nsky 1 | goose\ngoose | sky 2") == "2 / 3 / 1"
}

test "a list that isn't one quilt top is refused" {
  expect outline("a | b\nc | d").starts_with("no seams connect \"a\" with \"c\"")
  expect outline("a | b\nb | a").starts_with("line 2: other seams already join \"b\" to \"a\"")
  expect outline("a | b\nb | c\nc | a").starts_with("line 3: other seams already join")
  expect outline("a | b, c").starts_with("line 1: this seam's sides never become whole")
}
