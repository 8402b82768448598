import ./listing
import ./samples { pinwheel, slanted, slanted_with_a_gap }
import ./sewing { whole_seams_sewn }

fn number(seam: Size?) -> Text {
  if seam is some(at) { "{at + 1}" } else { "-" }
}

// The crossings, such as "1x2", and then each unsewn seam between the two that its ends run into.
fn found_in(list: Str) -> Text {
  work = whole_seams_sewn(listing.parse(list))
  found = find(work) catch Misfit(_) { return "misfit" }
  var words = found.crossings.map(crossing => "{number(crossing.seam)}x{number(crossing.other)}")
  for seam, landings in found.landings {
    if work.stages[seam] is :sewn { continue }
    words.push("{number(landings.first)}({number(seam)}){number(landings.last)}")
  }

  words.join(" ")
}

test "each seam of a pinwheel runs into the next" {
  expect found_in(pinwheel) == "2(1)- -(2)3 -(3)4 1(4)-"
}

test "a crossing is found past a seam that stops there" {
  expect found_in(slanted) == "1x2 2x1 -(1)- -(2)3 4(3)- 1(4)-"
}

test "units that leave a gap don't fit" { expect found_in(slanted_with_a_gap) == "misfit" }

test "a shortest walk is taken back if it leaves another joint with none" {
  list = "h, a | b\na | h, i\nb, e | c, f\nc, j | g\nj, g | f\nh, c | i, j\ne | i, a"
  expect found_in(list) == "3x6 6x3 3(1)- 1(2)7 -(3)- -(4)5 3(5)- 2(6)4 3(7)-"
}
