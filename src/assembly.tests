import ./listing
import ./planning
import ./samples { pinwheel }

pub fn assembled(list: Str) -> Assembly { assemble(planning.plan(listing.parse(list))) }

fn units_of(list: Str) -> Text {
  units = assembled(list).units
  units.map(unit => "{unit.kind.noun} {unit.letter}").join(", ")
}

test letter_at {
  0   => "A"
  8   => "J"
  23  => "Z"
  24  => "AA"
  599 => "ZZ"
  600 => "AAA"
}

test "no two units share a letter" { expect Set.of(letters(20_000, [])).size == 20_000 }

test "a patch's name isn't used as a letter" {
  expect letters(3, ["a", "C", "dress"]) == ["B", "D", "E"]
}

test "patches become strips, then blocks, then the top" {
  expect units_of("p | q\nq | r\np, q, r | s\ns | t\nt | u")
    == "strip A, strip B, strip C, strip D, quilt top E"
  expect units_of("p | q\np, q | r\nr | s\ns | t\nt | u\np, r, s, t, u | v")
    == "strip A, strip B, strip C, block D, block E, quilt top F"
}

test "a seam is open from its start until its finish" {
  list = "{pinwheel}n, y | border"
  units = assembled(list).units
  expect units.map(unit => unit.open_seam_count) == [1, 1, 1, 1, 0, 0]
}
