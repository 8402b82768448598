import random
import ./layout { laid_out }
import ./sketches { sketch }

fn usual_list(text: Str) -> Text {
  layout = laid_out(text)
  trace(layout, usual_stars(layout)).list()
}

test "the title is listed only if it was given" {
  expect usual_list("title:  My quilt\nlayout:\na, b") == "title: My quilt\na | b\n"
  expect usual_list("title:\nlayout:\na, b") == "a | b\n"
}

test "two seams that cross both run on, and a third stops them" {
  expect usual_list("layout:\na, b\nc, d") == "a, b | c, d\na, c | b, d\n"
  expect usual_list("layout:\na, b / e\nc / f, d") == "a, e | c, d\na | b\nf | d\nb | e\nc | f\n"
}

test "with no level seam, the upright one runs through a star" {
  expect usual_list("layout:\nw \\ a, b / e\nw / c, d \\ e")
    == "a, c | b, d\nw | a\nb | e\nw | c\nd | e\n"
}

test "a layout's list has just the seams that were drawn, in order" (
  width: sketches.AnySpan,
  height: sketches.AnySpan,
  seed: Int,
) {
  var rng = random.new(seed)
  drawn = sketch(width, height, edit rng)
  expect usual_list(drawn.typed()) == sketches.listed(drawn.seams(drawn.stars()))
}

type Few = Int where 1 <= it <= 4

test "any rows are refused just if they're set in, or else sewn just where their fabrics differ" (
  width: Few,
  height: Few,
  seed: Int,
) {
  var rng = random.new(seed)
  for _ in 0..10 {
    drawn = sketches.scribble(width, height, edit rng)
    answer = usual_list(drawn.typed()) catch layout.Mistake(mistake) { mistake.message() }
    if drawn.has_set_in_seam() {
      expect answer.starts_with("line ") and answer.contains("set-in")
    } else if drawn.drawn.is_empty() {
      expect answer.contains("is the only patch")
    } else {
      expect answer == sketches.listed(drawn.seams(drawn.stars()))
    }
  }
}
