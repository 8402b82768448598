// Makes a quilt's pages, and reads their SVG back, for tests.
import ./assembly { Assembly, assembled }
import ./booklet { pages }
import ./layout { laid_out }
import ./stars
import ./tracing

// A layout's assembly and its pages.
pub fn drawn_layout(typed: Str) -> (Assembly, List<Text>) {
  laid = laid_out(typed)
  traced = tracing.trace(laid, stars.choose(laid))
  assembly = assembled(traced.list())
  (assembly, pages(assembly, traced))
}

pub fn between(text: Str, before: Str, after: Str) -> Text {
  rest = text.cut_text(before).1 else panic("there's no {before}")
  rest.cut_text(after).0
}

pub fn number_after(text: Str, before: Str, after: Str = "\"") -> F64 {
  between(text, before, after).to_float() else panic("a number follows {before}")
}

pub fn texts_in(svg: Str) -> List<Text> {
  svg.lines().filter(line => line.starts_with("<text")).map(line => Text(line))
}

pub fn words_in(svg: Str) -> List<Text> { texts_in(svg).map(text => between(text, ">", "</text>")) }

pub fn groups_on(svg: Str, class: Str) -> List<Text> {
  svg.split_text("<g class=\"{class}\"").list()[1..].map(rest => Text(rest.cut_text("</g>").0))
}

pub fn cards_on(svg: Str) -> List<Text> { groups_on(svg, "card") }
