// All of a quilt's pages, as SVG: first the branches, and then the steps to tick off.
import ./assembly { Assembly }
import ./branches
import ./checklist
import ./diagram
import ./instructions
import ./paper

pub fn pages(assembly: Assembly) -> List<Text> {
  layout = branches.lay_out(assembly)
  steps =
    checklist.draw(instructions.summary(assembly), instructions.sittings(assembly), layout.page_of)
  contents = layout.pages.map(page => diagram.draw(page)) + steps
  List.filled_by(
    contents.size,
    at => paper.svg(assembly.quilt.title, at + 1, contents.size, contents[at]),
  )
}
