// All of a quilt's pages, as SVG.
import ./assembly { Assembly }
import ./branches
import ./diagram
import ./paper

pub fn pages(assembly: Assembly) -> List<Text> {
  layout = branches.lay_out(assembly)
  contents = layout.pages.map(page => diagram.draw(page))
  List.filled_by(
    contents.size,
    at => paper.svg(assembly.quilt.title, at + 1, contents.size, contents[at]),
  )
}
