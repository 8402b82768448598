// All of a quilt's pages, as SVG: a layout's map, the branches, and the steps to tick off.
import ./assembly { Assembly }
import ./branches
import ./checklist
import ./diagram
import ./instructions
import ./paper { Contents }
import ./quilt_map
import ./tracing { Traced }

// `traced` is the layout whose seams were assembled, if the quilt was typed as one.
pub fn pages(assembly: Assembly, traced: Traced? = none) -> List<Text> {
  map: List<Contents> = if traced is some(found) { quilt_map.draw(found, assembly) } else { [] }
  tree = branches.lay_out(assembly, first_page: map.size + 1)
  steps =
    checklist.draw(instructions.summary(assembly), instructions.sittings(assembly), tree.page_of)
  contents = map + tree.pages.map(page => diagram.draw(page)) + steps
  List.filled_by(
    contents.size,
    at => paper.svg(assembly.quilt.title, at + 1, contents.size, contents[at]),
  )
}
