import random
import ./assembly { assembled }
import ./cloth
import ./samples { pinwheel }

fn words_on(node: Node) -> Text { node.card.lines.map(line => line.text).join(" ") }

test "a pinwheel fits on one page" {
  [page] = lay_out(assembled(pinwheel)).pages else panic("pages")
  expect page.sittings == [1, 2, 3, 4, 5]
  expect page.nodes.map(node => words_on(node)).join(", ")
    == "w, n, x, START seam 1 A, block B, s, block C, y, block D, FINISH seam 1 quilt top E"
}

test "a sixth sitting goes on the next page" {
  list = "p | q\np, q | r\nq, r | s\nr, s | t\ns, t | u\nt, u | v"
  tree = lay_out(assembled(list))
  expect tree.page_of == [1, 1, 1, 1, 1, 2]
  expect tree.pages[0].nodes.last()?.next_page == 2
  expect tree.pages[1].nodes.map(node => words_on(node))
    == ["block E from page 1", "v", "quilt top F"]
}

fn expect_no_overlap(page: Page) {
  expect page.sittings.size <= 5
  for index, node in page.nodes {
    expect node.card.height() <= 2 * node.y <= 2 * area_height - node.card.height()
    for other in page.nodes[..index] {
      if other.column == node.column {
        expect 2 * (node.y - other.y).abs() > node.card.height() + other.card.height()
      }
    }
  }
}

type Repeats = Int where 0 <= it <= 40

test "cards stay on their pages and clear of each other, whatever the names" (
  size: cloth.Width,
  seed: Int,
  repeats: Repeats,
) {
  var rng = random.new(seed)
  list = cloth.written(cloth.scattered(size, edit rng).seams(), edit rng)
  long_names = list.replace("upper", "Wedding gown ".repeat(repeats) + "x")
  for page in lay_out(assembled(long_names)).pages { expect_no_overlap(page) }
}
