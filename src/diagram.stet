// Draws a page of merging branches.
import markup
import ./branches { Node, Page }
import ./cards { Look }
import ./lettering { body, bold }
import ./paper { Contents }

const area_top = paper.top + 32  // below the columns' headings
const leaves_right = paper.left + cards.leaf_width
const columns_right = paper.right - 50  // This leaves room for "to page 12" on three lines.
const max_column_width = 190
const branch_color = "#4a3b2c"

// A partial seam's card is the only dark one, so it stands out in black and white too.
table fill(look: Look) -> Str {
  :patch        => paper.patch_color
  :unit(:strip) => "#dbeafb"
  :unit(:block) => "#d9f0d5"
  :unit(:top)   => "#ffd966"
  :partial      => paper.partial_color
}

fn column_width(page: Page) -> Int {
  min((columns_right - leaves_right) / page.sittings.size, max_column_width)
}

fn column_middle(page: Page, column: Int) -> Int {
  leaves_right + column_width(page) * (column + 1) - cards.unit_width / 2
}

fn middle_of(page: Page, node: Node) -> Int {
  if node.column is some(column) {
    column_middle(page, column)
  } else {
    paper.left + cards.leaf_width / 2
  }
}

fn draw_column(edit shapes: List<Html>, page: Page, column: Size) {
  middle = column_middle(page, column)
  width = cards.unit_width + 14
  shapes.push("""
    <rect x="{middle - width / 2}" y="{paper.top}" width="{width}" height="{area_top + branches.area_height - paper.top}" rx="10" fill="#f2f0ec"/>

    """)
  shapes.push(paper.text("Sitting {page.sittings[column]}", body, middle, paper.top + 6, :middle))
}

// A branch runs level until it's clear of the column before, and then bends into its card.
fn draw_branch(page: Page, from: Node, to: Node) -> Html {
  (from_x, from_y) = (middle_of(page, from) + from.card.width / 2, area_top + from.y)
  (to_x, to_y) = (middle_of(page, to), area_top + to.y)
  bend_x = to_x + cards.unit_width / 2 - column_width(page)
  turn_x = (bend_x + 3 * to_x) / 4
  path = "M{from_x} {from_y} H{bend_x} Q{turn_x} {from_y} {to_x} {to_y}"
  (color, dashes) = if from.card.has_open_seam {
    (paper.partial_color, "9 5")
  } else {
    (branch_color, "none")
  }

  """
    <path d="{path}" fill="none" stroke="{color}" stroke-width="{if from.column is none { 4 } else { 6 }}" stroke-dasharray="{dashes}"/>

    """
}

fn draw_card(page: Page, node: Node) -> Html {
  card = node.card
  (middle, top) = (middle_of(page, node), area_top + node.y - card.height() / 2)
  is_dashed = card.has_open_seam and card.look is not :partial
  (outline, dashes) = if is_dashed { (paper.partial_color, "7 4") } else { (paper.ink, "none") }
  color = if card.look is :partial { "#ffffff" } else { paper.ink }

  var lines = List<Html>(), y = top + cards.padding
  for line in card.lines {
    lines.push(paper.text(line.text, line.font, middle, y, :middle, color))
    y += line.font.line_height()
  }

  """
    <g class="card">
    <rect x="{middle - card.width / 2}" y="{top}" width="{card.width}" height="{card.height()}" rx="{if card.look is :patch { 2 } else { 10 }}" fill="{fill(card.look)}" stroke="{outline}" stroke-width="2" stroke-dasharray="{dashes}"/>
    {lines}</g>

    """
}

fn draw_next_page(edit shapes: List<Html>, page: Page, node: Node, next_page: Int) {
  x = middle_of(page, node) + node.card.width / 2 + 8
  lines = bold.wrap("to page {next_page}", paper.right + 4 - x)
  for index, line in lines {
    y = area_top + node.y + (2 * index - lines.size) * bold.line_height() / 2
    shapes.push(paper.text(line, bold, x, y))
  }
}

pub fn draw(page: Page) -> Contents {
  var shapes = List<Html>()
  for column in 0..page.sittings.size { draw_column(edit shapes, page, column) }

  // The cards go on top, and hide the ends of the branches.
  for node in page.nodes {
    for source in node.sources { shapes.push(draw_branch(page, page.nodes[source], node)) }
  }

  for node in page.nodes {
    shapes.push(draw_card(page, node))
    if node.next_page is some(next_page) { draw_next_page(edit shapes, page, node, next_page) }
  }

  footer = if page.nodes.any(node => node.card.has_open_seam) {
    "Dashes mean that a partial seam is still open, between its START and its FINISH."
  } else {
    "Sew where two branches meet, and pin the letter to what you've made."
  }

  Contents { shapes, footer }
}
