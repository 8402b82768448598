// Divides the assembly's tree among pages, and places its cards on them.
//
// A page has a column for each of its sittings. A figure is a part of the tree that's drawn in one
// piece, and a page holds one or more of them, one below another.
import ./assembly { Assembly, Piece, Unit }
import ./cards { Card }

pub const max_columns = 5
pub const area_height = 440
const card_gap = 12

// The room that a figure takes.
data Extent { height: Int, sittings: List<Int> = [] }

fn Extent.above(take self, other: Extent) -> Extent {
  var sittings = (@sittings + other.sittings).sorted()
  sittings.dedup()
  Extent { height: @height + other.height, sittings }
}

fn Extent.fits(self) -> Bool { @height <= area_height and @sittings.size <= max_columns }

// Each list is by unit.
type Figures {
  extents: List<Extent> = [],  // of the unit's card and all that leads to it in its figure
  ends_figure: List<Bool> = [],
}

fn leaf_extent(card: Card) -> Extent { Extent { height: card.height() + card_gap } }

fn Figures.extent_of(self, assembly: Assembly, piece: Piece) -> Extent {
  match piece {
    :patch(patch) => leaf_extent(cards.for_patch(assembly.quilt.patch_names[patch]))
    // The page isn't known yet, and makes no difference to the height.
    :unit(at) if @ends_figure[at] => leaf_extent(cards.for_continued(assembly.units[at], 0))
    :unit(at) => @extents[at]
  }
}

fn Figures.extent_up_to(self, assembly: Assembly, at: Size) -> Extent {
  unit = assembly.units[at]
  var extent = Extent { height: 0, sittings: [unit.sitting] }
  for piece in unit.pieces { extent = extent.above(@extent_of(assembly, piece)) }
  Extent { ..extent, height: max(extent.height, cards.for_unit(unit).height() + card_gap) }
}

// Makes room for a unit, if need be, by drawing one or both of its pieces as figures of their own.
fn Figures.make_room(edit self, assembly: Assembly, at: Size) {
  if @extent_up_to(assembly, at).fits() { return }
  pieces =
    assembly.units[at].pieces.filter_map(piece => if piece is :unit(unit) { unit } else { none })
  for piece in pieces.sorted_by(unit => -@extents[unit].height) {
    @ends_figure[piece] = true
    if @extent_up_to(assembly, at).fits() { return }
    @ends_figure[piece] = false
  }

  for piece in pieces { @ends_figure[piece] = true }
}

fn Figures.of(assembly: Assembly) -> Figures {
  claim result.extents.size == assembly.units.size
    and result.ends_figure.size == assembly.units.size
  claim result.ends_figure.last() != false

  var figures = Figures {}
  for at in 0..assembly.units.size {
    figures.make_room(assembly, at)
    figures.extents.push(figures.extent_up_to(assembly, at))
    figures.ends_figure.push(at == assembly.units.size - 1)
  }

  figures
}

// A card in its place.
pub data Node {
  piece: Piece,  // what the card stands for
  card: Card,
  column: Size?,             // A leaf is in no column.
  y: Int,                    // from the top of the area to the middle of the card
  sources: List<Size> = [],  // the earlier nodes of the page whose branches run into this one
  next_page: Int? = none,    // where its branch is continued
}

pub data Page { sittings: List<Int>, nodes: List<Node> }

// Whether a node is where a unit is made, and not where it's continued.
spec fn Node.makes(self, at: Int) -> Bool {
  @piece is :unit(own) and own == at and @column is not none
}

// Whether each unit's card has that unit's letter, and the branches that run into it come from just
// the pieces that were joined.
spec fn are_lettered(nodes: [Node], units: [Unit], page_of: [Int]) -> Bool {
  every node in nodes {
    if node.piece is :unit(at) {
      at < units.size
        and at < page_of.size
        and if node.column is none {
          node.card.continues(units[at], page_of[at])
        } else {
          node.card.makes(units[at]) and come_from(nodes, node.sources, units[at].pieces)
        }
    }
  }
}

spec fn come_from(nodes: [Node], sources: [Size], pieces: [Piece]) -> Bool {
  sources.size == pieces.size and every index, source in sources {
    source < nodes.size and nodes[source].piece == pieces[index]
  }
}

// Whether each unit that's continued here is the last of a figure.
spec fn continue_figures(nodes: [Node], ends_figure: [Bool]) -> Bool {
  every node in nodes {
    if node.piece is :unit(at) and node.column is none { ends_figure.get(at) == true }
  }
}

// Whether two lists differ only in where their cards are, and in what's written beside them.
spec fn have_same_cards(one: [Node], other: [Node]) -> Bool {
  one.size == other.size and every at, node in one {
    node.piece == other[at].piece
      and node.card == other[at].card
      and node.column == other[at].column
      and node.sources == other[at].sources
  }
}

// Uses a page's spare room to move its branches apart, though not so far that they look unrelated.
fn Page.spread_out(edit self, packed_height: Int) {
  claim have_same_cards(@nodes, old @nodes)

  height = min(packed_height * 7 / 4, area_height)
  for edit node in @nodes {
    node.y = (area_height - height) / 2 + node.y * height / packed_height
  }
}

// The pages are numbered on from `first_page`.
pub data Branches { first_page: Int, pages: List<Page>, page_of: List<Int> }  // page_of is by unit.

spec fn Branches.shows_making_of(self, at: Int) -> Bool {
  number = @page_of.get(at) else return false
  page = @pages.get(number - @first_page) else return false
  page.nodes.any(node => node.makes(at))
}

// The figures that share a page, each given by its last unit.
data Sheet { extent: Extent, figures: List<Size> }

// Figures come in the order that they're completed, so a unit is only ever continued on a later
// page.
fn Figures.sheets(self) -> List<Sheet> {
  claim every at in 0..@extents.size {
    if @ends_figure.get(at) == true { result.any(sheet => sheet.figures.has(at)) }
  }

  var sheets = List<Sheet>()
  for at, extent in @extents {
    if not @ends_figure[at] { continue }
    if edit sheets.last() is some(sheet) and sheet.extent.above(extent).fits() {
      sheet.extent = sheet.extent.above(extent)
      sheet.figures.push(at)
    } else {
      sheets.push(Sheet { extent, figures: [at] })
    }
  }

  sheets
}

type Placer { assembly: read Assembly, figures: Figures, page_of: List<Int> }
  claim @page_of.size == @assembly.units.size

spec fn Placer.has_drawn_well(self, nodes: [Node]) -> Bool {
  are_lettered(nodes, @assembly.units, @page_of) and continue_figures(nodes, @figures.ends_figure)
}

// Adds the nodes up to a unit, in a band of the page that begins at `top`. The unit's own is last.
fn Placer.place(self, edit page: Page, at: Size, top: Int) {
  proved require @has_drawn_well(page.nodes)
  claim @has_drawn_well(page.nodes)
  claim (old page.nodes).is_prefix_of(page.nodes)
  claim page.nodes.size > (old page.nodes).size and page.nodes[page.nodes.size - 1].makes(at)

  unit = @assembly.units[at]
  band = @figures.extents[at].height
  heights = unit.pieces.map(piece => @figures.extent_of(@assembly, piece).height)
  var sources = List<Size>(), next_top = top + (band - heights.sum()) / 2
  for index, piece in unit.pieces {
    invariant @has_drawn_well(page.nodes) and (old page.nodes).is_prefix_of(page.nodes)
    invariant come_from(page.nodes, sources, unit.pieces[..index])

    y = next_top + heights[index] / 2
    match piece {
      :patch(patch) => {
        card = cards.for_patch(@assembly.quilt.patch_names[patch])
        page.nodes.push(Node { piece, card, column: none, y })
      }
      :unit(earlier) if @figures.ends_figure[earlier] => {
        card = cards.for_continued(@assembly.units[earlier], @page_of[earlier])
        page.nodes.push(Node { piece, card, column: none, y })
      }
      :unit(earlier) => @place(edit page, earlier, next_top)
    }

    sources.push(page.nodes.size - 1)
    next_top += heights[index]
  }

  // A tall card has to stay inside its band.
  card = cards.for_unit(unit)
  reach = (card.height() + card_gap) / 2
  middle = sources.sum(source => page.nodes[source].y) / sources.size
  column =
    page.sittings.find(unit.sitting) else panic("a page has a column for each of its sittings")
  page.nodes.push(Node {
    piece: :unit(at),
    card,
    column,
    y: middle.clamp(top + reach, top + band - reach),
    sources,
  })
}

// `next_pages` has the page on which each figure is continued.
fn Placer.page_for(self, sheet: Sheet, next_pages: Map<Size, Int>) -> Page {
  claim @has_drawn_well(result.nodes)
  claim every last in sheet.figures { result.nodes.any(node => node.makes(last)) }

  var page = Page { sittings: sheet.extent.sittings, nodes: [] }, top = 0
  for last in sheet.figures {
    @place(edit page, last, top)
    page.nodes[page.nodes.size - 1].next_page = next_pages.get(last)
    top += @figures.extents[last].height
  }

  page.spread_out(sheet.extent.height)
  page
}

spec fn is_on_sheet(sheets: [Sheet], first_page: Int, page_of: [Int], at: Int) -> Bool {
  number = page_of.get(at) else return false
  sheet = sheets.get(number - first_page) else return false
  sheet.figures.has(at)
}

pub fn lay_out(assembly: Assembly, first_page: Int = 1) -> Branches {
  claim result.first_page == first_page
  claim every page in result.pages { are_lettered(page.nodes, assembly.units, result.page_of) }

  // A unit that's continued is made on the page that its card names.
  claim every page in result.pages {
    every node in page.nodes {
      if node.piece is :unit(at) and node.column is none { result.shows_making_of(at) }
    }
  }

  // The top is drawn, and so is all that leads to it.
  claim assembly.units.is_empty() or result.shows_making_of(assembly.units.size - 1)

  figures = Figures.of(assembly)
  sheets = figures.sheets()

  var page_of = List.filled(assembly.units.size, 0), next_pages = Map<Size, Int>()
  for index, sheet in sheets {
    invariant every done in sheets[..index] {
      every last in done.figures { is_on_sheet(sheets, first_page, page_of, last) }
    }

    for last in sheet.figures { page_of[last] = first_page + index }
  }

  for at, unit in reverse assembly.units {
    invariant every last, ends in figures.ends_figure {
      if ends { is_on_sheet(sheets, first_page, page_of, last) }
    }

    for piece in unit.pieces {
      :unit(earlier) = piece else continue
      if figures.ends_figure[earlier] {
        next_pages[earlier] = page_of[at]
      } else {
        page_of[earlier] = page_of[at]
      }
    }
  }

  placer = Placer { assembly, figures, page_of }
  pages = sheets.map(sheet => placer.page_for(sheet, next_pages))
  Branches { first_page, pages, page_of: placer.page_of }
}
