// Divides the assembly's tree among pages, and places its cards on them.
//
// A page has a column for each of its sittings. A figure is a part of the tree that's drawn in one
// piece, and a page holds one or more of them, one below another.
import ./assembly { Assembly, Piece }
import ./cards { Card }

pub const max_columns = 5
pub const area_height = 440
const card_gap = 12

// The room that a figure takes.
data Extent { height: Int, sittings: List<Int> = [] }

fn Extent.above(take self, other: Extent) -> Extent {
  var sittings = (@sittings + other.sittings).sorted()
  sittings.dedup()
  Extent { height: @height + other.height, sittings }
}

fn Extent.fits(self) -> Bool { @height <= area_height and @sittings.size <= max_columns }

// Each list is by unit.
type Figures {
  extents: List<Extent> = [],  // of the unit's card and all that leads to it in its figure
  ends_figure: List<Bool> = [],
}

fn leaf_extent(card: Card) -> Extent { Extent { height: card.height() + card_gap } }

fn Figures.extent_of(self, assembly: Assembly, piece: Piece) -> Extent {
  match piece {
    :patch(patch) => leaf_extent(cards.for_patch(assembly.quilt.patch_names[patch]))
    // The page isn't known yet, and makes no difference to the height.
    :unit(at) if @ends_figure[at] => leaf_extent(cards.for_continued(assembly.units[at], 0))
    :unit(at) => @extents[at]
  }
}

fn Figures.extent_up_to(self, assembly: Assembly, at: Size) -> Extent {
  unit = assembly.units[at]
  var extent = Extent { height: 0, sittings: [unit.sitting] }
  for piece in unit.pieces { extent = extent.above(@extent_of(assembly, piece)) }
  Extent { ..extent, height: max(extent.height, cards.for_unit(unit).height() + card_gap) }
}

// Makes room for a unit, if need be, by drawing one or both of its pieces as figures of their own.
fn Figures.make_room(edit self, assembly: Assembly, at: Size) {
  if @extent_up_to(assembly, at).fits() { return }
  pieces =
    assembly.units[at].pieces.filter_map(piece => if piece is :unit(unit) { unit } else { none })
  for piece in pieces.sorted_by(unit => -@extents[unit].height) {
    @ends_figure[piece] = true
    if @extent_up_to(assembly, at).fits() { return }
    @ends_figure[piece] = false
  }

  for piece in pieces { @ends_figure[piece] = true }
}

fn Figures.of(assembly: Assembly) -> Figures {
  var figures = Figures {}
  for at in 0..assembly.units.size {
    figures.make_room(assembly, at)
    figures.extents.push(figures.extent_up_to(assembly, at))
    figures.ends_figure.push(at == assembly.units.size - 1)
  }

  figures
}

// A card in its place.
pub data Node {
  card: Card,
  column: Size?,             // A leaf is in no column.
  y: Int,                    // from the top of the area to the middle of the card
  sources: List<Size> = [],  // the earlier nodes of the page whose branches run into this one
  next_page: Int? = none,    // where its branch is continued
}

pub data Page { sittings: List<Int>, nodes: List<Node> }

// Uses a page's spare room to move its branches apart, though not so far that they look unrelated.
fn Page.spread_out(edit self, packed_height: Int) {
  height = min(packed_height * 7 / 4, area_height)
  for edit node in @nodes {
    node.y = (area_height - height) / 2 + node.y * height / packed_height
  }
}

// Pages are numbered from 1.
pub data Layout { pages: List<Page>, page_of: List<Int> }  // page_of is by unit.

// The figures that share a page, each given by its last unit.
data Sheet { extent: Extent, figures: List<Size> }

// Figures come in the order that they're completed, so a unit is only ever continued on a later
// page.
fn Figures.sheets(self) -> List<Sheet> {
  var sheets = List<Sheet>()
  for at, extent in @extents {
    if not @ends_figure[at] { continue }
    if edit sheets.last() is some(sheet) and sheet.extent.above(extent).fits() {
      sheet.extent = sheet.extent.above(extent)
      sheet.figures.push(at)
    } else {
      sheets.push(Sheet { extent, figures: [at] })
    }
  }

  sheets
}

type Placer { assembly: read Assembly, figures: Figures, page_of: List<Int> }

// Adds the nodes up to a unit, in a band of the page that begins at `top`. The unit's own is last.
fn Placer.place(self, edit page: Page, at: Size, top: Int) {
  unit = @assembly.units[at]
  band = @figures.extents[at].height
  heights = unit.pieces.map(piece => @figures.extent_of(@assembly, piece).height)
  var sources = List<Size>(), next_top = top + (band - heights.sum()) / 2
  for index, piece in unit.pieces {
    y = next_top + heights[index] / 2
    match piece {
      :patch(patch) => {
        card = cards.for_patch(@assembly.quilt.patch_names[patch])
        page.nodes.push(Node { card, column: none, y })
      }
      :unit(earlier) if @figures.ends_figure[earlier] => {
        card = cards.for_continued(@assembly.units[earlier], @page_of[earlier])
        page.nodes.push(Node { card, column: none, y })
      }
      :unit(earlier) => @place(edit page, earlier, next_top)
    }

    sources.push(page.nodes.size - 1)
    next_top += heights[index]
  }

  // A tall card has to stay inside its band.
  card = cards.for_unit(unit)
  reach = (card.height() + card_gap) / 2
  middle = sources.sum(source => page.nodes[source].y) / sources.size
  column =
    page.sittings.find(unit.sitting) else panic("a page has a column for each of its sittings")
  page.nodes.push(Node { card, column, y: middle.clamp(top + reach, top + band - reach), sources })
}

pub fn lay_out(assembly: Assembly) -> Layout {
  figures = Figures.of(assembly)
  sheets = figures.sheets()

  var page_of = List.filled(assembly.units.size, 0), next_pages = Map<Size, Int>()
  for index, sheet in sheets {
    for last in sheet.figures { page_of[last] = index + 1 }
  }

  for at, unit in reverse assembly.units {
    for piece in unit.pieces {
      :unit(earlier) = piece else continue
      if figures.ends_figure[earlier] {
        next_pages[earlier] = page_of[at]
      } else {
        page_of[earlier] = page_of[at]
      }
    }
  }

  placer = Placer { assembly, figures, page_of }
  pages = sheets.map(sheet => {
    var page = Page { sittings: sheet.extent.sittings, nodes: [] }, top = 0
    for last in sheet.figures {
      placer.place(edit page, last, top)
      page.nodes[page.nodes.size - 1].next_page = next_pages.get(last)
      top += placer.figures.extents[last].height
    }

    page.spread_out(sheet.extent.height)
    page
  })

  Layout { pages, page_of: placer.page_of }
}
