// What every page has in common. A page is US Letter, turned on its side, and is measured in
// points.
import markup
import ./lettering { Font, body }

pub const left = 36
pub const right = 756
pub const top = 76      // below the title
pub const bottom = 556  // above the footer
pub const ink = "#111111"
pub const patch_color = "#fff6e3"
pub const partial_color = "#9c1c12"

// Every page begins with this, which is how a later run knows the files that it may replace.
pub const signature = "<?xml version=\"1.0\" encoding=\"UTF-8\"?>\n<!-- A page by quilt-order -->\n"

// A page has margins of its own. Without the style, a browser adds more, and shrinks the print.
const opening = """
  <svg xmlns="http://www.w3.org/2000/svg" width="11in" height="8.5in" viewBox="0 0 792 612" font-family="Arial, Helvetica, 'Liberation Sans', sans-serif">
  <style>@page \{ size: 11in 8.5in; margin: 0 }</style>

  """

const title_font = Font { size: 26, is_bold: true }
const page_number_width = 180

pub type Anchor = start | middle | end

// A page before it's given its title and its number.
pub data Contents { shapes: List<Html>, footer: Text }

// `y` is the top of the line.
pub fn text(
  words: Str,
  font: Font,
  x: Int,
  y: Int,
  anchor: Anchor = :start,
  color: Str = ink,
) -> Html {
  weight = if font.is_bold { "bold" } else { "normal" }
  """
    <text x="{x}" y="{y + font.size - 1}" font-size="{font.size}" font-weight="{weight}" text-anchor="{anchor.name}" fill="{color}">{words}</text>

    """
}

pub fn svg(title: Str, number: Int, count: Int, contents: Contents) -> Text {
  heading = title_font.shorten(title, right - left - page_number_width)
  margins: List<Html> = [
    text(heading, title_font, left, 30),
    text("Page {number} of {count}", body, right, 38, :end),
    text(contents.footer, body, left, bottom + 10),
  ]
  page: Html = """
    <title>{title}, page {number}</title>
    <rect width="792" height="612" fill="#ffffff"/>
    <line x1="{left}" y1="66" x2="{right}" y2="66" stroke="{ink}" stroke-width="2"/>
    <line x1="{left}" y1="{bottom + 5}" x2="{right}" y2="{bottom + 5}" stroke="{ink}" stroke-width="1"/>
    {margins}{contents.shapes}
    """
  "{signature}{opening}{page.xml()}</svg>\n"
}
