// The bench sheet: an SVG picture of an A4 page. Its units are millimetres of paper, unless it's
// shrunk to fit. It also carries the design, so that it can be opened again.
import json
import markup
import vectors { vec2 }
import unicode/wrapping
import ./design { Design }
import ./drawing { Part, Spot, Stroke }
import ./fields { Field, Group }
import ./flags { Flag }
import ./tables { Table }

// A saved sheet opens as stale unless it's drawn the same to the byte, so changing any of these
// makes every older one stale.
const page_width = 210.0
const page_height = 297.0
const margin = 14.0
const right_edge = page_width - margin
const finest_line = 0.25
const red = "#c00000"

// Down the page. Text is placed by its baseline.
const title_baseline = margin + 4.0
const title_height = 7.0
const line_height = 4.2
const key_line_height = 3.1
const underline_drop = 1.1
const gap_after_flags = 2.0
const gap_after_group = 2.5
const gap_after_table = 3.5
const foot_margin = 5.0

// The two views are side by side, each under its title.
const view_height = 72.0
const gap_between_views = 8.0
const gap_above_view = 3.0
const gap_below_view = 9.0

// Below the views, the measurements are on the left and the tables on the right.
const measurements_right = 64.0
const tables_left = 76.0
const figures_width = 100.0  // shared by a table's columns of figures
const widest_column = 22.0
const key_line_chars = 95.0  // as many small letters as fit across a table

// Each section is added at `y`, and moves it down.
type Pen { y: F64, elements: List<Html> = [] }

pub fn svg(chair: Design) -> Text {
  raised = flags.all(chair)
  var pen = Pen { y: title_baseline }
  pen.write("Chair leg angle sheet", margin, Font { size: 6.0, weight: "bold" })
  pen.write("Millimetres and degrees. Left and right are the sitter's.", right_edge, Font {
    ..small,
    anchor: "end",
  })

  pen.y += title_height
  pen.add_flags(raised)
  pen.y += gap_after_flags
  pen.add_views(chair, raised)

  top = pen.y
  pen.add_measurements(chair)
  left_end = replace(edit pen.y, top)
  pen.add_tables(chair)

  // The page shows a box of its own shape round all that's written, so a long sheet shrinks evenly.
  height = max(page_height, max(left_end, pen.y) + foot_margin)
  width = page_width * (height / page_height)
  left = (page_width - width) / 2.0
  page: Html = """
    <svg xmlns="http://www.w3.org/2000/svg" width="{number(page_width)}mm" height="{number(page_height)}mm" viewBox="{number(left)} 0 {number(width)} {number(height)}" font-family="Helvetica, Arial, sans-serif">
    <desc id="chair-design">{json.encode(chair)}</desc>
    <rect x="{number(left)}" width="100%" height="100%" fill="white"/>
    {pen.elements}</svg>

    """
  page.xml()
}

pub data NotASheet {}

pub fn read_design(page: [u8]) -> Design {
  text = page.utf8() else fail NotASheet {}
  (_, some(rest)) = text.cut_text(`<desc id="chair-design">`) else fail NotASheet {}
  (escaped, some(_)) = rest.cut_text("</desc>") else fail NotASheet {}

  // A design has only names and numbers, so its quotes are all that's escaped.
  json.decode_saved<Design>(escaped.replace("&quot;", `"`))
}

fn Pen.add_flags(edit self, raised: [Flag]) {
  if raised.is_empty() { return @write_line("No flags.", margin, Font {}) }

  @write_line("FLAGGED: check these before you cut", margin, Font { weight: "bold", color: red })
  for flag in raised {
    @write_line("! {flag.message()}", margin, Font { color: red })
  }
}

fn Pen.add_views(edit self, chair: Design, raised: [Flag]) {
  views = [drawing.top_view(chair, raised), drawing.side_view(chair, raised)]
  half = (right_edge - margin) / 2.0
  box = vec2(half - gap_between_views, view_height)
  scale = min(views[0].scale_to_fit(box), views[1].scale_to_fit(box))
  for at, view in views {
    middle = margin + half * (F64(at) + 0.5)
    @write(view.title, middle, Font { weight: "bold", anchor: "middle" })
    strokes = view.placed(vec2(middle, @y + gap_above_view + view_height / 2.0), scale)
    for stroke in strokes.sorted_by(layer) { @draw(stroke) }
  }

  @y += gap_above_view + view_height + gap_below_view
}

// A rail's disc is small enough for another part to hide, so those go on top, with red ones last.
// The middle rail's is above even those, since it's inside the side rails, which can be discs too.
fn layer(stroke: Stroke) -> Int {
  match stroke.part {
    :middle_rail if stroke.is_end_on => 3
    :rail if stroke.is_end_on => if stroke.is_flagged { 2 } else { 1 }
    else => 0
  }
}

fn Pen.add_measurements(edit self, chair: Design) {
  for group in Group.all {
    @underline(margin, measurements_right)
    @write_line(group.title, margin, Font { weight: "bold" })
    for field in Field.all.filter(field => field.group == group) {
      is_bare = field.kind.unit == "mm" or field.read(chair) is none
      sign = if is_bare { "" } else { field.kind.unit }
      @write("{field.text(chair)}{sign}", measurements_right, Font { anchor: "end" })
      @write_line(field.title, margin, Font {})
    }

    @y += gap_after_group
  }
}

// A table with only a heading is left out, since it would use paper and could shrink the print. The
// screen keeps one, so that its page isn't blank.
fn Pen.add_tables(edit self, chair: Design) {
  for shown in tables.all(chair) {
    if shown.has_figures() { @add_table(shown) }
  }
}

fn Pen.add_table(edit self, shown: Table) {
  pitch = min(widest_column, figures_width / F64(shown.rows[0].size - 1))
  @underline(tables_left, right_edge)
  for row, cells in shown.rows {
    font = Font { weight: if row == 0 { "bold" } else { "normal" } }
    @write(cells[0], tables_left, font)
    for column in 1..cells.size {
      @write(cells[column], right_edge - pitch * F64(cells.size - 1 - column), Font {
        ..font,
        anchor: "end",
      })
    }

    @y += line_height
  }

  for line in wrapping.at_spaces(shown.key, key_line_chars, word => F64(word.char_count())) {
    @write(line, tables_left, small)
    @y += key_line_height
  }

  @y += gap_after_table
}

data Font {
  size: F64 = 3.2,
  weight: Text = "normal",
  anchor: Text = "start",
  color: Text = "black",
}

const small = Font { size: 2.5, color: "#555555" }

fn Pen.write(edit self, text: Str, x: F64, font: Font) {
  @elements.push("""
    <text x="{number(x)}" y="{number(@y)}" font-size="{number(font.size)}" font-weight="{font.weight}" text-anchor="{font.anchor}" fill="{font.color}">{text}</text>

    """)
}

fn Pen.write_line(edit self, text: Str, x: F64, font: Font) {
  @write(text, x, font)
  @y += line_height
}

// Underlines the row that's about to be written.
fn Pen.underline(edit self, left: F64, right: F64) {
  y = @y + underline_drop
  @draw_line([vec2(left, y), vec2(right, y)], finest_line, Ink { color: "black" })
}

data Ink { color: Str, fill: Str = "none", dashes: Str = "none" }

table ink(part: Part) -> Ink {
  :leg         => Ink { color: "#c9a877" }
  :rail        => Ink { color: "#8a9a72" }
  :middle_rail => Ink { color: "#24421c" }
  :seat        => Ink { color: "black", fill: "#eadfc8" }
  :hole        => Ink { color: "#5a4325", fill: "#5a4325" }
  :sight_line  => Ink { color: "#004a99", dashes: "1.5 0.8" }
  :floor       => Ink { color: "black" }
}

fn Pen.draw(edit self, stroke: Stroke) {
  look = if stroke.is_flagged { Ink { color: red, fill: red } } else { ink(stroke.part) }
  width = max(stroke.width, finest_line)
  if stroke.is_end_on {
    centre = stroke.spots[0].mix(stroke.spots[1], 0.5)

    // The rim sets it off even from a side rail that's also red. It's painted under the disc, which
    // keeps its size.
    rim = if stroke.part is :middle_rail { "white" } else { "none" }
    return @elements.push("""
      <circle cx="{number(centre.x)}" cy="{number(centre.y)}" r="{number(width / 2.0)}" fill="{look.color}" stroke="{rim}" stroke-width="{number(2.0 * finest_line)}" paint-order="stroke"/>

      """)
  }

  @draw_line(long_enough(stroke.spots), width, look)
}

fn Pen.draw_line(edit self, spots: [Spot], width: F64, look: Ink) {
  points = spots.map(spot => "{number(spot.x)},{number(spot.y)}").join(" ")
  @elements.push("""
    <polyline points="{points}" stroke="{look.color}" stroke-width="{number(width)}" stroke-dasharray="{look.dashes}" fill="{look.fill}" fill-opacity="0.6"/>

    """)
}

// A line's ink stops at its ends, so one that's too short to see is stretched.
fn long_enough(spots: [Spot]) -> List<Spot> {
  [from, to] = spots else return spots
  if (to - from).length() >= finest_line { return spots }
  (centre, reach) = (from.mix(to, 0.5), (to - from).normalize_or_zero() * (finest_line / 2.0))
  [centre - reach, centre + reach]
}

fn number(value: F64) -> Text { value.to_fixed(2) }
