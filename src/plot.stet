// Draws the views on the terminal in braille, which has two dots by four in each cell.
import vectors { vec2 }
import extra/tui { Frame, Style }
import ./drawing { Drawing, Part, Spot, Stroke }

const blank_braille: u32 = 0x2800
const dot_bits: [[u8; 2]; 4] = [[0x01, 0x08], [0x02, 0x10], [0x04, 0x20], [0x40, 0x80]]

// Side by side or one above the other, whichever lets them be larger, and both at one scale.
pub fn draw_views(edit frame: Frame, first: Drawing, second: Drawing) {
  if frame.columns < 8 or frame.rows < 4 { return }

  beside = (frame.columns / 2, frame.rows)
  above = (frame.columns, frame.rows / 2)
  is_beside = shared_scale(first, second, beside) >= shared_scale(first, second, above)
  size = if is_beside { beside } else { above }
  scale = shared_scale(first, second, size)
  frame.put_frame(0, 0, picture(first, size, scale))
  if is_beside {
    frame.put_frame(size.0, 0, picture(second, size, scale))
  } else {
    frame.put_frame(0, size.1, picture(second, size, scale))
  }
}

fn shared_scale(first: Drawing, second: Drawing, size: (Int, Int)) -> F64 {
  // This leaves a row for the title, and a gap between the pictures.
  dots = vec2(F64(size.0 * 2 - 3), F64(size.1 * 4 - 6))
  min(first.scale_to_fit(dots), second.scale_to_fit(dots))
}

data Cell { dots: u8 = 0, style: Style = Style {} }

fn picture(view: Drawing, size: (Int, Int), scale: F64) -> Frame {
  var cells = Map<(Int, Int), Cell>()
  centre = vec2(F64(size.0), F64(size.1 * 2 + 2))

  // A cell has one color, so flagged strokes go last.
  for stroke in view.placed(centre, scale).sorted_by(stroke => stroke.is_flagged) {
    spots = visible_spots(stroke)
    for at in 1..spots.size {
      draw_line(edit cells, spots[at - 1], spots[at], style(stroke))
    }
  }

  var frame = Frame.new(size)
  frame.put((size.0 - view.title.char_count()) / 2, 0, view.title, Style { bold: true })
  for (column, row), cell in cells {
    glyph = Char.of(blank_braille + cell.dots) else panic("every pattern of dots is a character")
    frame.put(column, row, "{glyph}", cell.style)
  }

  frame
}

// End on, the middle rail would be one of the side rail's own dots, so it's a tick across them.
fn visible_spots(stroke: Stroke) -> List<Spot> {
  if stroke.part is not :middle_rail or not stroke.is_end_on { return stroke.spots }
  [stroke.spots[0] - vec2(0.0, 1.0), stroke.spots[0] + vec2(0.0, 1.0)]
}

fn draw_line(edit cells: Map<(Int, Int), Cell>, from: Spot, to: Spot, look: Style) {
  steps = whole((to - from).max_abs_component()) + 1
  for step in 0..=steps {
    spot = from.mix(to, F64(step) / F64(steps))
    (x, y) = (whole(spot.x), whole(spot.y))
    edit cell = cells.get_or_insert((x / 2, y / 4), Cell {})
    cell = Cell { dots: cell.dots | dot_bits[y % 4][x % 2], style: look }
  }
}

fn whole(dots: F64) -> Size {
  dots.floor().to_int(0, Size.largest()) else panic("the drawing was scaled to fit")
}

fn style(stroke: Stroke) -> Style {
  if stroke.is_flagged { Style { color: :red, bold: true } } else { part_style(stroke.part) }
}

table part_style(part: Part) -> Style {
  :leg or :hole => Style { color: :yellow }
  :rail         => Style { color: :green }
  :middle_rail  => Style { color: :magenta }
  :seat         => Style {}
  :sight_line   => Style { color: :cyan }
  :floor        => Style { dim: true }
}
