import ./design { Design }
import ./samples
import ./flags

test "a line sets the dots along it" {
  var cells = Map<(Int, Int), Cell>()
  draw_line(edit cells, vec2(0.5, 0.5), vec2(3.5, 3.5), Style {})
  expect cells.map((at, cell) => (at, cell.dots)) == [((0, 0), 0x11), ((1, 0), 0x84)]
}

test "any design can be drawn at any size" (chair: Design, columns: u8, rows: u8) {
  var frame = Frame.new((Int(columns), Int(rows)))
  draw_views(edit frame, drawing.top_view(chair, []), drawing.side_view(chair, []))
  expect columns < 30
    or rows < 4
    or (frame.text().contains("Top") and frame.text().contains("Side"))
}

// One view's dots on the smallest screen, without their colors.
fn dots(view: Drawing) -> Text { picture(view, (26, 19), 0.08).text() }

test "the middle rail adds dots to both views, even if it and the side rails are red" {
  var chair = samples.with_middle(each(10, 50, 90))
  chair.rails.left_diagonal = each(none, 160)
  var bare = copy chair
  bare.rails.middle_at = none
  raised = flags.all(chair)
  expect dots(drawing.top_view(chair, raised)) != dots(drawing.top_view(bare, raised))
  expect dots(drawing.side_view(chair, raised)) != dots(drawing.side_view(bare, raised))
}
