import ./design { Design }

test "a line sets the dots along it" {
  var cells = Map<(Int, Int), Cell>()
  draw_line(edit cells, vec2(0.5, 0.5), vec2(3.5, 3.5), Style {})
  expect cells.map((at, cell) => (at, cell.dots)) == [((0, 0), 0x11), ((1, 0), 0x84)]
}

test "any design can be drawn at any size" (chair: Design, columns: u8, rows: u8) {
  var frame = Frame.new((Int(columns), Int(rows)))
  draw_views(edit frame, drawing.top_view(chair, []), drawing.side_view(chair, []))
  expect columns < 30
    or rows < 4
    or (frame.text().contains("Top") and frame.text().contains("Side"))
}
