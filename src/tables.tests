import ./samples { square_stool }

fn lines(shown: Table) -> List<Text> { shown.rows.map(cells => cells.join(" | ")) }

test "the cut list has each piece once, with a dash for one that has no room" {
  var chair = square_stool
  chair.back.from_centre = 20
  (chair.rails.front, chair.rails.back, chair.rails.sides) = (100, 100, 150)
  expect lines(cut_table(chair)) == [
    "Cut list | Clear | + Joints | = Cut",
    "Front legs ×2 | 400.0 | 55.0 | 455.0",
    "Back legs ×2 | 400.0 | 55.0 | 455.0",
    "Front rail | 360.0 | 50.0 | 410.0",
    "Back rail | – | – | –",
    "Side rails ×2 | 309.9 | 50.0 | 359.9",
  ]
}

test "each end of a rail has a hole" {
  var chair = square_stool
  chair.rails.left_diagonal = 120
  expect lines(mortise_table(chair))[1..]
    == ["Diagonal L | Front L | 280.0 | 90.0°", "Diagonal L | Back R | 280.0 | 90.0°"]
}

test "every printed cut is its clear length plus its joints" (chair: Design) {
  for cells in cut_table(chair).rows[1..] {
    if cells[1..].filter_map(cell => measure.Mm.read(cell)) is [clear, joints, length] {
      expect clear + joints == length
    } else {
      expect cells[1..] == [blank, blank, blank]
    }
  }
}
