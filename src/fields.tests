test "each field shows its own part of the design" {
  var chair = design.side_chair
  (chair.rails.back, chair.rails.left_diagonal) = (220, 100)
  (chair.rails.middle_at, chair.rails.middle_tenon) = (40, 11)
  expect Field.all.map(field => field.text(chair)).join(" ")
    == "450.0 3.0 45.0 400.0 460.0 400.0 160.0 70.0 10.0 8.0 125.0 330.0 12.0 -20.0 "
      + "36.0 25.0 6.0 15.0 16.0 24.0 210.0 220.0 170.0 100.0 none 40.0 10.0 11.0"
}

test "a field takes the ends of its range, and nothing beyond" {
  field = each(Field.all)
  for figure in [field.kind.low, field.kind.high] {
    expect field.with_figure(design.side_chair, figure).map(chair => field.read(chair) == figure)
      == true
  }

  for figure in [field.kind.low - 0.1, field.kind.high + 0.1] {
    expect field.with_figure(design.side_chair, figure) is none
  }
}

test "each hint fits on a line" { expect hint(each(Field.all)).char_count() <= 80 }
