// The words on a sheet, in the order that they were written.
fn words(page: Str) -> List<Text> {
  page.lines().filter(line => line.starts_with("<text")).map(line => {
    after_tag = line.cut('>').1 else panic("it's an element")
    after_tag.trim_suffix("</text>").replace("&#39;", "'")
  })
}

test "the starting design fits on A4, with its measurements and both views" {
  var chair = design.side_chair
  (chair.rails.left_diagonal, chair.rails.right_diagonal) = each((none, none), (100, 130))
  page = svg(chair)
  expect page.contains(`width="210.00mm" height="297.00mm"`)
  for expected in ["No flags.", "Top (front ↑)", "Side (front →)", "-20.0°|Rake", "450.0|Height"] {
    expect words(page).join("|").contains(expected)
  }
}

test "the sheet has every table and every flag that the screen has" (chair: Design) {
  written = words(svg(chair))
  for shown in [
    tables.drilling_table(chair),
    tables.cut_table(chair),
    tables.footprint_table(chair),
  ] {
    expect written.join("|").contains(shown.rows.map(cells => cells.join("|")).join("|"))
  }

  for cells in tables.mortise_table(chair).rows[1..] {
    expect written.join("|").contains(cells.join("|"))
  }

  expect written.filter(text => text.starts_with("! "))
    == flags.all(chair).map(flag => "! {flag.message()}")
  expect written.has("No flags.") == flags.all(chair).is_empty()
}

test "a sheet gives back its design" (chair: Design) { expect read_design(svg(chair)) == chair }

test "what isn't a whole sheet, or has a figure out of range, is refused" {
  page = svg(design.side_chair)
  expect read_design(each("", "<svg></svg>", page.first_bytes(300))) fails NotASheet {}
  expect read_design(page.replace(":-20.0", ":-90.0")) fails json.Error { path: "back.rake", .. }
}
