// What the screen shows, and that the sheet says the same.
import ./printout
import ./samples { and_chairs }
import ./worksheet { Worksheet, chair_after, delete, down, page_down, screen_after, up }

fn holes_page(chair: Design, columns: Int = 80) -> Text {
  var worksheet = Worksheet(chair, (columns, 24))
  worksheet.press("\t").text()
}

// The rows of one panel, with each run of spaces as one. The form is 0, and the results are 1.
fn panel_rows(screen: tui.Frame, panel: Int) -> List<Text> {
  rows = screen.text()
    .lines()
    .filter_map(
      line => line.split_text("│").get(2 * panel + 1).map(row => row.words().list().join(" "))
    )
  rows.filter(row => not row.is_empty())
}

// This leaves out the keys, which wrap differently.
fn figures(rows: [Text]) -> Text {
  rows.filter(row => row.chars.any(char => char.is_digit() or char == '–')).join(" ")
}

fn braille(frame: tui.Frame) -> List<(Char, Style)> {
  var found = List<(Char, Style)>()
  for run in frame.runs().flat_map(row => row) {
    for char in run.text.chars {
      if char is '⠁'..='⣿' { found.push((char, run.style)) }
    }
  }

  found
}

// Types a figure, reads every page, saves, and compares all that was on the screen with the sheet.
fn expect_sheet_to_match_screen(chair: Design, keys: Str) {
  // It's tall enough that nothing scrolls.
  var worksheet = Worksheet(chair, (80, 200))
  cuts = worksheet.press(keys)
  rail_holes = worksheet.press("\t")
  flagged = worksheet.press("\t\t")
  after_saving = worksheet.press("s")
  expect worksheet.state.notice == "Saved a.svg"

  page = worksheet.disk.files["a.svg"].utf8_lossy()
  expect panel_rows(after_saving, 0)
      .map(row => row.trim_suffix(" mm").replace(" °", "°").replace(" %", "%"))
    == printout.measurements(page)

  expect figures(panel_rows(cuts, 1) + panel_rows(rail_holes, 1)) == figures(printout.results(page))

  warnings = printout.flags(page)
  if warnings == ["No flags."] {
    expect panel_rows(flagged, 1) == ["Nothing is flagged."] and cuts.text().contains("No flags")
  } else {
    expect panel_rows(flagged, 1).join(" ") == warnings[1..].join(" ")
    expect cuts.text().contains("! {warnings.size - 1} flag")
  }
}

test "the screen shows how to drill each hole" {
  expect screen_after("").contains("Sight line -51.4° +51.4° -149.7° +149.7°")
  expect screen_after("").contains("Tilt 12.7° 12.7° 22.9° 22.9°")
}

test "the screen shows the legs' lengths and the footprint" {
  expect screen_after("").contains("Front legs ×2 415.1 74.6 489.7")
  expect screen_after("").contains("Centres 462.8 412.0 456.2 632.0")
}

test "the smallest screen has each leg's Top and Foot, and still has the footprint" {
  var chair = design.side_chair
  (chair.rails.left_diagonal, chair.rails.right_diagonal) = each((none, none), (100, 130))
  screen = screen_after("", chair)
  expect screen.contains("Leg blanks Top + Clear + Foot = Cut")
  expect screen.contains("Front legs 54.9 415.1 19.7 489.7")
  expect screen.contains("Back legs 60.1 413.5 21.7 495.3")
  expect screen.contains("Centres 462.8 412.0 456.2 632.0")
}

test "the holes' figures are in columns, which open up if there's room" {
  small = holes_page(design.side_chair, each(80, 120))
  expect small.contains("│Rail holes  In leg  Down  Angle  Mark    Turn Round")
  expect small.contains("│Left rail  Front L 235.6  78.4° 290.5  +87.2° +27.4")
  expect holes_page(samples.legs_in_a_row())
    .contains("│Right rail  Back R 235.0  90.0° 286.0 +180.0° +56.5")
  expect holes_page(design.side_chair, 100)
    .contains("Front L    235.6    78.4°    290.5   +87.2°    +27.4")
}

test "the smallest screen has the whole key to the starting design's holes" {
  var worksheet = Worksheet()
  expect panel_rows(worksheet.press("\t"), 1)
    .join(" ")
    .contains(tables.rail_holes_table(design.side_chair).key)
}

test "the smallest screen has an H's cut and holes, and Page Down reaches their key" {
  keys = "{up.repeat(3)}50\r"
  expect screen_after(keys).contains("Middle rail 355.6 20.0 375.6")
  expect screen_after(keys).contains("Centres 462.8 412.0 456.2 632.0")
  expect screen_after("{keys}\t").contains("Left rail 192.4 94.7°")
  expect screen_after("{keys}\t").contains("Right rail 192.4 94.7°")
  expect screen_after("{keys}\t{page_down}").contains("A side rail's Mark")
  expect_sheet_to_match_screen(design.side_chair, keys)
}

test "with no rails, the screen's Rail holes still has its heading and its key" {
  keys = "{down.repeat(Int(Field.front_rail))}{"{delete}{down}".repeat(3)}"
  expect chair_after(keys).rails == design.Rails { diameter: 16, tenon: 24 }
  expect screen_after("{keys}\t").contains("Rail holes In leg Down Angle Mark Turn Round")
  expect screen_after("{keys}\t").contains("Down is along the leg's centre line")
}

test "with all seven rails, Page Down reaches the footprint on the smallest screen" {
  var chair = samples.with_middle(50)
  (chair.rails.left_diagonal, chair.rails.right_diagonal) = (100, 130)
  expect screen_after("", chair).contains("Middle rail 355.6 20.0 375.6")
  expect screen_after(page_down, chair).contains("Centres 462.8 412.0 456.2 632.0")
}

test "every page shows that there are flags, and the last lists them" {
  var chair = design.side_chair
  (chair.front.from_front, chair.back.from_front) = (5, 395)
  expect screen_after("").contains("No flags")
  expect screen_after("\t".repeat(each(0..Page.all.size)), chair).contains("! 2 flags: Front holes")
  expect screen_after("\x1b[Z", chair).contains("! Back holes break")
  expect screen_after("4.55", chair).contains("! 2 flags: Front holes")
}

test "the views have a page, and a wide screen always shows them" {
  expect screen_after("\t\t").contains("Top (front ↑) Side (front →)")
  expect not screen_after("").contains("Top (front ↑)")

  var worksheet = Worksheet(size: (120, 30))
  screen = worksheet.press("").text()
  expect screen.contains("Top (front ↑)") and screen.contains("Cut list")
}

test "the smallest screen shows every key" {
  var worksheet = Worksheet()
  expect worksheet.press("").text().lines()[23].trim()
    == "↑↓ field 0-9 type ←→ adjust (Shift ×10) Tab page u undo s save v version q quit"
}

test "a title that's too long still shows the version" {
  var worksheet = Worksheet(given: "commissions/mrs-ash/dining-room/comb-back-windsor.svg")
  expect worksheet.press("v").text().contains("╭ …b-back-windsor-v2.svg ╮")

  screen = worksheet.press("500q").text()
  expect screen.contains("╭ * …back-windsor-v2.svg ╮")
  expect screen.contains("╭ …/mrs-ash/dining-room/comb-back-windsor-v2.svg ╮")
}

test "the sheet says what the screen said, even of a figure that was still being typed" (
  generated: Design,
  seed: Int,
  field: Field,
) {
  for chair in and_chairs(generated, seed)[..3] {
    expect_sheet_to_match_screen(chair, "{down.repeat(Int(field))}17.5")
  }
}

test "a back rake with its minus left off is flagged, on the screen and the sheet" {
  keys = "{down.repeat(Int(Field.back_rake))}20"
  expect screen_after(keys).contains("! 1 flag: The chair may tip backward")
  expect_sheet_to_match_screen(design.side_chair, keys)
}

test "top trims that meet are flagged, on the screen and the sheet" {
  var chair = design.side_chair
  (chair.back.from_centre, chair.back.splay) = (33, 20)
  keys = "{down.repeat(Int(Field.top_trim))}15"
  expect screen_after(keys, chair).contains("! 1 flag: Back L leg collides with Back R leg")
  expect_sheet_to_match_screen(chair, keys)
}

test "a figure that's too wide for its column is shown whole" {
  var chair = design.side_chair
  (chair.back.splay, chair.back.rake, chair.back.from_centre) = (0.1, -60, each(160, 1100, 9999.9))
  expect_sheet_to_match_screen(chair, "")
}

test "the screen draws this design's views, with its flags" (generated: Design, seed: Int) {
  chair = and_chairs(generated, seed)[1]
  raised = flags.all(chair)
  var expected = tui.Frame.new((52, 19))
  plot.draw_views(edit expected, drawing.top_view(chair, raised), drawing.side_view(chair, raised))

  var worksheet = Worksheet(chair)
  expect braille(worksheet.press("\t\t")) == braille(expected)
}
