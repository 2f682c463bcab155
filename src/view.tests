// What the screen shows, and what the keys do.
import ./printout
import ./samples { and_chairs }
import ./worksheet {
  Worksheet, chair_after, delete, down, escape, left, page_down, right, screen_after, shift_right,
  up,
}

test "the screen shows how to drill each hole" {
  expect screen_after("").contains("Sight line -51.4° +51.4° -149.7° +149.7°")
  expect screen_after("").contains("Tilt 12.7° 12.7° 22.9° 22.9°")
}

test "the screen shows the legs' lengths and the footprint" {
  expect screen_after("").contains("Front legs ×2 415.1 74.6 489.7")
  expect screen_after("").contains("Centres 462.8 412.0 456.2 632.0")
}

test "the smallest screen has each leg's Top and Foot, and still has the footprint" {
  var chair = design.side_chair
  (chair.rails.left_diagonal, chair.rails.right_diagonal) = each((none, none), (100, 130))
  screen = screen_after("", chair)
  expect screen.contains("Leg blanks Top + Clear + Foot = Cut")
  expect screen.contains("Front legs 54.9 415.1 19.7 489.7")
  expect screen.contains("Back legs 60.1 413.5 21.7 495.3")
  expect screen.contains("Centres 462.8 412.0 456.2 632.0")
}

test "Tab turns to the rails' holes, and Shift-Tab turns back" {
  expect screen_after("\t").contains("Front rail Front L")
  expect screen_after("\t\x1b[Z").contains("[Cuts]")
}

fn holes_page(chair: Design, columns: Int = 80) -> Text {
  var worksheet = Worksheet(chair, (columns, 24))
  worksheet.press("\t").text()
}

test "the holes' figures are in columns, which open up if there's room" {
  small = holes_page(design.side_chair, each(80, 120))
  expect small.contains("│Rail holes  In leg  Down  Angle  Mark    Turn Round")
  expect small.contains("│Left rail  Front L 235.6  78.4° 290.5  +87.2° +27.4")
  expect holes_page(samples.legs_in_a_row())
    .contains("│Right rail  Back R 235.0  90.0° 286.0 +180.0° +56.5")
  expect holes_page(design.side_chair, 100)
    .contains("Front L    235.6    78.4°    290.5   +87.2°    +27.4")
}

test "the smallest screen has the whole key to the starting design's holes" {
  var worksheet = Worksheet()
  expect panel_rows(worksheet.press("\t"), 1)
    .join(" ")
    .contains(tables.mortise_table(design.side_chair).key)
}

test "the smallest screen has an H's cut and holes, and Page Down reaches their key" {
  keys = "{up.repeat(3)}50\r"
  expect screen_after(keys).contains("Middle rail 355.6 20.0 375.6")
  expect screen_after(keys).contains("Centres 462.8 412.0 456.2 632.0")
  expect screen_after("{keys}\t").contains("Left rail 192.4 94.7°")
  expect screen_after("{keys}\t").contains("Right rail 192.4 94.7°")
  expect screen_after("{keys}\t{page_down}").contains("A side rail's Mark")
  expect_sheet_to_match_screen(design.side_chair, keys)
}

test "with all seven rails, Page Down reaches the footprint on the smallest screen" {
  var chair = samples.with_middle(50)
  (chair.rails.left_diagonal, chair.rails.right_diagonal) = (100, 130)
  expect screen_after("", chair).contains("Middle rail 355.6 20.0 375.6")
  expect screen_after(page_down, chair).contains("Centres 462.8 412.0 456.2 632.0")
}

test "every page shows that there are flags, and the last lists them" {
  var chair = design.side_chair
  (chair.front.from_front, chair.back.from_front) = (5, 395)
  expect screen_after("").contains("No flags")
  expect screen_after("\t".repeat(each(0..Page.all.size)), chair).contains("! 2 flags: Front holes")
  expect screen_after("\x1b[Z", chair).contains("! Back holes break")
  expect screen_after("4.55", chair).contains("! 2 flags: Front holes")
}

test "the results follow a number while it's typed, and Esc takes it back" {
  expect screen_after("{down.repeat(8)}0").contains("Tilt 8.0° 8.0°")
  expect screen_after("{down.repeat(8)}0").contains("Splay 0_")
  expect screen_after("{down.repeat(8)}0{escape}") == screen_after(down.repeat(8))
}

test "the screen says so if the results aren't for the figure that's being typed" {
  screen = screen_after("{down.repeat(8)}25.25")
  expect screen.contains("Splay 25.25_") and screen.contains("Tilt 12.7°")
  expect screen.contains("Results are still for Splay 10.0.")
  expect not screen_after("{down.repeat(8)}25.2").contains("Results are still")
}

test "Enter keeps a number and goes on to the next field" {
  seat = chair_after("4655\x7f\r-2.5\r").seat
  expect seat.height == 465 and seat.slope == -2.5
  expect chair_after("\r{each(".5", "0,5", "00.5")}\r").seat.slope == 0.5
  expect chair_after("\r-.5\r").seat.slope == -0.5
  expect chair_after(each("470.", "470.0", "\x1b[200~470\n\x1b[201~")).seat.height == 470
}

test "a printed minus sign isn't dropped, which would lean the leg the other way" {
  typed = "{each("−", "–")}5"
  expect chair_after("{down.repeat(9)}{each(typed, "\x1b[200~{typed}\x1b[201~")}\r").front.rake
    == -5
}

test "any other dash is refused, and not dropped" {
  typed = "{each("—", "‐", "‑", "‒", "－", "_")}5"
  expect chair_after("{down.repeat(9)}{each(typed, "\x1b[200~{typed}\x1b[201~")}\r")
    == design.side_chair
}

// What a lean of 5 means with this character before it or after it, or none if it's no figure.
table five_with(char: Char, is_before: Bool) -> design.Lean? {
  '-' or '−' or '–' | true => -5
  '+'               | true => 5
  '.' or ','        | true => 0.5
  '.' or ',' or ' ' | _    => 5
  _                 | _    => none
}

fn expect_read_or_refused(char: Char) {
  if char.is_digit() or char < ' ' { return }
  for (text, is_before) in [("{char}5", true), ("5{char}", false)] {
    var worksheet = Worksheet()
    worksheet.state.move(Int(Field.front_rake))
    worksheet.session.send_event(:paste(text))
    _ = worksheet.press("")
    entered = if worksheet.state.enter_draft() { worksheet.state.chair().front.rake } else { none }
    expect entered == five_with(char, is_before)
  }
}

test "a figure with any character beside it is read whole or refused" (char: Char, byte: u8) {
  expect_read_or_refused(char)
  expect_read_or_refused(Char(byte))
}

test "a figure can have a plus sign, or a space before it" {
  expect chair_after("\r{each("+.5", "+0,5", " .5")}\r").seat.slope == 0.5
}

test "what a field can't take is refused, and stays to be corrected" {
  typed = each("0", "-4", "10000", "4.55", "1/2", "45 0", "4e2", ".", "-", "1.2.3", "4-", "1,000")
  expect chair_after("{typed}\r") == design.side_chair
  expect screen_after("{typed}\r").contains("Height {typed}_")
  expect screen_after("{typed}\r").contains("Height takes 0.1 to 9999.9")
  expect not screen_after("{typed}\r\x7f").contains("Height takes")
}

test "the arrows adjust a field, as far as its range goes" {
  seat = chair_after("{right}{shift_right}{down}{left}").seat
  expect seat.height == 461 and seat.slope == 2.5
  expect chair_after("\x1b[1;2D").seat.height == 440
  expect chair_after("{down}25{right}").seat.slope == 25
  expect screen_after("{down}25{right}").contains("Slope takes -25.0 to 25.0.")
}

test "a rail is added by its height, and left out by Delete" {
  expect screen_after("{up.repeat(4)}{right}").contains("Type a height")
  expect screen_after("{up.repeat(4)}120").contains("Diagonal R 120_")
  expect chair_after("{up.repeat(4)}120\r").rails.right_diagonal == 120
  expect chair_after("{up.repeat(6)}{delete}").rails.sides is none
  expect screen_after(delete).contains("Only a rail")
}

test "the middle rail is added by a percentage, and left out by Delete" {
  at = up.repeat(3)
  expect screen_after(at).contains("Middle at none") and screen_after(at).contains("size 10.0 mm")
  expect screen_after("{at}{right}").contains("Type a percentage")
  expect screen_after("{at}50{right}").contains("Middle at 51.0 %")
  expect chair_after("{at}0{left}").rails.middle_at == 0
  expect chair_after("{at}50\r{up}{delete}") == design.side_chair
  expect chair_after("{at}100.1\r") == design.side_chair
  expect screen_after("{at}100.1\r").contains("Middle at takes 0.0 to 100.0")

  entered = chair_after("{at}100\r{delete}\r12\r").rails
  expect (entered.middle_at, entered.middle_diameter, entered.middle_tenon) == (100, 10, 12)
}

test "u undoes one change at a time, and goes to its field" {
  expect chair_after("500\r5\ru") == chair_after("500\r")
  expect screen_after("500\r5\ruu") == screen_after("")
  expect screen_after("450\ru").contains("nothing to undo")
}

test "Page Down scrolls results that don't fit" {
  expect not screen_after("", rows: 16).contains("Footprint")
  expect screen_after(page_down, rows: 16).contains("Footprint")
}

table Press | keys: Str {
  up        | up
  down      | down
  left      | left
  far_right | shift_right
  zero      | "0"
  nine      | "9"
  minus     | "-"
  point     | "."
  enter     | "\r"
  backspace | "\x7f"
  delete    | delete
  tab       | "\t"
  undo      | "u"
}

test "any keys can be undone, on any design and any size of screen" (
  chair: Design,
  presses: [Press; 24],
  columns: u8,
  rows: u8,
) {
  var worksheet = Worksheet(chair, (Int(columns), Int(rows)))
  for press in presses { worksheet.session.send_keys(press.keys) }
  _ = worksheet.press("")
  for _ in 0..=presses.size { worksheet.state.undo() }
  expect worksheet.state.chair() == chair
}

// What some other terminals send for the same key.
table other_code(press: Press) -> Str {
  :up        => "\x1bOA"
  :down      => "\x1bOB"
  :left      => "\x1bOD"
  :backspace => "\x08"
  else       => press.keys
}

test "any keys do the same, whichever codes the terminal sends for them" (presses: [Press; 12]) {
  expect screen_after(presses.map(press => other_code(press)).join(""))
    == screen_after(presses.map(press => press.keys).join(""))
}

test "the views have a page, and a wide screen always shows them" {
  expect screen_after("\t\t").contains("Top (front ↑) Side (front →)")
  expect not screen_after("").contains("Top (front ↑)")

  var worksheet = Worksheet(size: (120, 30))
  screen = worksheet.press("").text()
  expect screen.contains("Top (front ↑)") and screen.contains("Cut list")
}

fn quits_after(keys: Str) -> Bool {
  var worksheet = Worksheet()
  _ = worksheet.press(keys)
  worksheet.session.has_quit()
}

test "with the file left alone, q asks just if the design has changed since the last save" {
  expect quits_after(each("q", "500\ruq", "500sq", "500qs", "500qd"))
  expect not quits_after(each("500q", "500qq", "500suq"))
  expect screen_after("500q").contains("Save your changes?")
  expect screen_after("500q{escape}") == screen_after("500")
  expect screen_after("500").contains("* a.svg") and not screen_after("500s").contains("* a.svg")
}

test "the smallest screen shows every key" {
  var worksheet = Worksheet()
  expect worksheet.press("").text().lines()[23].trim()
    == "↑↓ field 0-9 type ←→ adjust (Shift ×10) Tab page u undo s save v version q quit"
}

test "a title that's too long still shows the version" {
  var worksheet = Worksheet(given: "commissions/mrs-ash/dining-room/comb-back-windsor.svg")
  expect worksheet.press("v").text().contains("╭ …b-back-windsor-v2.svg ╮")

  screen = worksheet.press("500q").text()
  expect screen.contains("╭ * …back-windsor-v2.svg ╮")
  expect screen.contains("╭ …/mrs-ash/dining-room/comb-back-windsor-v2.svg ╮")
}

test "v keeps the field and the page, and a pasted v is only a stray character" {
  keys = "{down}{down}\t"
  expect screen_after("{keys}v\x7f").replace("a-v2.svg ", "a.svg ───") == screen_after(keys)
  expect screen_after("\x1b[200~4v\x1b[201~").contains("Height 4v_")
}

// Each file that these keys write, with its sheet.
fn saves_after(keys: Str, chair: Design) -> List<(Text, Text)> {
  var worksheet = Worksheet(chair, given: "jobs/a.svg")
  worksheet.disk.files.clear()  // So that even an unchanged sheet is seen to be saved.
  _ = worksheet.press(keys)
  worksheet.disk.files.map((name, page) => (copy name, page.utf8_lossy()))
}

test "after any keys, v saves just what s would have" (chair: Design, presses: [Press; 6]) {
  keys = presses.map(press => press.keys).join("")
  expect saves_after("{keys}v", chair)
    == saves_after("{keys}s", chair).map(((_, page)) => (copy "jobs/a-v2.svg", page))
}

test "v saves a flagged design" {
  [(_, page)] = saves_after("{down.repeat(Int(Field.back_rake))}20v", design.side_chair)
    else panic("it saves once")
  expect printout.flags(page).join(" ").contains("The chair may tip backward")
}

test "nothing is saved while a figure is refused" {
  expect screen_after("4.55s").contains("Height takes")
}

// The rows of one panel, with each run of spaces as one. The form is 0, and the results are 1.
fn panel_rows(screen: tui.Frame, panel: Int) -> List<Text> {
  rows = screen.text()
    .lines()
    .filter_map(
      line => line.split_text("│").get(2 * panel + 1).map(row => row.words().list().join(" "))
    )
  rows.filter(row => not row.is_empty())
}

test "after any keys, the results are for the figure in the form, or the screen says not" (
  chair: Design,
  presses: [Press; 12],
) {
  var worksheet = Worksheet(chair)
  for press in presses {
    screen = worksheet.press(press.keys).text()
    state = worksheet.state
    used = state.field.text(state.chair())
    is_warned = screen.contains("Results are still for {state.field.title} {used}.")
    if state.draft.is_empty() {
      expect not is_warned
    } else if state.draft.to_float() is none or state.draft.to_float() != used.to_float() {
      expect is_warned
    }
  }
}

// Types a figure, reads every page, saves, and compares all that was on the screen with the sheet.
fn expect_sheet_to_match_screen(chair: Design, keys: Str) {
  // It's tall enough that nothing scrolls.
  var worksheet = Worksheet(chair, (80, 200))
  cuts = worksheet.press(keys)
  rail_holes = worksheet.press("\t")
  flagged = worksheet.press("\t\t")
  after_saving = worksheet.press("s")
  expect worksheet.state.notice == "Saved a.svg"

  page = worksheet.disk.files["a.svg"].utf8_lossy()
  expect panel_rows(after_saving, 0)
      .map(row => row.trim_suffix(" mm").replace(" °", "°").replace(" %", "%"))
    == printout.measurements(page)

  expect figures(panel_rows(cuts, 1) + panel_rows(rail_holes, 1)) == figures(printout.results(page))

  warnings = printout.flags(page)
  if warnings == ["No flags."] {
    expect panel_rows(flagged, 1) == ["Nothing is flagged."] and cuts.text().contains("No flags")
  } else {
    expect panel_rows(flagged, 1).join(" ") == warnings[1..].join(" ")
    expect cuts.text().contains("! {warnings.size - 1} flag")
  }
}

// This leaves out the keys, which wrap differently.
fn figures(rows: [Text]) -> Text {
  rows.filter(row => row.chars.any(char => char.is_digit() or char == '–')).join(" ")
}

test "the sheet says what the screen said, even of a figure that was still being typed" (
  generated: Design,
  seed: Int,
  field: Field,
) {
  for chair in and_chairs(generated, seed)[..3] {
    expect_sheet_to_match_screen(chair, "{down.repeat(Int(field))}17.5")
  }
}

test "a back rake with its minus left off is flagged, on the screen and the sheet" {
  keys = "{down.repeat(Int(Field.back_rake))}20"
  expect screen_after(keys).contains("! 1 flag: The chair may tip backward")
  expect_sheet_to_match_screen(design.side_chair, keys)
}

test "top trims that meet are flagged, on the screen and the sheet" {
  var chair = design.side_chair
  (chair.back.from_centre, chair.back.splay) = (33, 20)
  keys = "{down.repeat(Int(Field.top_trim))}15"
  expect screen_after(keys, chair).contains("! 1 flag: Back L leg collides with Back R leg")
  expect_sheet_to_match_screen(chair, keys)
}

test "a figure that's too wide for its column is shown whole" {
  var chair = design.side_chair
  (chair.back.splay, chair.back.rake, chair.back.from_centre) = (0.1, -60, each(160, 1100, 9999.9))
  expect_sheet_to_match_screen(chair, "")
}

test "the screen draws this design's views, with its flags" (generated: Design, seed: Int) {
  chair = and_chairs(generated, seed)[1]
  raised = flags.all(chair)
  var expected = tui.Frame.new((52, 19))
  plot.draw_views(edit expected, drawing.top_view(chair, raised), drawing.side_view(chair, raised))

  var worksheet = Worksheet(chair)
  expect braille(worksheet.press("\t\t")) == braille(expected)
}

fn braille(frame: tui.Frame) -> List<(Char, Style)> {
  var found = List<(Char, Style)>()
  for run in frame.runs().flat_map(row => row) {
    for char in run.text.chars {
      if char is '⠁'..='⣿' { found.push((char, run.style)) }
    }
  }

  found
}
