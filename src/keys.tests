// Typing, adjusting, undoing and turning pages. The keys s, v and q are in saving.tests,
// versions.tests and quitting.tests.
import ./design { Design }
import ./fields { Field }
import ./worksheet {
  Press, Worksheet, chair_after, delete, down, escape, left, page_down, right, screen_after,
  shift_right, up,
}

test "the results follow a number while it's typed, and Esc takes it back" {
  expect screen_after("{down.repeat(8)}0").contains("Tilt 8.0° 8.0°")
  expect screen_after("{down.repeat(8)}0").contains("Splay 0_")
  expect screen_after("{down.repeat(8)}0{escape}") == screen_after(down.repeat(8))
}

test "the screen says so if the results aren't for the figure that's being typed" {
  screen = screen_after("{down.repeat(8)}25.25")
  expect screen.contains("Splay 25.25_") and screen.contains("Tilt 12.7°")
  expect screen.contains("Results are still for Splay 10.0.")
  expect not screen_after("{down.repeat(8)}25.2").contains("Results are still")
}

test "after any keys, the results are for the figure in the form, or the screen says not" (
  chair: Design,
  presses: [Press; 12],
) {
  var worksheet = Worksheet(chair)
  for press in presses {
    screen = worksheet.press(press.keys).text()
    state = worksheet.state
    used = state.field.text(state.chair())
    is_warned = screen.contains("Results are still for {state.field.title} {used}.")
    if state.draft.is_empty() {
      expect not is_warned
    } else if state.draft.to_float() is none or state.draft.to_float() != used.to_float() {
      expect is_warned
    }
  }
}

test "Enter keeps a number and goes on to the next field" {
  seat = chair_after("4655\x7f\r-2.5\r").seat
  expect seat.height == 465 and seat.slope == -2.5
  expect chair_after("\r{each(".5", "0,5", "00.5")}\r").seat.slope == 0.5
  expect chair_after("\r-.5\r").seat.slope == -0.5
  expect chair_after(each("470.", "470.0", "\x1b[200~470\n\x1b[201~")).seat.height == 470
}

test "a printed minus sign isn't dropped, which would lean the leg the other way" {
  typed = "{each("−", "–")}5"
  expect chair_after("{down.repeat(9)}{each(typed, "\x1b[200~{typed}\x1b[201~")}\r").front.rake
    == -5
}

test "any other dash is refused, and not dropped" {
  typed = "{each("—", "‐", "‑", "‒", "－", "_")}5"
  expect chair_after("{down.repeat(9)}{each(typed, "\x1b[200~{typed}\x1b[201~")}\r")
    == design.side_chair
}

// What a lean of 5 means with this character before it or after it, or none if it's no figure.
table five_with(char: Char, is_before: Bool) -> design.Lean? {
  '-' or '−' or '–' | true => -5
  '+'               | true => 5
  '.' or ','        | true => 0.5
  '.' or ',' or ' ' | _    => 5
  _                 | _    => none
}

fn expect_read_or_refused(char: Char) {
  if char.is_digit() or char < ' ' { return }
  for (text, is_before) in [("{char}5", true), ("5{char}", false)] {
    var worksheet = Worksheet()
    worksheet.state.move(Int(Field.front_rake))
    worksheet.session.send_event(:paste(text))
    _ = worksheet.press("")
    entered = if worksheet.state.enter_draft() { worksheet.state.chair().front.rake } else { none }
    expect entered == five_with(char, is_before)
  }
}

test "a figure with any character beside it is read whole or refused" (char: Char, byte: u8) {
  expect_read_or_refused(char)
  expect_read_or_refused(Char(byte))
}

test "a figure can have a plus sign, or a space before it" {
  expect chair_after("\r{each("+.5", "+0,5", " .5")}\r").seat.slope == 0.5
}

test "what a field can't take is refused, and stays to be corrected" {
  typed = each("0", "-4", "10000", "4.55", "1/2", "45 0", "4e2", ".", "-", "1.2.3", "4-", "1,000")
  expect chair_after("{typed}\r") == design.side_chair
  expect screen_after("{typed}\r").contains("Height {typed}_")
  expect screen_after("{typed}\r").contains("Height takes 0.1 to 9999.9")
  expect not screen_after("{typed}\r\x7f").contains("Height takes")
}

test "the arrows adjust a field, as far as its range goes" {
  seat = chair_after("{right}{shift_right}{down}{left}").seat
  expect seat.height == 461 and seat.slope == 2.5
  expect chair_after("\x1b[1;2D").seat.height == 440
  expect chair_after("{down}25{right}").seat.slope == 25
  expect screen_after("{down}25{right}").contains("Slope takes -25.0 to 25.0.")
}

test "a rail is added by its height, and left out by Delete" {
  expect screen_after("{up.repeat(4)}{right}").contains("Type a height")
  expect screen_after("{up.repeat(4)}120").contains("Diagonal R 120_")
  expect chair_after("{up.repeat(4)}120\r").rails.right_diagonal == 120
  expect chair_after("{up.repeat(6)}{delete}").rails.sides is none
  expect screen_after(delete).contains("Only a rail")
}

test "the middle rail is added by a percentage, and left out by Delete" {
  at = up.repeat(3)
  expect screen_after(at).contains("Middle at none") and screen_after(at).contains("size 10.0 mm")
  expect screen_after("{at}{right}").contains("Type a percentage")
  expect screen_after("{at}50{right}").contains("Middle at 51.0 %")
  expect chair_after("{at}0{left}").rails.middle_at == 0
  expect chair_after("{at}50\r{up}{delete}") == design.side_chair
  expect chair_after("{at}100.1\r") == design.side_chair
  expect screen_after("{at}100.1\r").contains("Middle at takes 0.0 to 100.0")

  entered = chair_after("{at}100\r{delete}\r12\r").rails
  expect (entered.middle_at, entered.middle_diameter, entered.middle_tenon) == (100, 10, 12)
}

test "u undoes one change at a time, and goes to its field" {
  expect chair_after("500\r5\ru") == chair_after("500\r")
  expect screen_after("500\r5\ruu") == screen_after("")
  expect screen_after("450\ru").contains("nothing to undo")
}

test "any keys can be undone, on any design and any size of screen" (
  chair: Design,
  presses: [Press; 24],
  columns: u8,
  rows: u8,
) {
  var worksheet = Worksheet(chair, (Int(columns), Int(rows)))
  for press in presses { worksheet.session.send_keys(press.keys) }
  _ = worksheet.press("")
  for _ in 0..=presses.size { worksheet.state.undo() }
  expect worksheet.state.chair() == chair
}

test "Tab turns to the rails' holes, and Shift-Tab turns back" {
  expect screen_after("\t").contains("Front rail Front L")
  expect screen_after("\t\x1b[Z").contains("[Cuts]")
}

test "Page Down scrolls results that don't fit" {
  expect not screen_after("", rows: 16).contains("Footprint")
  expect screen_after(page_down, rows: 16).contains("Footprint")
}

// What some other terminals send for the same key.
table other_code(press: Press) -> Str {
  :up        => "\x1bOA"
  :down      => "\x1bOB"
  :left      => "\x1bOD"
  :backspace => "\x08"
  else       => press.keys
}

test "any keys do the same, whichever codes the terminal sends for them" (presses: [Press; 12]) {
  expect screen_after(presses.map(press => other_code(press)).join(""))
    == screen_after(presses.map(press => press.keys).join(""))
}
