// A Session runs the view with no terminal.

// Returns the text on the screen after these keys are typed, with each run of spaces as one.
fn screen_after(keys: Str, chair: Design = design.side_chair) -> Text {
  var state = App { chair }, session = ui.Session.new((80, 24))
  session.send_keys(keys)
  frame = session.render((edit provider) => with ui.View = edit provider { show(edit state) })
  frame.text().words().list().join(" ")
}

test "the screen shows how to drill each hole" {
  expect screen_after("").contains("Sight line -51.4° +51.4° -149.7° +149.7°")
  expect screen_after("").contains("Tilt 12.7° 12.7° 22.9° 22.9°")
}

test "the screen shows the legs' lengths and the footprint" {
  expect screen_after("").contains("Front legs ×2 415.1 74.6 489.7")
  expect screen_after("").contains("Centres 462.8 412.0 456.2 632.0")
}

test "Tab turns to the rails' holes, and Shift-Tab turns back" {
  expect screen_after("\t").contains("Front rail Front L")
  expect screen_after("\t\x1b[Z").contains("[Cuts]")
}

test "every page shows that there are flags, and the last lists them" {
  var chair = design.side_chair
  (chair.front.from_front, chair.back.from_front) = (5, 395)
  expect screen_after("").contains("No flags")
  expect screen_after("\t".repeat(each(0..Page.all.size)), chair).contains("! 2 flags: Front holes")
  expect screen_after("\x1b[Z", chair).contains("! Back holes break")
}
