// Runs the view with no terminal, on a disk of its own. That's much quicker than machine.tests, and
// a test can look at the worksheet's state.
import io
import system { FakeDisk }
import extra/term_ui as ui
import extra/tui
import ./app { App }
import ./design { Design }
import ./sheet
import ./sheet_file
import ./sheet_name { SheetName }
import ./view

pub const up = "\x1b[A"
pub const down = "\x1b[B"
pub const right = "\x1b[C"
pub const left = "\x1b[D"
pub const shift_right = "\x1b[1;2C"
pub const delete = "\x1b[3~"
pub const page_down = "\x1b[6~"
pub const escape = "\x1b"

// Keys for generated tests to choose from.
pub table Press | keys: Str {
  up            | up
  down          | down
  left          | left
  far_right     | shift_right
  zero          | "0"
  nine          | "9"
  minus         | "-"
  point         | "."
  enter         | "\r"
  backspace     | "\x7f"
  delete        | delete
  tab           | "\t"
  undo          | "u"
}

pub data Worksheet { state: App, session: ui.Session, disk: FakeDisk }

// The starting design has no file yet, and any other is opened from its sheet.
pub fn Worksheet.new(
  chair: Design = design.side_chair,
  size: (Int, Int) = (80, 24),
  given: Setting = "a.svg",
) -> Worksheet {
  var disk = FakeDisk.new()
  if chair != design.side_chair { disk.files[given] = sheet.svg(chair).into_bytes() }
  file = with Fs, Disk, FileInfo, FileControl = edit disk {
    io.make_folders("{given.parent_folder()}")
    sheet_file.open(SheetName(given))
  }

  Worksheet { state: App.new(file), session: ui.Session.new(size), disk }
}

// Types the keys, and returns the screen.
pub fn Worksheet.press(edit self, keys: Str) -> tui.Frame {
  @session.send_keys(keys)
  with Fs, Disk, FileInfo, FileControl = edit @disk {
    @session.render((edit provider) => with ui.View = edit provider { view.show(edit @state) })
  }
}

// Returns the text on the screen after these keys are typed, with each run of spaces as one.
pub fn screen_after(keys: Str, chair: Design = design.side_chair, rows: Int = 24) -> Text {
  var worksheet = Worksheet(chair, (80, rows))
  worksheet.press(keys).text().words().list().join(" ")
}

pub fn chair_after(keys: Str) -> Design {
  var worksheet = Worksheet()
  _ = worksheet.press(keys)
  worksheet.state.chair()
}
