// Leaving by q, Ctrl-C or a signal.
import server/scenarios { becomes_true, main_host, read_file, write_file }
import ./design
import ./machine {
  files, has_answered, has_front_cut, on_machine, press, press_anew, saved_height, screen, start,
  title,
}
import ./samples { exact_height, sheet_at }
import ./sheet
import ./worksheet { Worksheet, escape, screen_after }

fn quits_after(keys: Str) -> Bool {
  var worksheet = Worksheet()
  _ = worksheet.press(keys)
  worksheet.session.has_quit()
}

test "with the file left alone, q asks just if the design has changed since the last save" {
  expect quits_after(each("q", "500\ruq", "500sq", "500qs", "500qd"))
  expect not quits_after(each("500q", "500qq", "500suq"))
  expect screen_after("500q").contains("Save your changes?")
  expect screen_after("500q{escape}") == screen_after("500")
  expect screen_after("500").contains("* a.svg") and not screen_after("500s").contains("* a.svg")
}

test "q quits at once from the starting design, or from a sheet that's untouched" with scenarios {
  page: Text? = each(none, sheet_at(460))
  on_machine(() => {
    if page is some(saved) { write_file("stool.svg", saved) }
    program = start("stool.svg")
    program.type_text("q")
    expect program.wait_for_exit(1s) == 0 and read_file("stool.svg") == page
  })
}

test "quitting without saving leaves the sheet as it was" with scenarios {
  keys = each("qd", "500qd")
  on_machine(() => {
    page = sheet.svg(design.side_chair) + "<!-- her own note -->"
    write_file("chair.svg", page)
    program = start("")
    program.type_text(keys)
    expect program.wait_for_exit(1s) == 0 and read_file("chair.svg") == page
  })
}

test "q asks if the sheet has been removed, and s then saves it" with scenarios {
  on_machine(() => {
    program = start("stool.svg")
    press(program, "460\rs", "Saved stool.svg")
    scenarios.remove_file("stool.svg")
    press(program, "q", "Save your changes?")
    program.type_text("s")
    expect program.wait_for_exit(1s) == 0 and has_front_cut("stool.svg", "500.0")
  })
}

test "q asks if another copy has saved over the sheet" with scenarios {
  on_machine(() => {
    program = start("stool.svg")
    press(program, "460\rs", "Saved stool.svg")
    press(start("stool.svg"), "600s", "Saved stool.svg")
    press(program, "q", "Save your changes?")
    press(program, "s", "Something else has written this file")
    expect saved_height("stool.svg") == 600
  })
}

test "q doesn't ask if another copy has saved this very sheet, though there's a star"
    with scenarios {
  on_machine(() => {
    program = start("a.svg")
    press(program, "460\r", "* a.svg")
    press(start("a.svg"), "460s", "Saved a.svg")
    expect title(program) == "* a.svg"

    program.type_text("q")
    expect program.wait_for_exit(1s) == 0 and not program.terminal_output().contains("Not saved")
  })
}

test "Ctrl-C and SIGTERM save nothing, and print what was changed" with scenarios {
  is_signal = each(false, true)
  on_machine(() => {
    program = start("")
    press(program, "500", "500_")
    if is_signal { program.signal(:term) } else { program.type_text("\x03") }
    expect program.wait_for_exit(6s) == if is_signal { 143 } else { 130 }
    expect screen(program).contains("Not saved: Seat, Height: 500.0")
    expect read_file("chair.svg") is none
  })
}

test "Ctrl-C prints a saved design's changes in order, if its file has gone" with scenarios {
  on_machine(() => {
    program = start("a.svg")
    press(program, "460\r5s", "Saved a.svg")
    scenarios.remove_file("a.svg")
    program.type_text("\x03")
    expect program.wait_for_exit(1s) == 130 and files().is_empty()
    expect screen(program).lines().map(line => copy line.trim()).filter(line => not line.is_empty())
      == ["Not saved: Seat, Height: 460.0", "Not saved: Seat, Slope: 5.0"]
  })
}

test "after a signal, nothing is printed of a design that's in its file" with scenarios {
  on_machine(() => {
    program = start("")
    press(program, "500s", "Saved")
    program.signal(:term)
    expect program.wait_for_exit(6s) == 143 and not screen(program).contains("Not saved")
  })
}

type EitherHeight = Int where 450 <= it <= 451
type Mishap = removed | replaced(EitherHeight) | added_to | unreadable
type Doing = change | save | version | suffer(Mishap)

fn is_unreadable(name: Str) -> Bool { main_host().edit_disk(disk => disk.denied.has(name)) }

fn befall(name: Str, mishap: Mishap) {
  match mishap {
    :removed => scenarios.remove_file(name)
    :replaced(height) => write_file(name, sheet_at(height))
    :added_to => if read_file(name) is some(page) { write_file(name, "{page}<!-- a note -->") }
    :unreadable => main_host().edit_disk(disk => disk.denied.push(name))
  }
}

test "however she leaves, her design is in its file, or she's told" (
  opened: EitherHeight?,
  doings: [Doing; 4],
  is_interrupted: Bool,
) with scenarios {
  on_machine(() => {
    if opened is some(first) { write_file("a-v1.svg", sheet_at(first)) }
    program = start("a-v1.svg")
    var number = 1, height: Int = opened else 450, saved: Int? = opened
    for doing in doings {
      name = "a-v{number}.svg"
      match doing {
        :change => {
          press(program, if height == 450 { "\x1b[C" } else { "\x1b[D" }, "{901 - height}.0 mm")
          height = 901 - height
        }
        :save => if not is_unreadable(name) {
          press_anew(program, "s", "")
          expect becomes_true(2s, () => has_answered(program))
          if screen(program).contains("Replace it?") { press(program, "y", "Saved") }
          saved = height
        }
        :version => {
          number += 1
          press(program, "v", "Saved a-v{number}.svg")
          saved = height
        }
        :suffer(mishap) => befall(name, mishap)
      }
    }

    name = "a-v{number}.svg"
    page = if is_unreadable(name) { none } else { read_file(name) }
    is_safe = (saved is none and height == 450) or page == sheet_at(height)
    if is_interrupted {
      program.type_text("\x03")
    } else if is_safe {
      program.type_text("q")
    } else {
      press(program, "q", "Save your changes?")
      program.type_text("d")
    }

    // With no design to open, the next run starts from Height 450.
    kept = page.map(found => sheet.read_design(found).seat.height) else 450
    is_lost = not is_safe and (kept != exact_height(height) or (saved else 450) != height)
    expect program.wait_for_exit(1s) == if is_interrupted { 130 } else { 0 }
    expect screen(program).contains("Not saved: Seat, Height: {height}.0") == is_lost
  })
}
