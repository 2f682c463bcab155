// These tests run the real main on a simulated machine, and type into its terminal.
import sim
import extra/tui
import server/scenarios {
  CommandResult, HostProcess, becomes_true, read_file, run_command, start_command, write_file,
}

fn on_machine(scene: fn()) { scenarios.run(main, autostart: false, scene) }

fn screen(program: HostProcess) -> Text {
  var pane = tui.Pane.new(80, 24, 0)
  _ = pane.push(program.terminal_output().bytes)
  pane.frame(0).text()
}

// Types the keys, and waits for the screen to show the text.
fn press(program: HostProcess, keys: Str, expected: Str) {
  program.type_text(keys)
  expect becomes_true(2s, () => screen(program).contains(expected))
}

fn start(arguments: Str) -> HostProcess {
  program = start_command(arguments, has_terminal: true)
  press(program, "", "Sight line")
  program
}

fn saved_height(name: Str) -> design.Length? { sheet.read_design(try read_file(name)).seat.height }

test "a saved sheet opens where it was left" with scenarios {
  (arguments, name) = each(("", "chair.svg"), ("stool.svg", "stool.svg"))
  on_machine(() => {
    first = start(arguments)
    press(first, "612s", "Saved {name}")
    first.type_text("q")
    expect first.wait_for_exit(1s) == 0 and saved_height(name) == 612
    press(start(arguments), "", "612.0 mm")
  })
}

test "two copies that save at once don't overwrite each other unasked" with scenarios {
  on_machine(() => {
    copies = [start(""), start("")]
    copies[0].type_text("500s")
    copies[1].type_text("600s")
    expect becomes_true(5s, () => copies.any(each => screen(each).contains("Replace it?")))

    loser = if saved_height("chair.svg") == 500 { 1 } else { 0 }
    press(copies[1 - loser], "", "Saved")
    press(copies[loser], "y", "Saved")
    expect saved_height("chair.svg") == if loser == 1 { 600 } else { 500 }
  })
}

test "however she saves, only y replaces another writer's file" with scenarios {
  keys = each("s", "\x13", "qs")  // The second is Ctrl-S.
  on_machine(() => {
    program = start("")
    write_file("chair.svg", "shopping list")
    press(program, "500{keys}", "Replace it?")
    program.type_text("s\rqdn \x1b[200~y\x1b[201~\x1b")
    expect becomes_true(2s, () => not screen(program).contains("Replace it?"))
    expect read_file("chair.svg") == "shopping list"

    press(program, "sy", "Saved")
    expect saved_height("chair.svg") == 500

    // That answer doesn't cover the next time.
    write_file("chair.svg", "a letter")
    press(program, "600{keys}", "Replace it?")
    expect read_file("chair.svg") == "a letter"
  })
}

test "quitting without saving leaves the sheet as it was" with scenarios {
  keys = each("q", "500qd")
  on_machine(() => {
    page = sheet.svg(design.side_chair) + "<!-- her own note -->"
    write_file("chair.svg", page)
    program = start("")
    program.type_text(keys)
    expect program.wait_for_exit(1s) == 0 and read_file("chair.svg") == page
  })
}

test "Ctrl-C and SIGTERM save nothing, and print what was changed" with scenarios {
  is_signal = each(false, true)
  on_machine(() => {
    program = start("")
    press(program, "500", "500_")
    if is_signal { program.signal(:term) } else { program.type_text("\x03") }
    expect program.wait_for_exit(6s) == if is_signal { 143 } else { 130 }
    expect screen(program).contains("Not saved: Seat, Height: 500.0")
    expect read_file("chair.svg") is none
  })
}

test "Esc and the next key both count if they arrive together, as over a slow link" with scenarios {
  (keys, height) = each(("600s", 600.0), ("s", 450.0), ("\rs", 450.0), ("\x1b[Cs", 451.0))
  on_machine(() => {
    press(start(""), "45\x1b{keys}", "Saved")
    expect saved_height("chair.svg").map(saved => F64(saved)) == height
  })
}

test "a save that fails says so, and doesn't quit" with scenarios {
  on_machine(() => {
    program = start("no/such.svg")
    press(program, "500qs", "Not saved: ")
    press(program, "q", "Save your changes?")
  })
}

test "a save that fails says why, however long the file's name is" with scenarios {
  folder = "windsor/".repeat(each(1, 5, 40))
  on_machine(() => press(start("{folder}comb-back.svg"), "s", "no such file or folder"))
}

test "a file that isn't a sound sheet is left alone" with scenarios {
  on_machine(() => {
    write_file("chair.svg", "shopping list")
    expect run_command("") == CommandResult {
      exit_code: 1,
      stderr: "chair-legs: chair.svg isn't a bench sheet, so it's left alone\n",
    }

    expect read_file("chair.svg") == "shopping list"

    write_file("chair.svg", sheet.svg(design.side_chair).replace(":-20.0", ":-90.0"))
    damaged = run_command("")
    expect damaged.exit_code == 1 and damaged.stderr.contains("back.rake")
  })
}

test "it says so if there's no terminal" with scenarios {
  on_machine(() => {
    result = run_command("")
    expect result.exit_code == 1 and result.stderr.contains("can't use the terminal")
  })
}

test "a file with more than a sheet in it is replaced only after y" with scenarios {
  page = sheet.svg(design.side_chair)
  hers = each(
    page.replace("</svg>", "<text>For Mrs Ash, in oak</text></svg>"),
    "<html><h1>My workshop book</h1>{page}<p>Ten years of notes</p></html>",
  )

  on_machine(() => {
    write_file("chair.svg", hers)
    program = start("")
    press(program, "500s", "Replace it?")
    expect read_file("chair.svg") == hers

    press(program, "y", "Saved")
    expect saved_height("chair.svg") == 500
  })
}

test "a copy that's stuck partway through a save doesn't freeze another" with scenarios {
  operation = each(1..=30)
  on_machine(() => {
    stuck = start("")
    (_, answered) = sim.pause_at_file_operation(
      operation,
      1m,
      () => {
        stuck.type_text("500s")
        expect becomes_true(20s, () => has_answered(stuck))
      },
      _ => {
        other = start("")
        other.type_text("600s")
        becomes_true(5s, () => has_answered(other))
      },
    )

    expect answered != false
    if operation == 30 { expect answered is none }  // So no operation was left out.
  })
}

fn has_answered(program: HostProcess) -> Bool {
  ["Saved", "Not saved", "Replace it?"].any(answer => screen(program).contains(answer))
}

// The starting design, as it was saved by the version that had no Top, Foot or discs.
const earlier_sheet: [u8] = embed "golden/earlier_sheet.svg"

test "an earlier version's sheet opens, and is replaced after y" with scenarios {
  opened = sheet.read_design(earlier_sheet)
  expect opened == design.side_chair and opened.rails.middle_at is none
  expect opened.rails.middle_diameter == 10 and opened.rails.middle_tenon == 10
  on_machine(() => {
    write_file("chair.svg", earlier_sheet)
    program = start("")
    press(program, "s", "Replace it?")
    press(program, "y", "Saved")
    expect read_file("chair.svg") == sheet.svg(design.side_chair)
  })
}
