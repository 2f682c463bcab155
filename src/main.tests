// Starting the real main, and what its terminal sends it. What it then does with files is in
// saving.tests, versions.tests and quitting.tests.
import server/scenarios { CommandResult, read_file, run_command, write_file }
import ./design
import ./machine { on_machine, press, saved_height, screen, start }
import ./printout

test "README.md's first sheet has the figures that it shows" with scenarios {
  on_machine(() => {
    program = start("stool.svg")
    press(program, "460\r5\rs", "Saved stool.svg")
    shown = screen(program).words().list().join(" ")
    printed = printout.results(read_file("stool.svg") else panic("it was saved"))
    expect shown.contains("No flags")
    for row in [
      "Sight line -51.4° +51.4° -149.7° +149.7°",
      "Crosses at 197.5 197.5 116.0 116.0",
      "Tilt 12.7° 12.7° 22.9° 22.9°",
      "Front legs ×2 426.2 75.2 501.4",
      "Back legs ×2 407.9 81.2 489.1",
      "Front rail 354.8 48.0 402.8",
      "Back rail 286.2 48.0 334.2",
      "Side rails ×2 336.6 48.0 384.6",
    ] {
      expect shown.contains(row) and printed.has(row)
    }

    program.type_text("q")
    expect program.wait_for_exit(1s) == 0
  })
}

test "a saved sheet opens where it was left" with scenarios {
  (arguments, name) = each(("", "chair.svg"), ("stool.svg", "stool.svg"))
  on_machine(() => {
    first = start(arguments)
    press(first, "612s", "Saved {name}")
    first.type_text("q")
    expect first.wait_for_exit(1s) == 0 and saved_height(name) == 612
    press(start(arguments), "", "612.0 mm")
  })
}

test "a file that isn't a sound sheet is left alone" with scenarios {
  on_machine(() => {
    write_file("chair.svg", "shopping list")
    expect run_command("") == CommandResult {
      exit_code: 1,
      stderr: "chair-legs: chair.svg isn't a bench sheet, so it's left alone\n",
    }

    expect read_file("chair.svg") == "shopping list"

    write_file("chair.svg", sheet.svg(design.side_chair).replace(":-20.0", ":-90.0"))
    damaged = run_command("")
    expect damaged.exit_code == 1 and damaged.stderr.contains("back.rake")
  })
}

test "it says so if there's no terminal" with scenarios {
  on_machine(() => {
    result = run_command("")
    expect result.exit_code == 1 and result.stderr.contains("can't use the terminal")
  })
}

test "Esc and the next key both count if they arrive together, as over a slow link" with scenarios {
  (keys, height) = each(("600s", 600.0), ("s", 450.0), ("\rs", 450.0), ("\x1b[Cs", 451.0))
  on_machine(() => {
    press(start(""), "45\x1b{keys}", "Saved")
    expect saved_height("chair.svg").map(saved => F64(saved)) == height
  })
}

test "Backspace works on a terminal that sends Ctrl-H for it" with scenarios {
  on_machine(() => press(start(""), "47\x0860\r", "Height         460.0 mm"))
}
