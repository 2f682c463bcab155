// Saving with s: failures, other writers and then stale files.
import sim
import server/scenarios { becomes_true, read_file, write_file }
import ./design
import ./machine { has_answered, on_machine, press, saved_height, screen, start, title }
import ./samples { sheet_at }
import ./sheet
import ./worksheet { screen_after }

const stale_notice = "This file may not match the screen"
const stale_question = "This file was drawn differently"

test "nothing is saved while a figure is refused" {
  expect screen_after("4.55s").contains("Height takes")
}

test "a save that fails says so, and doesn't quit" with scenarios {
  on_machine(() => {
    program = start("no/such.svg")
    press(program, "500qs", "Not saved: ")
    press(program, "q", "Save your changes?")
  })
}

test "a save that fails says why, however long the file's name is" with scenarios {
  folder = "windsor/".repeat(each(1, 5, 40))
  on_machine(() => press(start("{folder}comb-back.svg"), "s", "no such file or folder"))
}

test "however she saves, only y replaces another writer's file" with scenarios {
  keys = each("s", "\x13", "qs")  // The second is Ctrl-S.
  on_machine(() => {
    program = start("")
    write_file("chair.svg", "shopping list")
    press(program, "500{keys}", "Replace it?")
    program.type_text("s\rqdn \x1b[200~y\x1b[201~\x1b")
    expect becomes_true(2s, () => not screen(program).contains("Replace it?"))
    expect read_file("chair.svg") == "shopping list"

    press(program, "sy", "Saved")
    expect saved_height("chair.svg") == 500

    // That answer doesn't cover the next time.
    write_file("chair.svg", "a letter")
    press(program, "600{keys}", "Replace it?")
    expect read_file("chair.svg") == "a letter"
  })
}

test "two copies that save at once don't overwrite each other unasked" with scenarios {
  on_machine(() => {
    copies = [start(""), start("")]
    copies[0].type_text("500s")
    copies[1].type_text("600s")
    expect becomes_true(5s, () => copies.any(each => screen(each).contains("Replace it?")))

    loser = if saved_height("chair.svg") == 500 { 1 } else { 0 }
    press(copies[1 - loser], "", "Saved")
    press(copies[loser], "y", "Saved")
    expect saved_height("chair.svg") == if loser == 1 { 600 } else { 500 }
  })
}

test "a copy that's stuck partway through a save doesn't freeze another" with scenarios {
  operation = each(1..=30)
  on_machine(() => {
    stuck = start("")
    (_, answered) = sim.pause_at_file_operation(
      operation,
      1m,
      () => {
        stuck.type_text("500s")
        expect becomes_true(20s, () => has_answered(stuck))
      },
      _ => {
        other = start("")
        other.type_text("600s")
        becomes_true(5s, () => has_answered(other))
      },
    )

    expect answered != false
    if operation == 30 { expect answered is none }  // So no operation was left out.
  })
}

test "a file with more than a sheet in it is replaced only after y" with scenarios {
  page = sheet.svg(design.side_chair)
  hers = each(
    page.replace("</svg>", "<text>For Mrs Ash, in oak</text></svg>"),
    "<html><h1>My workshop book</h1>{page}<p>Ten years of notes</p></html>",
  )

  on_machine(() => {
    write_file("chair.svg", hers)
    program = start("")
    press(program, "500s", "Replace it?")
    expect read_file("chair.svg") == hers

    press(program, "y", "Saved")
    expect saved_height("chair.svg") == 500
  })
}

// The starting design, as it was saved by the version that had no Top, Foot or discs.
const earlier_sheet: [u8] = embed "golden/earlier_sheet.svg"

test "an earlier version's sheet opens, and is replaced after y" with scenarios {
  opened = sheet.read_design(earlier_sheet)
  expect opened == design.side_chair and opened.rails.middle_at is none
  expect opened.rails.middle_diameter == 10 and opened.rails.middle_tenon == 10
  on_machine(() => {
    write_file("chair.svg", earlier_sheet)
    program = start("")
    press(program, "s", "Replace it?")
    press(program, "y", "Saved")
    expect read_file("chair.svg") == sheet.svg(design.side_chair)
  })
}

test "a stale sheet opens as unsaved, and is mended after y" with scenarios {
  var chair = design.side_chair
  chair.back.rake = 20
  on_machine(() => {
    write_file("a.svg", sheet.svg(chair).replace("! The chair may tip backward", "No flags."))
    program = start("a.svg")
    expect title(program) == "* a.svg" and screen(program).contains(stale_notice)

    press(program, "q", "Save your changes?")
    press(program, "\x1bs", "Replace it?")
    expect screen(program).contains(stale_question) and screen(program).contains("has more in it")
    expect not screen(program).contains("Something else has written")

    press(program, "y", "Saved a.svg")
    expect title(program) == "a.svg" and read_file("a.svg") == sheet.svg(chair)
    program.type_text("q")
    expect program.wait_for_exit(1s) == 0
  })
}

test "saving a stale sheet to quit asks first, and y leaves the worksheet open" with scenarios {
  on_machine(() => {
    write_file("a.svg", sheet_at(450) + "<!-- a note -->")
    program = start("a.svg")
    press(program, "qs", stale_question)
    expect screen(program).contains("or has more in it. Replace it?")

    press(program, "y", "Saved a.svg")
    expect title(program) == "a.svg" and read_file("a.svg") == sheet_at(450)
    press(program, "\t", "[Rail holes]")
    program.type_text("q")
    expect program.wait_for_exit(1s) == 0
  })
}

type Tampering = untouched | insert(at: u16, Char) | drop(at: u16) | append(Text) | prepend(Text)

// It leaves the line that holds the design alone, so that the sheet still opens.
fn tampered(page: Str, tampering: Tampering) -> Text {
  (head, some(drawn)) = page.cut_text("</desc>") else panic("it holds its design")
  var chars = drawn.char_list()
  match tampering {
    :untouched => {}
    :insert(at, char) => chars.insert(Int(at) % chars.size, char)
    :drop(at) => _ = chars.remove(Int(at) % chars.size)
    :append(text) => return "{page}{text}"
    :prepend(text) => return "{text.replace("<", "")}{page}"
  }

  "{head}</desc>{chars.map(char => "{char}").join("")}"
}

test "a file looks saved just if it's exactly its design's sheet, and a question gives the true reason" (
  chair: design.Design,
  tampering: Tampering,
  is_rewritten: Bool,
) with scenarios {
  page = sheet.svg(chair)
  hers = tampered(page, tampering)
  is_stale = hers != page
  on_machine(() => {
    write_file("a.svg", hers)
    program = start("a.svg")
    expect title(program) == if is_stale { "* a.svg" } else { "a.svg" }
    expect screen(program).contains(stale_notice) == is_stale

    on_disk = if is_rewritten { "{hers}<!-- while it was open -->" } else { copy hers }
    write_file("a.svg", on_disk)
    answer = if is_rewritten {
      "Something else has written this file"
    } else if is_stale {
      stale_question
    } else {
      "Saved a.svg"
    }

    press(program, "s", answer)
    expect read_file("a.svg") == on_disk
  })
}
