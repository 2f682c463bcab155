// These tests run the real main on a simulated machine, and type into its terminal.
import file_details
import sim
import server/scenarios {
  CommandResult, HostProcess, becomes_true, main_host, read_file, run_command, write_file,
}
import ./machine {
  files, has_answered, has_front_cut, on_machine, press, press_anew, saved_height, screen, start,
  title,
}
import ./samples { exact_height, sheet_at }

test "a saved sheet opens where it was left" with scenarios {
  (arguments, name) = each(("", "chair.svg"), ("stool.svg", "stool.svg"))
  on_machine(() => {
    first = start(arguments)
    press(first, "612s", "Saved {name}")
    first.type_text("q")
    expect first.wait_for_exit(1s) == 0 and saved_height(name) == 612
    press(start(arguments), "", "612.0 mm")
  })
}

test "two copies that save at once don't overwrite each other unasked" with scenarios {
  on_machine(() => {
    copies = [start(""), start("")]
    copies[0].type_text("500s")
    copies[1].type_text("600s")
    expect becomes_true(5s, () => copies.any(each => screen(each).contains("Replace it?")))

    loser = if saved_height("chair.svg") == 500 { 1 } else { 0 }
    press(copies[1 - loser], "", "Saved")
    press(copies[loser], "y", "Saved")
    expect saved_height("chair.svg") == if loser == 1 { 600 } else { 500 }
  })
}

test "however she saves, only y replaces another writer's file" with scenarios {
  keys = each("s", "\x13", "qs")  // The second is Ctrl-S.
  on_machine(() => {
    program = start("")
    write_file("chair.svg", "shopping list")
    press(program, "500{keys}", "Replace it?")
    program.type_text("s\rqdn \x1b[200~y\x1b[201~\x1b")
    expect becomes_true(2s, () => not screen(program).contains("Replace it?"))
    expect read_file("chair.svg") == "shopping list"

    press(program, "sy", "Saved")
    expect saved_height("chair.svg") == 500

    // That answer doesn't cover the next time.
    write_file("chair.svg", "a letter")
    press(program, "600{keys}", "Replace it?")
    expect read_file("chair.svg") == "a letter"
  })
}

test "quitting without saving leaves the sheet as it was" with scenarios {
  keys = each("qd", "500qd")
  on_machine(() => {
    page = sheet.svg(design.side_chair) + "<!-- her own note -->"
    write_file("chair.svg", page)
    program = start("")
    program.type_text(keys)
    expect program.wait_for_exit(1s) == 0 and read_file("chair.svg") == page
  })
}

test "Ctrl-C and SIGTERM save nothing, and print what was changed" with scenarios {
  is_signal = each(false, true)
  on_machine(() => {
    program = start("")
    press(program, "500", "500_")
    if is_signal { program.signal(:term) } else { program.type_text("\x03") }
    expect program.wait_for_exit(6s) == if is_signal { 143 } else { 130 }
    expect screen(program).contains("Not saved: Seat, Height: 500.0")
    expect read_file("chair.svg") is none
  })
}

test "after a signal, nothing is printed of a design that's in its file" with scenarios {
  on_machine(() => {
    program = start("")
    press(program, "500s", "Saved")
    program.signal(:term)
    expect program.wait_for_exit(6s) == 143 and not screen(program).contains("Not saved")
  })
}

test "Esc and the next key both count if they arrive together, as over a slow link" with scenarios {
  (keys, height) = each(("600s", 600.0), ("s", 450.0), ("\rs", 450.0), ("\x1b[Cs", 451.0))
  on_machine(() => {
    press(start(""), "45\x1b{keys}", "Saved")
    expect saved_height("chair.svg").map(saved => F64(saved)) == height
  })
}

test "Backspace works on a terminal that sends Ctrl-H for it" with scenarios {
  on_machine(() => press(start(""), "47\x0860\r", "Height         460.0 mm"))
}

test "a save that fails says so, and doesn't quit" with scenarios {
  on_machine(() => {
    program = start("no/such.svg")
    press(program, "500qs", "Not saved: ")
    press(program, "q", "Save your changes?")
  })
}

test "a save that fails says why, however long the file's name is" with scenarios {
  folder = "windsor/".repeat(each(1, 5, 40))
  on_machine(() => press(start("{folder}comb-back.svg"), "s", "no such file or folder"))
}

test "a file that isn't a sound sheet is left alone" with scenarios {
  on_machine(() => {
    write_file("chair.svg", "shopping list")
    expect run_command("") == CommandResult {
      exit_code: 1,
      stderr: "chair-legs: chair.svg isn't a bench sheet, so it's left alone\n",
    }

    expect read_file("chair.svg") == "shopping list"

    write_file("chair.svg", sheet.svg(design.side_chair).replace(":-20.0", ":-90.0"))
    damaged = run_command("")
    expect damaged.exit_code == 1 and damaged.stderr.contains("back.rake")
  })
}

test "it says so if there's no terminal" with scenarios {
  on_machine(() => {
    result = run_command("")
    expect result.exit_code == 1 and result.stderr.contains("can't use the terminal")
  })
}

test "a file with more than a sheet in it is replaced only after y" with scenarios {
  page = sheet.svg(design.side_chair)
  hers = each(
    page.replace("</svg>", "<text>For Mrs Ash, in oak</text></svg>"),
    "<html><h1>My workshop book</h1>{page}<p>Ten years of notes</p></html>",
  )

  on_machine(() => {
    write_file("chair.svg", hers)
    program = start("")
    press(program, "500s", "Replace it?")
    expect read_file("chair.svg") == hers

    press(program, "y", "Saved")
    expect saved_height("chair.svg") == 500
  })
}

test "a copy that's stuck partway through a save doesn't freeze another" with scenarios {
  operation = each(1..=30)
  on_machine(() => {
    stuck = start("")
    (_, answered) = sim.pause_at_file_operation(
      operation,
      1m,
      () => {
        stuck.type_text("500s")
        expect becomes_true(20s, () => has_answered(stuck))
      },
      _ => {
        other = start("")
        other.type_text("600s")
        becomes_true(5s, () => has_answered(other))
      },
    )

    expect answered != false
    if operation == 30 { expect answered is none }  // So no operation was left out.
  })
}

// The starting design, as it was saved by the version that had no Top, Foot or discs.
const earlier_sheet: [u8] = embed "golden/earlier_sheet.svg"

test "an earlier version's sheet opens, and is replaced after y" with scenarios {
  opened = sheet.read_design(earlier_sheet)
  expect opened == design.side_chair and opened.rails.middle_at is none
  expect opened.rails.middle_diameter == 10 and opened.rails.middle_tenon == 10
  on_machine(() => {
    write_file("chair.svg", earlier_sheet)
    program = start("")
    press(program, "s", "Replace it?")
    press(program, "y", "Saved")
    expect read_file("chair.svg") == sheet.svg(design.side_chair)
  })
}

const stale_notice = "This file may not match the screen"
const stale_question = "This file was drawn differently"

test "a stale sheet opens as unsaved, and is mended after y" with scenarios {
  var chair = design.side_chair
  chair.back.rake = 20
  on_machine(() => {
    write_file("a.svg", sheet.svg(chair).replace("! The chair may tip backward", "No flags."))
    program = start("a.svg")
    expect title(program) == "* a.svg" and screen(program).contains(stale_notice)

    press(program, "q", "Save your changes?")
    press(program, "\x1bs", "Replace it?")
    expect screen(program).contains(stale_question) and screen(program).contains("has more in it")
    expect not screen(program).contains("Something else has written")

    press(program, "y", "Saved a.svg")
    expect title(program) == "a.svg" and read_file("a.svg") == sheet.svg(chair)
    program.type_text("q")
    expect program.wait_for_exit(1s) == 0
  })
}

type Tampering = untouched | insert(at: u16, Char) | drop(at: u16) | append(Text) | prepend(Text)

// It leaves the line that holds the design alone, so that the sheet still opens.
fn tampered(page: Str, tampering: Tampering) -> Text {
  (head, some(drawn)) = page.cut_text("</desc>") else panic("it holds its design")
  var chars = drawn.char_list()
  match tampering {
    :untouched => {}
    :insert(at, char) => chars.insert(Int(at) % chars.size, char)
    :drop(at) => _ = chars.remove(Int(at) % chars.size)
    :append(text) => return "{page}{text}"
    :prepend(text) => return "{text.replace("<", "")}{page}"
  }

  "{head}</desc>{chars.map(char => "{char}").join("")}"
}

test "a file looks saved just if it's exactly its design's sheet, and a question gives the true reason" (
  chair: design.Design,
  tampering: Tampering,
  is_rewritten: Bool,
) with scenarios {
  page = sheet.svg(chair)
  hers = tampered(page, tampering)
  is_stale = hers != page
  on_machine(() => {
    write_file("a.svg", hers)
    program = start("a.svg")
    expect title(program) == if is_stale { "* a.svg" } else { "a.svg" }
    expect screen(program).contains(stale_notice) == is_stale

    on_disk = if is_rewritten { "{hers}<!-- while it was open -->" } else { copy hers }
    write_file("a.svg", on_disk)
    answer = if is_rewritten {
      "Something else has written this file"
    } else if is_stale {
      stale_question
    } else {
      "Saved a.svg"
    }

    press(program, "s", answer)
    expect read_file("a.svg") == on_disk
  })
}

// Saves stool.svg, and then a taller one as its next version.
fn start_second_version() -> HostProcess {
  program = start("stool.svg")
  press(program, "s", "Saved stool.svg")
  press(program, "460\rv", "Saved stool-v2.svg")
  program
}

test "q asks if the sheet has been removed, and s then saves it" with scenarios {
  on_machine(() => {
    program = start("stool.svg")
    press(program, "460\rs", "Saved stool.svg")
    scenarios.remove_file("stool.svg")
    press(program, "q", "Save your changes?")
    program.type_text("s")
    expect program.wait_for_exit(1s) == 0 and has_front_cut("stool.svg", "500.0")
  })
}

test "q asks if another copy has saved over the sheet" with scenarios {
  on_machine(() => {
    program = start("stool.svg")
    press(program, "460\rs", "Saved stool.svg")
    press(start("stool.svg"), "600s", "Saved stool.svg")
    press(program, "q", "Save your changes?")
    press(program, "s", "Something else has written this file")
    expect saved_height("stool.svg") == 600
  })
}

test "q quits at once from the starting design, or from a sheet that's untouched" with scenarios {
  page: Text? = each(none, sheet_at(460))
  on_machine(() => {
    if page is some(saved) { write_file("stool.svg", saved) }
    program = start("stool.svg")
    program.type_text("q")
    expect program.wait_for_exit(1s) == 0 and read_file("stool.svg") == page
  })
}

test "v saves the next version, and leaves the old sheet as it was" with scenarios {
  on_machine(() => {
    program = start_second_version()
    expect title(program) == "stool-v2.svg"
    expect has_front_cut("stool-v2.svg", "500.0") and read_file("stool-v2.svg") == sheet_at(460)
    expect has_front_cut("stool.svg", "489.7") and read_file("stool.svg") == sheet_at(450)

    program.type_text("q")
    expect program.wait_for_exit(1s) == 0 and not program.terminal_output().contains("Not saved")
  })
}

test "after v, s and v go by the new file" with scenarios {
  on_machine(() => {
    program = start_second_version()
    press(program, "\x1b[A470\r", "* stool-v2.svg")
    press(program, "s", "Saved stool-v2.svg")
    expect has_front_cut("stool-v2.svg", "510.4") and has_front_cut("stool.svg", "489.7")

    press(program, "v", "Saved stool-v3.svg")
    expect read_file("stool-v3.svg") == read_file("stool-v2.svg")
  })
}

test "after v, undo carries on, and q goes by the new file" with scenarios {
  on_machine(() => {
    program = start_second_version()
    press(program, "u", "450.0 mm")
    expect title(program) == "* stool-v2.svg"

    press(program, "q", "Save your changes?")
    program.type_text("s")
    expect program.wait_for_exit(1s) == 0 and has_front_cut("stool-v2.svg", "489.7")
  })
}

test "v enters what's being typed, and doesn't make a file that was never saved" with scenarios {
  on_machine(() => {
    press(start(""), "460v", "Saved chair-v2.svg")
    expect files() == ["chair-v2.svg"] and saved_height("chair-v2.svg") == 460
  })
}

test "v saves nothing while a figure is refused" with scenarios {
  on_machine(() => {
    program = start("")
    press(program, "99999v", "Height takes 0.1 to 9999.9")
    expect title(program) == "chair.svg" and files().is_empty()
  })
}

test "v saves an unchanged design, under the name in the title" with scenarios {
  (opened, next) = each(
    ("stool-v9.svg", "stool-v10.svg"),
    ("stool-v007.svg", "stool-v008.svg"),
    ("stool-2.svg", "stool-2-v2.svg"),
    ("stool-v.svg", "stool-v-v2.svg"),
    ("oak.tall.svg", "oak.tall-v2.svg"),
    (".stool", ".stool-v2"),
    ("jobs.old/stool", "jobs.old/stool-v2"),
  )

  on_machine(() => {
    main_host().edit_disk(disk => disk.folders["jobs.old"] = true)
    program = start(opened)
    press(program, "v", "Saved {next}")
    expect title(program) == next and files() == [next] and read_file(next) == sheet_at(450)
  })
}

test "if v fails, she's still in the old file, with her changes" with scenarios {
  on_machine(() => {
    main_host().edit_disk(disk => disk.folders["jobs"] = true)
    program = start("jobs/stool.svg")
    press(program, "460\r", "* jobs/stool.svg")
    main_host().edit_disk(disk => _ = disk.folders.swap_remove("jobs"))
    press(program, "v", "Not saved: no such file or folder")
    expect title(program) == "* jobs/stool.svg"

    main_host().edit_disk(disk => disk.folders["jobs"] = true)
    press(program, "v", "Saved jobs/stool-v2.svg")
    expect files() == ["jobs/stool-v2.svg"] and saved_height("jobs/stool-v2.svg") == 460
  })
}

test "v says so if the name can only be a folder's" with scenarios {
  on_machine(() => {
    press(start("jobs/.."), "v", "Not saved: that's the name of a folder")
    expect files().is_empty()
  })
}

test "only y replaces a next version that's already there" with scenarios {
  // The second is a copy of the sheet that she has open.
  theirs = each("shopping list", sheet_at(450), sheet_at(600))
  on_machine(() => {
    write_file("chair.svg", sheet_at(450))
    write_file("chair-v2.svg", theirs)
    program = start("")
    press(program, "500v", "Replace it?")
    expect screen(program).contains("chair-v2.svg") and title(program) == "* chair.svg"

    // She goes back, and is still in the old file.
    program.type_text("vs\rqdn\x1b")
    expect becomes_true(2s, () => not screen(program).contains("Replace it?"))
    press(program, "s", "Saved chair.svg")
    expect read_file("chair-v2.svg") == theirs

    press(program, "510vy", "Saved chair-v2.svg")
    expect title(program) == "chair-v2.svg"
    expect saved_height("chair.svg") == 500 and saved_height("chair-v2.svg") == 510
  })
}

test "two copies that save a version at once don't overwrite each other unasked" with scenarios {
  on_machine(() => {
    copies = [start(""), start("")]
    copies[0].type_text("500v")
    copies[1].type_text("600v")
    expect becomes_true(5s, () => copies.all(has_answered))

    loser = if saved_height("chair-v2.svg") == 500 { 1 } else { 0 }
    expect screen(copies[loser]).contains("Replace it?") and title(copies[loser]) == "* chair.svg"
    expect title(copies[1 - loser]) == "chair-v2.svg" and files() == ["chair-v2.svg"]
  })
}

fn link(name: Path, to: Path) {
  main_host().edit_disk(disk => with Fs, Disk, FileInfo, FileControl = edit disk {
    file_details.make_symlink(to, name)
  })
}

test "v refuses a next version that the open name is a link to" with scenarios {
  on_machine(() => {
    write_file("stool-v2.svg", sheet_at(450))
    link("stool.svg", "stool-v2.svg")
    program = start("stool.svg")
    press(program, "v", "Not saved: that would change the old sheet")
    expect title(program) == "stool.svg"

    press(program, "460\r", "* stool.svg")
    press(program, "v", "Not saved: that would change the old sheet")
    expect title(program) == "* stool.svg" and not screen(program).contains("Replace it?")
    expect has_front_cut("stool-v2.svg", "489.7")

    // read_file doesn't follow a link, so the old name is opened again.
    press(start("stool.svg"), "", "489.7")
  })
}

test "v saves beside a link that leads to another sheet" with scenarios {
  on_machine(() => {
    write_file("oak.svg", sheet_at(450))
    link("stool.svg", "oak.svg")
    press(start("stool.svg"), "460\rv", "Saved stool-v2.svg")
    expect has_front_cut("stool-v2.svg", "500.0") and has_front_cut("oak.svg", "489.7")
  })
}

type Move = taller | undo | save | version | version_on_full_disk | plant_next

test "after any saves, the title names the file that s saves, and no other changes" (
  moves: [Move; 8],
) with scenarios {
  set_time_limit(120s)
  on_machine(() => {
    program = start("a-v8.svg")
    var number = 8, height = 450, saved = 450, expected = Map<Text, Text>()
    for move in moves {
      (name, next) = ("a-v{number}.svg", "a-v{number + 1}.svg")
      page = sheet_at(height)
      match move {
        :taller => {
          height += 1
          press(program, "\x1b[C", "{height}.0 mm")
        }
        :undo => if height > 450 {
          height -= 1
          press(program, "u", "{height}.0 mm")
        }
        :save => {
          press_anew(program, "s", "Saved {name}")
          (expected[name], saved) = (page, height)
        }
        :version => {
          if expected.has(next) {
            press(program, "v", "Replace it?")
            expect read_file(next) == "a letter"
            press(program, "y", "Saved {next}")
          } else {
            press(program, "v", "Saved {next}")
          }

          (expected[next], saved, number) = (page, height, number + 1)
        }
        :version_on_full_disk => if not expected.has(next) {
          scenarios.set_disk_fault(:full)
          press_anew(program, "v", "Not saved: ")
          scenarios.set_disk_fault(:ok)
        }
        :plant_next => {
          write_file(next, "a letter")
          expected[next] = "a letter"
        }
      }

      expect title(program) == "{if height == saved { "" } else { "* " }}a-v{number}.svg"
      expect files() == expected.keys().sorted()
      for file, contents in expected { expect read_file(file) == contents }
    }
  })
}

type Height = Int where 450 <= it <= 451
type Mishap = removed | replaced(Height) | added_to | unreadable
type Doing = change | save | version | suffer(Mishap)

test "however she leaves, her design is in its file, or she's told" (
  opened: Height?,
  doings: [Doing; 4],
  is_interrupted: Bool,
) with scenarios {
  on_machine(() => {
    if opened is some(first) { write_file("a-v1.svg", sheet_at(first)) }
    program = start("a-v1.svg")
    var number = 1, height: Int = opened else 450, saved: Int? = opened
    for doing in doings {
      name = "a-v{number}.svg"
      match doing {
        :change => {
          press(program, if height == 450 { "\x1b[C" } else { "\x1b[D" }, "{901 - height}.0 mm")
          height = 901 - height
        }
        :save => if not is_unreadable(name) {
          press_anew(program, "s", "")
          expect becomes_true(2s, () => has_answered(program))
          if screen(program).contains("Replace it?") { press(program, "y", "Saved") }
          saved = height
        }
        :version => {
          number += 1
          press(program, "v", "Saved a-v{number}.svg")
          saved = height
        }
        :suffer(mishap) => befall(name, mishap)
      }
    }

    name = "a-v{number}.svg"
    page = if is_unreadable(name) { none } else { read_file(name) }
    is_safe = (saved is none and height == 450) or page == sheet_at(height)
    if is_interrupted {
      program.type_text("\x03")
    } else if is_safe {
      program.type_text("q")
    } else {
      press(program, "q", "Save your changes?")
      program.type_text("d")
    }

    // With no design to open, the next run starts from Height 450.
    kept = page.map(found => sheet.read_design(found).seat.height) else 450
    is_lost = not is_safe and (kept != exact_height(height) or (saved else 450) != height)
    expect program.wait_for_exit(1s) == if is_interrupted { 130 } else { 0 }
    expect screen(program).contains("Not saved: Seat, Height: {height}.0") == is_lost
  })
}

fn is_unreadable(name: Str) -> Bool { main_host().edit_disk(disk => disk.denied.has(name)) }

fn befall(name: Str, mishap: Mishap) {
  match mishap {
    :removed => scenarios.remove_file(name)
    :replaced(height) => write_file(name, sheet_at(height))
    :added_to => if read_file(name) is some(page) { write_file(name, "{page}<!-- a note -->") }
    :unreadable => main_host().edit_disk(disk => disk.denied.push(name))
  }
}
