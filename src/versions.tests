// Saving the next version with v.
import file_details
import server/scenarios { HostProcess, becomes_true, main_host, read_file, write_file }
import ./design { Design }
import ./fields { Field }
import ./machine {
  files, has_answered, has_front_cut, on_machine, press, press_anew, saved_height, screen, start,
  title,
}
import ./printout
import ./samples { sheet_at }
import ./worksheet { Press, Worksheet, down, screen_after }

// Saves stool.svg, and then a taller one as its next version.
fn start_second_version() -> HostProcess {
  program = start("stool.svg")
  press(program, "s", "Saved stool.svg")
  press(program, "460\rv", "Saved stool-v2.svg")
  program
}

fn link(name: Path, to: Path) {
  main_host().edit_disk(disk => with Fs, Disk, FileInfo, FileControl = edit disk {
    file_details.make_symlink(to, name)
  })
}

test "v saves the next version, and leaves the old sheet as it was" with scenarios {
  on_machine(() => {
    program = start_second_version()
    expect title(program) == "stool-v2.svg"
    expect has_front_cut("stool-v2.svg", "500.0") and read_file("stool-v2.svg") == sheet_at(460)
    expect has_front_cut("stool.svg", "489.7") and read_file("stool.svg") == sheet_at(450)

    program.type_text("q")
    expect program.wait_for_exit(1s) == 0 and not program.terminal_output().contains("Not saved")
  })
}

test "after v, s and v go by the new file" with scenarios {
  on_machine(() => {
    program = start_second_version()
    press(program, "\x1b[A470\r", "* stool-v2.svg")
    press(program, "s", "Saved stool-v2.svg")
    expect has_front_cut("stool-v2.svg", "510.4") and has_front_cut("stool.svg", "489.7")

    press(program, "v", "Saved stool-v3.svg")
    expect read_file("stool-v3.svg") == read_file("stool-v2.svg")
  })
}

test "after v, undo carries on, and q goes by the new file" with scenarios {
  on_machine(() => {
    program = start_second_version()
    press(program, "u", "450.0 mm")
    expect title(program) == "* stool-v2.svg"

    press(program, "q", "Save your changes?")
    program.type_text("s")
    expect program.wait_for_exit(1s) == 0 and has_front_cut("stool-v2.svg", "489.7")
  })
}

test "v enters what's being typed, and doesn't make a file that was never saved" with scenarios {
  on_machine(() => {
    press(start(""), "460v", "Saved chair-v2.svg")
    expect files() == ["chair-v2.svg"] and saved_height("chair-v2.svg") == 460
  })
}

test "v saves nothing while a figure is refused" with scenarios {
  on_machine(() => {
    program = start("")
    press(program, "99999v", "Height takes 0.1 to 9999.9")
    expect title(program) == "chair.svg" and files().is_empty()
  })
}

test "v saves an unchanged design, under the name in the title" with scenarios {
  (opened, next) = each(
    ("stool-v9.svg", "stool-v10.svg"),
    ("stool-v007.svg", "stool-v008.svg"),
    ("stool-2.svg", "stool-2-v2.svg"),
    ("stool-v.svg", "stool-v-v2.svg"),
    ("oak.tall.svg", "oak.tall-v2.svg"),
    (".stool", ".stool-v2"),
    ("jobs.old/stool", "jobs.old/stool-v2"),
  )

  on_machine(() => {
    main_host().edit_disk(disk => disk.folders["jobs.old"] = true)
    program = start(opened)
    press(program, "v", "Saved {next}")
    expect title(program) == next and files() == [next] and read_file(next) == sheet_at(450)
  })
}

test "v keeps the field and the page, and a pasted v is only a stray character" {
  keys = "{down}{down}\t"
  expect screen_after("{keys}v\x7f").replace("a-v2.svg ", "a.svg ───") == screen_after(keys)
  expect screen_after("\x1b[200~4v\x1b[201~").contains("Height 4v_")
}

// Each file that these keys write, with its sheet.
fn saves_after(keys: Str, chair: Design) -> List<(Text, Text)> {
  var worksheet = Worksheet(chair, given: "jobs/a.svg")
  worksheet.disk.files.clear()  // So that even an unchanged sheet is seen to be saved.
  _ = worksheet.press(keys)
  worksheet.disk.files.map((name, page) => (copy name, page.utf8_lossy()))
}

test "after any keys, v saves just what s would have" (chair: Design, presses: [Press; 6]) {
  keys = presses.map(pressed => pressed.keys).join("")
  expect saves_after("{keys}v", chair)
    == saves_after("{keys}s", chair).map(((_, page)) => (copy "jobs/a-v2.svg", page))
}

test "v saves a flagged design" {
  [(_, page)] = saves_after("{down.repeat(Int(Field.back_rake))}20v", design.side_chair)
    else panic("it saves once")
  expect printout.flags(page).join(" ").contains("The chair may tip backward")
}

test "v from a stale sheet asks nothing, and leaves its note behind" with scenarios {
  noted = sheet_at(450) + "<!-- a note -->"
  on_machine(() => {
    write_file("a.svg", noted)
    program = start("a.svg")
    press(program, "v", "Saved a-v2.svg")
    expect title(program) == "a-v2.svg"
    expect read_file("a.svg") == noted and read_file("a-v2.svg") == sheet_at(450)

    program.type_text("q")
    expect program.wait_for_exit(1s) == 0
  })
}

test "if v fails, she's still in the old file, with her changes" with scenarios {
  on_machine(() => {
    main_host().edit_disk(disk => disk.folders["jobs"] = true)
    program = start("jobs/stool.svg")
    press(program, "460\r", "* jobs/stool.svg")
    main_host().edit_disk(disk => _ = disk.folders.swap_remove("jobs"))
    press(program, "v", "Not saved: no such file or folder")
    expect title(program) == "* jobs/stool.svg"

    main_host().edit_disk(disk => disk.folders["jobs"] = true)
    press(program, "v", "Saved jobs/stool-v2.svg")
    expect files() == ["jobs/stool-v2.svg"] and saved_height("jobs/stool-v2.svg") == 460
  })
}

test "v says so if the name can only be a folder's" with scenarios {
  on_machine(() => {
    press(start("jobs/.."), "v", "Not saved: that's the name of a folder")
    expect files().is_empty()
  })
}

test "only y replaces a next version that's already there" with scenarios {
  // The second is a copy of the sheet that she has open.
  theirs = each("shopping list", sheet_at(450), sheet_at(600))
  on_machine(() => {
    write_file("chair.svg", sheet_at(450))
    write_file("chair-v2.svg", theirs)
    program = start("")
    press(program, "500v", "Replace it?")
    expect screen(program).contains("chair-v2.svg") and title(program) == "* chair.svg"

    // She goes back, and is still in the old file.
    program.type_text("vs\rqdn\x1b")
    expect becomes_true(2s, () => not screen(program).contains("Replace it?"))
    press(program, "s", "Saved chair.svg")
    expect read_file("chair-v2.svg") == theirs

    press(program, "510vy", "Saved chair-v2.svg")
    expect title(program) == "chair-v2.svg"
    expect saved_height("chair.svg") == 500 and saved_height("chair-v2.svg") == 510
  })
}

test "two copies that save a version at once don't overwrite each other unasked" with scenarios {
  on_machine(() => {
    copies = [start(""), start("")]
    copies[0].type_text("500v")
    copies[1].type_text("600v")
    expect becomes_true(5s, () => copies.all(has_answered))

    loser = if saved_height("chair-v2.svg") == 500 { 1 } else { 0 }
    expect screen(copies[loser]).contains("Replace it?") and title(copies[loser]) == "* chair.svg"
    expect title(copies[1 - loser]) == "chair-v2.svg" and files() == ["chair-v2.svg"]
  })
}

test "v refuses a next version that the open name is a link to" with scenarios {
  on_machine(() => {
    write_file("stool-v2.svg", sheet_at(450))
    link("stool.svg", "stool-v2.svg")
    program = start("stool.svg")
    press(program, "v", "Not saved: that would change the old sheet")
    expect title(program) == "stool.svg"

    press(program, "460\r", "* stool.svg")
    press(program, "v", "Not saved: that would change the old sheet")
    expect title(program) == "* stool.svg" and not screen(program).contains("Replace it?")
    expect has_front_cut("stool-v2.svg", "489.7")

    // read_file doesn't follow a link, so the old name is opened again.
    press(start("stool.svg"), "", "489.7")
  })
}

test "v refuses a name that an earlier one is a link to, even with no file there" with scenarios {
  on_machine(() => {
    link("a.svg", "a-v3.svg")
    program = start("a.svg")
    press(program, "v", "Saved a-v2.svg")
    press(program, "v", "Not saved: that would change the old sheet, since the names are linked")
    expect title(program) == "a-v2.svg" and not files().has("a-v3.svg")
  })
}

test "v saves beside a link that leads to another sheet" with scenarios {
  on_machine(() => {
    write_file("oak.svg", sheet_at(450))
    link("stool.svg", "oak.svg")
    press(start("stool.svg"), "460\rv", "Saved stool-v2.svg")
    expect has_front_cut("stool-v2.svg", "500.0") and has_front_cut("oak.svg", "489.7")
  })
}

type Move = taller | undo | save | version | version_on_full_disk | plant_next

test "after any saves, the title names the file that s saves, and no other changes" (
  moves: [Move; 8],
) with scenarios {
  set_time_limit(120s)
  on_machine(() => {
    program = start("a-v8.svg")
    var number = 8, height = 450, saved = 450, expected = Map<Text, Text>()
    for move in moves {
      (name, next) = ("a-v{number}.svg", "a-v{number + 1}.svg")
      page = sheet_at(height)
      match move {
        :taller => {
          height += 1
          press(program, "\x1b[C", "{height}.0 mm")
        }
        :undo => if height > 450 {
          height -= 1
          press(program, "u", "{height}.0 mm")
        }
        :save => {
          press_anew(program, "s", "Saved {name}")
          (expected[name], saved) = (page, height)
        }
        :version => {
          if expected.has(next) {
            press(program, "v", "Replace it?")
            expect read_file(next) == "a letter"
            press(program, "y", "Saved {next}")
          } else {
            press(program, "v", "Saved {next}")
          }

          (expected[next], saved, number) = (page, height, number + 1)
        }
        :version_on_full_disk => if not expected.has(next) {
          scenarios.set_disk_fault(:full)
          press_anew(program, "v", "Not saved: ")
          scenarios.set_disk_fault(:ok)
        }
        :plant_next => {
          write_file(next, "a letter")
          expected[next] = "a letter"
        }
      }

      expect title(program) == "{if height == saved { "" } else { "* " }}a-v{number}.svg"
      expect files() == expected.keys().sorted()
      for file, contents in expected { expect read_file(file) == contents }
    }
  })
}
