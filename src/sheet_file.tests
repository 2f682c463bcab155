import file_details
import sim
import system { FakeDisk, FakeLog }
import ./design { side_chair }
import ./samples { square_stool }
import ./sheet_name { SheetName }

with Fs, Disk, FileInfo, FileControl = FakeDisk.new(), Log = FakeLog.new()

fn opened() -> SheetFile { open(SheetName("a.svg")) }

fn opened_design(given: Setting) -> Design? { open(SheetName(given)).seen?.chair }

test "a missing file is a new sheet, and each save can be opened" {
  expect opened_design("a.svg") is none
  var file = opened()
  for chair in [side_chair, square_stool] {
    expect file.save(SheetName("a.svg"), chair, false) is :saved
    expect opened_design("a.svg") == chair
  }
}

test "another writer's file is replaced only on request" {
  if each(false, true) { Fs.files["a.svg"] = sheet.svg(side_chair).into_bytes() }
  var file = opened()
  Fs.files["a.svg"] = copy "a letter".bytes
  expect file.save(SheetName("a.svg"), square_stool, false) is :refused(:unseen)
  expect Fs.files["a.svg"] == "a letter"
  expect file.save(SheetName("a.svg"), square_stool, true) is :saved
  expect opened_design("a.svg") == square_stool
}

test "what was seen in one file doesn't let a save replace its copy" {
  for name in ["a.svg", "b.svg"] { Fs.files[name] = sheet.svg(side_chair).into_bytes() }
  Fs.files["c.svg"] = sheet.svg(square_stool).into_bytes()
  var file = opened()
  expect file.save(SheetName("b.svg"), square_stool, false) is :refused(:unseen)
  expect opened_design("b.svg") == side_chair

  // A save that's refused forgets nothing, and one that succeeds moves on.
  expect file.save(SheetName("a.svg"), square_stool, false) is :saved
  expect file.save(SheetName("b.svg"), square_stool, true) is :saved
  expect file.save(SheetName("c.svg"), side_chair, false) is :refused(:unseen)
  expect file.save(SheetName("a.svg"), side_chair, true) is :failed(_)
  expect file.save(SheetName("b.svg"), side_chair, false) is :saved
}

type Writer = first | second

// Few heights, so that two writers often save the same page, and always one of the same size.
type Height = Int where 450 <= it <= 452
type Step = save(Writer, Height) | replace(Writer, Height) | reopen(Writer) | write_letter | remove

test "a save replaces only what its writer has seen, unless it's told to" (steps: [Step; 10]) {
  var files = [opened(), opened()], seen: [List<u8>?; 2] = [none, none]
  for step in steps {
    before: List<u8>? = Fs.files.get("a.svg")
    match step {
      :save(writer, height) | :replace(writer, height) => {
        var chair = square_stool
        chair.seat.height = samples.exact_height(height)
        page: List<u8>? = sheet.svg(chair).into_bytes()
        outcome = files[Int(writer)].save(SheetName("a.svg"), chair, step is :replace(_, _))
        if step is :replace(_, _) or [none, page, seen[Int(writer)]].has(before) {
          expect outcome is :saved and Fs.files.get("a.svg") == page
          seen[Int(writer)] = page
        } else {
          expect outcome is :refused(:unseen) and Fs.files.get("a.svg") == before
        }
      }
      :reopen(writer) => if before != some(copy "a letter".bytes) {
        (files[Int(writer)], seen[Int(writer)]) = (opened(), before)
      }
      :write_letter => Fs.files["a.svg"] = copy "a letter".bytes
      :remove => io.remove("a.svg")
    }
  }
}

table Name | given: Setting {
  first    | "a.svg"
  second   | "a-v2.svg"
  third    | "a-v3.svg"
  other    | "oak.svg"
}

type Entry = missing | sheet | link(Name) | link_by_parent(Name) | hard_link(Name)

fn lay_out(entries: [Entry]) {
  for name in Name.all.filter(name => entries[Int(name)] is :sheet) {
    io.save("{name.given}", old_sheet)
  }

  for name in Name.all {
    match entries[Int(name)] {
      :link(to) => file_details.make_symlink("{to.given}", "{name.given}")
      :link_by_parent(to) => file_details.make_symlink("../here/{to.given}", "{name.given}")
      :hard_link(to) if entries[Int(to)] is :sheet => {
        file_details.make_hard_link("{to.given}", "{name.given}")
      }
      else => {}
    }
  }
}

// Where a name's symbolic links end, whether or not there's a file. It's none if they go round.
fn end_of(entries: [Entry], name: Name) -> Name? {
  var at = name
  for _ in entries {
    (:link(to) | :link_by_parent(to)) = entries[Int(at)] else return at
    at = to
  }

  none
}

fn shown_by(name: Name) -> List<u8>? {
  io.read("{name.given}") catch io.Error { reason: :missing, .. } { none }
}

test "however the names are linked, a sheet that she has left stays as it was" (
  entries: [Entry; 4],
  is_changed: [Bool; 2],
) {
  if Name.all.any(name => end_of(entries, name) is none) { return }
  lay_out(entries)
  var name = SheetName("a.svg"), file = open(name), left = Map<Name, List<u8>?>()
  for at, next in [Name.second, :third] {
    left[Name.all[at]] = shown_by(Name.all[at])
    name = name.next_version() else panic("it's a file's name")
    chair = if is_changed[at] { square_stool } else { side_chair }

    // She presses v, and y if she's asked, and then saves another design there.
    first_try = file.save(name, chair, false)
    is_moved = first_try is :saved or file.save(name, chair, true) is :saved
    if is_moved {
      expect file.save(name, samples.with_middle(50), false) is :saved
    }

    for old_name, contents in left { expect shown_by(old_name) == contents }

    if left.any((old_name, _) => end_of(entries, old_name) == end_of(entries, next)) {
      expect first_try is :failed(_)
    } else {
      expect is_moved == (end_of(entries, next) == next)
    }

    if not is_moved { return }
  }
}

test "a link leads to the next version in either case, on a disk that ignores case" {
  Fs.ignores_case = true
  io.save("a-v2.svg", old_sheet)
  file_details.make_symlink("A-V2.svg", "a.svg")
  var file = opened()
  expect file.save(SheetName("a-v2.svg"), square_stool, true) is :failed(_)
}

test "if the old name can't be looked at, a version is saved only where there's no file" {
  is_taken = each(false, true)
  file_details.make_symlink("a-v2.svg", "a.svg")
  if is_taken { io.save("a-v2.svg", old_sheet) }
  var file = opened()
  Fs.denied = ["a.svg"]
  expect (file.save(SheetName("a-v2.svg"), square_stool, true) is :saved) == not is_taken
  expect opened_design("a-v2.svg") == if is_taken { side_chair } else { square_stool }
}

test "whatever fails, another writer's file is left alone" {
  var file = opened()
  Fs.files["a.svg"] = copy "a letter".bytes
  simulate(() => {
    expect file.save(SheetName("a.svg"), square_stool, false) is not :saved
  })

  expect Fs.files["a.svg"] == "a letter"
}

test "a sheet that can't be read isn't taken for a new one" {
  Fs.files["a.svg"] = sheet.svg(square_stool).into_bytes()
  simulate(() => {
    found = opened_design("a.svg") catch io.Error(_) { return }
    expect found == square_stool
  })
}

test "whatever fails, a file isn't said to hold a sheet that it doesn't" {
  Fs.files["a.svg"] = concat([old_sheet, each("", "\n")])
  is_exact = Fs.files["a.svg"] == old_sheet
  expect holds("a.svg", side_chair) == is_exact
  simulate(() => { expect is_exact or not holds("a.svg", side_chair) })
}

test "a pipe in the sheet's place holds no sheet, and isn't waited on" {
  file_details.make_pipe("a.svg", 0o644)
  expect not holds("a.svg", side_chair) and design_in("a.svg") is none
}

// It's drawn just once, which leaves the simulation time for every fault.
const old_sheet = sheet.svg(side_chair)

test "whatever fails, the file is the old sheet or the new one" {
  io.save("a.svg", old_sheet)

  simulate(() => sim.with_crashes(() => {
    var file = opened() catch _ { return }
    if file.save(SheetName("a.svg"), square_stool, false) is :saved { Log.line("saved") }
  }))

  Disk.restart(Sim.below(9))
  kept = sheet.read_design(io.read("a.svg"))
  expect kept == square_stool or (kept == side_chair and not Log.lines.has("saved"))
}
