import sim
import system { FakeDisk, FakeLog }
import ./design { side_chair }
import ./samples { square_stool }

with Fs, Disk, FileInfo, FileControl = FakeDisk.new(), Log = FakeLog.new()

fn opened() -> SheetFile { open("a.svg").0 }

test "a missing file is a new sheet, and each save can be opened" {
  expect open("a.svg").1 is none
  var file = opened()
  for chair in [side_chair, square_stool] {
    expect file.save("a.svg", chair, false) is :saved
    expect open("a.svg").1 == chair
  }
}

test "another writer's file is replaced only on request" {
  if each(false, true) { Fs.files["a.svg"] = sheet.svg(side_chair).into_bytes() }
  var file = opened()
  Fs.files["a.svg"] = copy "a letter".bytes
  expect file.save("a.svg", square_stool, false) is :changed_elsewhere
  expect Fs.files["a.svg"] == "a letter"
  expect file.save("a.svg", square_stool, true) is :saved
  expect open("a.svg").1 == square_stool
}

test "whatever fails, the file is the old sheet or the new one" {
  var first = opened()
  expect first.save("a.svg", side_chair, false) is :saved

  simulate(() => sim.with_crashes(() => {
    var file = opened() catch _ { return }
    if file.save("a.svg", square_stool, false) is :saved { Log.line("saved") }
  }))

  Disk.restart(Sim.below(9))
  kept = open("a.svg").1
  expect kept == square_stool or (kept == side_chair and not Log.lines.has("saved"))
}
