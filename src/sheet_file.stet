// The bench sheet on disk. It's the only file, so the picture and the design can't get out of step.
import io
import ./design { Design }
import ./sheet

// `seen` is what the file at `place` held when this program last read or wrote it. It's none if the
// file was missing, or wasn't just the sheet of its design.
pub type SheetFile { place: Text, seen: List<u8>? }

pub type Outcome = saved | changed_elsewhere | failed(Text)

type ChangedElsewhere {}

// How long a save waits for another copy's to finish. No key works meanwhile, not even Ctrl-C.
const time_to_wait = 3s

// The design is none if there's no such file yet.
pub fn open(path: Path) -> (SheetFile, Design?) {
  claim never uses files except [files.read]

  // A save may replace what's been seen, so that holds nothing which her design can't make again.
  claim if succeeds {
    if result.0.seen is some(seen) { result.1 is some(chair) and seen == sheet.svg(chair).bytes }
  }

  place = path.display()
  contents = io.read(path) catch io.Error { reason: :missing, .. } {
    return (SheetFile { place, seen: none }, none)
  }

  chair = sheet.read_design(contents)
  is_as_saved = contents == sheet.svg(chair).bytes
  (SheetFile { place, seen: if is_as_saved { contents } else { none } }, chair)
}

// Leaves a file that something else has written since, unless `replaces_anything`. At another path,
// nothing has been seen yet.
pub fn SheetFile.save(edit self, path: Path, chair: Design, replaces_anything: Bool) -> Outcome {
  claim never uses files except [io.update]
  claim io.update.calls.size <= 1
  claim before io.update(written, _, _, _) { written == path }
  claim if result is :saved {
    io.update returned _
      and @place == path.display()
      and @seen is some(seen)
      and seen == sheet.svg(chair).bytes
  } else {
    @place == old @place and @seen == old @seen
  }

  page = sheet.svg(chair).into_bytes()
  io.update(path, wait: time_to_wait, on_disk => {
    claim succeeds
      == (replaces_anything
        or loses_nothing(on_disk, if path.display() == @place { @seen } else { none }, page))
    claim if succeeds { result == page }

    // The file already holds this page if an earlier save failed only at its last step.
    if on_disk is some(found)
        and not replaces_anything
        and found != page
        and not @has_seen(path, found) {
      fail ChangedElsewhere {}
    }

    copy page
  }) catch e {
    return match e {
      ChangedElsewhere(_) => :changed_elsewhere
      io.Error(problem) => :failed("{problem.reason}")
    }
  }

  (@place, @seen) = (path.display(), page)
  :saved
}

spec fn loses_nothing(on_disk: [u8]?, seen: List<u8>?, page: [u8]) -> Bool {
  found = on_disk else return true
  found == page or (seen is some(known) and found == known)
}

fn SheetFile.has_seen(self, path: Path, contents: [u8]) -> Bool {
  path.display() == @place and @seen is some(seen) and seen == contents
}
