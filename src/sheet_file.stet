// The bench sheet on disk. It's the only file, so the picture and the design can't get out of step.
import file_details
import io
import system
import ./design { Design }
import ./sheet

// What a file held when this program last read or wrote it. It's stale if it wasn't exactly the
// sheet of its design.
type Seen = nothing | sheet(List<u8>) | stale(List<u8>)

pub type SheetFile {
  place: Path,
  seen: Seen,
  left: List<Path> = [],  // where she worked before, which no save may change
}

// How the file was when it was opened or last saved. It's new until there has been one.
pub type Standing = new | exact | stale

pub type Outcome = saved | changed_elsewhere | stale | failed(Text)

type Refusal = changed_elsewhere | stale

// How long a save waits for another copy's to finish. No key works meanwhile, not even Ctrl-C.
const time_to_wait = 3s

// The design is none if there's no such file yet.
pub fn open(path: Path) -> (SheetFile, Design?) {
  claim never uses files except [files.read]

  // A save may replace a sheet that's been seen, so that holds nothing which her design can't make
  // again.
  claim if succeeds {
    match result.0.seen {
      :nothing => result.1 is none
      :sheet(seen) => result.1 is some(chair) and seen == sheet.svg(chair).bytes
      :stale(seen) => result.1 is some(chair) and seen != sheet.svg(chair).bytes
    }
  }

  contents = io.read(path) catch io.Error { reason: :missing, .. } {
    return (SheetFile { place: path, seen: :nothing }, none)
  }

  chair = sheet.read_design(contents)
  seen: Seen = if contents == sheet.svg(chair).bytes { :sheet(contents) } else { :stale(contents) }
  (SheetFile { place: path, seen }, chair)
}

pub fn SheetFile.standing(self) -> Standing {
  match @seen {
    :nothing => :new
    :sheet(_) => :exact
    :stale(_) => :stale
  }
}

// Whether the file, at this moment, is exactly this design's sheet.
pub fn holds(path: Path, chair: Design) -> Bool {
  claim never uses files except [files.read]
  claim result == any read_now(looked_at, _) returned some(found) {
    looked_at == path and found == sheet.svg(chair).bytes
  }

  page = sheet.svg(chair).into_bytes()
  read_now(path, page.size) is some(found) and found == page
}

// It's none if the file wouldn't open as a sheet now.
pub fn design_in(path: Path) -> Design? {
  claim never uses files except [files.read]

  sheet.read_design(try read_now(path, system.no_limit)) catch _ { none }
}

// A file that can't be read is no better than a missing one. This doesn't wait on a pipe.
fn read_now(path: Path, max_bytes: Int) -> List<u8>? {
  file_details.open_regular_file(path).read_all(max_bytes) catch _ { none }
}

// Leaves a file that's stale, or that something else has written since, unless `replaces_anything`.
// At another path, nothing has been seen yet, and the old one is left for good.
pub fn SheetFile.save(edit self, path: Path, chair: Design, replaces_anything: Bool) -> Outcome {
  claim never uses files except [files.read, io.update]
  claim io.update.calls.size <= 1
  claim before io.update(written, _, _, _) {
    written == path
      and (is_same_name(path, old @place) or last SheetFile.is_old_sheet(_, path) returned false)
  }

  claim if result is :saved {
    io.update returned _
      and @place == path
      and @seen is :sheet(seen)
      and seen == sheet.svg(chair).bytes
  } else {
    @place == old @place and @seen == old @seen
  }

  is_moving = not is_same_name(path, @place)
  if is_moving {
    is_old = @is_old_sheet(path) catch e { return :failed("{e.reason}") }
    if is_old {
      return :failed("that would change the old sheet, since the names are linked")
    }
  }

  page = sheet.svg(chair).into_bytes()
  io.update(path, wait: time_to_wait, on_disk => {
    claim succeeds == (replaces_anything or loses_nothing(on_disk, @seen_at(path), page))
    claim if succeeds { result == page }

    // The file already holds this page if an earlier save failed only at its last step.
    if on_disk is some(found) and not replaces_anything and found != page {
      match @seen_at(path) {
        :sheet(seen) if seen == found => {}
        :stale(seen) if seen == found => fail Refusal.stale
        else => fail Refusal.changed_elsewhere
      }
    }

    copy page
  }) catch e {
    return match e {
      Refusal(:changed_elsewhere) => :changed_elsewhere
      Refusal(:stale) => :stale
      io.Error(problem) => :failed("{problem.reason}")
    }
  }

  if is_moving { @left.push(@place) }
  (@place, @seen) = (path, :sheet(page))
  :saved
}

spec fn loses_nothing(on_disk: [u8]?, seen: Seen, page: [u8]) -> Bool {
  found = on_disk else return true
  found == page or (seen is :sheet(known) and found == known)
}

fn SheetFile.seen_at(self, path: Path) -> Seen {
  claim if result is not :nothing { path.display() == @place.display() and result == @seen }

  if is_same_name(path, @place) { @seen } else { :nothing }
}

fn is_same_name(first: Path, second: Path) -> Bool { first.display() == second.display() }

// Whether a save at this path would change what any name that she has worked in shows. A hard link
// doesn't count, since a save puts a new file in its place.
fn SheetFile.is_old_sheet(self, path: Path) -> Bool {
  for name in @left + [@place] {
    // is_within stops at a link whose file isn't there yet, so that's followed first. A link that
    // can't be followed here is one that no save goes through. `end` is only compared, never
    // opened.
    end = file_details.resolve_link(name) catch io.Error { reason: :invalid | :denied, .. } { name }
    leads_there = io.is_within(end, path) catch e {
      // There's no telling where this name leads, but a new file can't be the old sheet.
      if io.exists(path) { fail e }
      false
    }

    if leads_there { return true }
  }

  false
}
