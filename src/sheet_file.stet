// The bench sheet on disk. It's the only file, so the picture and the design can't get out of step.
import file_details
import io
import system
import ./design { Design }
import ./sheet
import ./sheet_name { SheetName }

// All that the program remembers of saving.
pub type SheetFile {
  pub readonly name: SheetName,
  pub readonly seen: Seen?,        // none until a file has been opened or saved
  earlier_names: List<Path> = [],  // where she worked before, which no save may change
}

// What the file held when it was opened or last saved.
pub data Seen {
  page: List<u8>,
  chair: Design,
  is_stale: Bool,  // the page isn't exactly the sheet of its design
}

// Why a save won't replace a file unless she agrees: it's as it was seen but stale, or it holds
// something that hasn't been seen.
pub type Refusal = stale | unseen

pub type Outcome = saved | refused(Refusal) | failed(Text)

// How long a save waits for another copy's to finish. No key works meanwhile, not even Ctrl-C.
const time_to_wait = 3s

pub fn open(name: SheetName) -> SheetFile {
  claim never uses files except [files.read]
  claim if succeeds { identical(result.name, name) }

  // A save replaces a page that isn't stale without asking, so it must hold nothing that her design
  // can't make again.
  claim if succeeds {
    if result.seen is some(seen) { seen.is_stale == (seen.page != sheet.svg(seen.chair).bytes) }
  }

  page = io.read(name.path) catch io.Error { reason: :missing, .. } {
    return SheetFile { name, seen: none }
  }

  chair = sheet.read_design(page)
  is_stale = page != sheet.svg(chair).bytes
  SheetFile { name, seen: Seen { page, chair, is_stale } }
}

pub fn SheetFile.is_stale(self) -> Bool { @seen is some(seen) and seen.is_stale }

// Whether the file, at this moment, is exactly this design's sheet.
pub fn holds(path: Path, chair: Design) -> Bool {
  claim never uses files except [files.read]
  claim result == any read_now(looked_at, _) returned some(found) {
    looked_at == path and found == sheet.svg(chair).bytes
  }

  page = sheet.svg(chair).into_bytes()
  read_now(path, page.size) is some(found) and found == page
}

// It's none if the file wouldn't open as a sheet now.
pub fn design_in(path: Path) -> Design? {
  claim never uses files except [files.read]

  sheet.read_design(try read_now(path, system.no_limit)) catch _ { none }
}

// A file that can't be read is no better than a missing one. This doesn't wait on a pipe.
fn read_now(path: Path, max_bytes: Int) -> List<u8>? {
  file_details.open_regular_file(path).read_all(max_bytes) catch _ { none }
}

// Saves under this name, and carries on there. If it's a new name, the old one is left for good.
// `replaces_anything` overrides a Refusal.
pub fn SheetFile.save(
  edit self,
  name: SheetName,
  chair: Design,
  replaces_anything: Bool,
) -> Outcome {
  claim never uses files except [files.read, io.update]
  claim io.update.calls.size <= 1
  claim before io.update(written, _, _, _) {
    written == name.path
      and ((old self).is_named(name.path)
        or last SheetFile.has_old_name_leading_to(_, name.path) returned false)
  }

  claim before SheetFile.write(file, path, page, replaces) {
    identical(file, old self)
      and path == name.path
      and page == sheet.svg(chair).bytes
      and replaces == replaces_anything
  }

  claim if result is :saved {
    io.update returned _
      and identical(@name, name)
      and @seen is some(seen)
      and seen.page == sheet.svg(chair).bytes
      and seen.chair == chair
      and not seen.is_stale
  } else {
    identical(self, old self)
  }

  if @link_problem(name.path) is some(reason) { return :failed(reason) }
  page = sheet.svg(chair).into_bytes()
  outcome = @write(name.path, page, replaces_anything)
  if outcome is :saved { @remember(name, Seen { page, chair, is_stale: false }) }
  outcome
}

fn SheetFile.is_named(self, path: Path) -> Bool { path.display() == @name.path.display() }

// Why a save under a new name can't go ahead, even if she agrees to it.
fn SheetFile.link_problem(self, path: Path) -> Text? {
  if @is_named(path) { return none }
  is_linked = @has_old_name_leading_to(path) catch e { return "{e.reason}" }
  if is_linked {
    "that would change the old sheet, since the names are linked"
  } else {
    none
  }
}

// Whether a save at this path would change what any name that she has worked in shows. A hard link
// doesn't count, since a save puts a new file in its place.
fn SheetFile.has_old_name_leading_to(self, path: Path) -> Bool {
  for name in @earlier_names + [@name.path] {
    // is_within stops at a link whose file isn't there yet, so that's followed first. A link that
    // can't be followed here is one that no save goes through. `end` is only compared, never
    // opened.
    end = file_details.resolve_link(name) catch io.Error { reason: :invalid | :denied, .. } { name }
    leads_there = io.is_within(end, path) catch e {
      // There's no telling where this name leads, but a new file can't be the old sheet.
      if io.exists(path) { fail e }
      false
    }

    if leads_there { return true }
  }

  false
}

// The file is judged inside the update, so that another copy can't save in between.
fn SheetFile.write(self, path: Path, page: [u8], replaces_anything: Bool) -> Outcome {
  io.update(path, wait: time_to_wait, on_disk => {
    claim succeeds == (replaces_anything or loses_nothing(on_disk, @seen_at(path), page))
    claim if succeeds { result == page }

    if not replaces_anything and refusal(on_disk, @seen_at(path), page) is some(why) { fail why }
    copy page
  }) catch e {
    return match e {
      Refusal(why) => :refused(why)
      io.Error(problem) => :failed("{problem.reason}")
    }
  }

  :saved
}

// Under a new name, nothing has been seen yet.
fn SheetFile.seen_at(self, path: Path) -> Seen? {
  claim if result is not none { path.display() == @name.path.display() and result == @seen }

  if @is_named(path) { @seen } else { none }
}

fn refusal(on_disk: [u8]?, seen: Seen?, page: [u8]) -> Refusal? {
  found = try on_disk

  // The file already holds this page if an earlier save failed only at its last step.
  if found == page { return none }
  match seen {
    some(known) if known.page == found => if known.is_stale { :stale } else { none }
    else => :unseen
  }
}

spec fn loses_nothing(on_disk: [u8]?, seen: Seen?, page: [u8]) -> Bool {
  found = on_disk else return true
  found == page or (seen is some(known) and not known.is_stale and found == known.page)
}

fn SheetFile.remember(edit self, name: SheetName, take seen: Seen) {
  if not @is_named(name.path) { @earlier_names.push(@name.path) }
  (@name, @seen) = (name, seen)
}
