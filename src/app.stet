// The worksheet's state, and what the maker can do to it. There are no ports here.
import ./design { Design }
import ./fields { Field, Figure }
import ./sheet_file { Outcome, Standing }
import ./sheet_name { SheetName }

pub table Page | title: Str {
  cuts         | "Cuts"
  rail_holes   | "Rail holes"
  views        | "Views"
  flags        | "Flags"
}

pub type Target = this_file | next_version
pub type Question = save_before_quitting | replace(Target) | replace_stale

pub type App {
  pub readonly file_name: SheetName,
  entered: Design,
  saved: Design,  // as it was opened or last saved
  standing: Standing,
  past: List<Design> = [],  // for undo, with the latest last
  pub readonly field: Field = :height,
  pub readonly draft: Text = "",  // what's been typed into the field, but not yet entered
  pub readonly page: Page = :cuts,
  pub question: Question? = none,
  pub notice: Text = "",  // shown until the next key
}

pub fn App.new(chair: Design, file_name: SheetName, standing: Standing = :new) -> App {
  notice = if standing is :stale {
    "This file may not match the screen, so it counts as unsaved."
  } else {
    ""
  }

  App { file_name, entered: chair, saved: chair, standing, notice }
}

// The design on the screen, which follows a number while it's being typed.
pub fn App.chair(self) -> Design { @drafted() else @entered }

// Whether what's been typed is unfinished or refused, so that the design doesn't follow it.
pub fn App.is_draft_unused(self) -> Bool { not @draft.is_empty() and @drafted() is none }

fn App.drafted(self) -> Design? { @field.with_figure(@entered, try read_figure(@draft)) }

// People also write ".5", "5." and "5,5". A second decimal place is refused even if it's 0, or
// "1,000" would be read as 1.
fn read_figure(typed: Str) -> Figure? {
  pointed = typed.replace(",", ".")
  (whole, after_point) = pointed.cut('.')
  tenths = after_point else ""
  if tenths.size > 1 or not typed.chars.any(char => char.is_digit()) { return none }

  units = if whole is "" | "-" | "+" { "{whole}0" } else { whole }
  Figure.read("{units}.{tenths.pad_end(1, '0')}")
}

// Only a space before the figure is dropped, so "1/2" and "~12" are refused and aren't read as 12.
pub fn App.type_char(edit self, char: Char) {
  // A figure that's pasted from a book or a web page may have a printer's minus.
  typed: Char = if char is '−' | '–' { '-' } else { char }
  if not @draft.is_empty() or typed != ' ' { @draft.push_char(typed) }
}

pub fn App.backspace(edit self) { _ = @draft.pop() }

pub fn App.cancel_draft(edit self) { @draft.clear() }

// Returns false, and keeps the draft to be corrected, if the field can't take it.
pub fn App.enter_draft(edit self) -> Bool {
  if @draft.is_empty() { return true }
  chair = @drafted() else {
    @notice = "{@range()}, with one decimal place at most. Esc cancels."
    return false
  }

  @draft.clear()
  @change(chair)
  true
}

fn App.range(self) -> Text {
  "{@field.title} takes {@field.kind.low} to {@field.kind.high}"
}

fn App.change(edit self, chair: Design) {
  if chair != @entered { @past.push(replace(edit @entered, chair)) }
}

// Goes round from the last field to the first.
pub fn App.move(edit self, step: Int) {
  if @enter_draft() {
    @field = Field.all[(Int(@field) + step).floor_mod(Field.all.size)]
  }
}

pub fn App.nudge(edit self, steps: Int) {
  if not @enter_draft() { return }
  figure = @field.read(@entered) else {
    wanted = if @field.kind is :rail_share { "percentage" } else { "height" }
    @notice = "Type a {wanted} to add this rail."
    return
  }

  match @field.with_figure(@entered, figure + @field.kind.step * steps) {
    some(chair) => @change(chair)
    none => @notice = "{@range()}."
  }
}

pub fn App.leave_out(edit self) {
  match @field.with_figure(@entered, none) {
    some(chair) => {
      @draft.clear()
      @change(chair)
    }
    none => @notice = "Only a rail can be left out."
  }
}

// Also goes to the field that changes back, which may be out of sight.
pub fn App.undo(edit self) {
  if not @draft.is_empty() { return @cancel_draft() }
  earlier = @past.pop() else {
    @notice = "There's nothing to undo."
    return
  }

  @field = Field.all.first_where(field => field.read(earlier) != field.read(@entered))
    else panic("only changes are recorded")
  @entered = earlier
}

pub fn App.turn_page(edit self, step: Int) {
  @page = Page.all[(Int(@page) + step).floor_mod(Page.all.size)]
}

pub fn App.is_saved(self) -> Bool { @standing is not :stale and @chair() == @saved }

// Whether it's the starting design, and no file has been opened or saved.
fn App.is_fresh(self) -> Bool { @standing is :new and @chair() == design.side_chair }

// Whether she can leave without losing anything. `holds` says whether a file is that design's
// sheet.
pub fn App.is_safe_to_leave(self, holds: fn(Path, Design) -> Bool) -> Bool {
  claim result == (@is_fresh() or call_holds returned true)
  claim before call_holds(path, chair, _) { path == @file_name.path and chair == @chair() }

  @is_fresh() or call_holds(@file_name.path, @chair(), holds)
}

// `reopened` is what the next run would start from, which may no longer be what was saved.
pub fn App.unsaved_changes(self, reopened: Design) -> List<Text> {
  chair = @chair()
  changed =
    Field.all.filter(field => [@saved, reopened].any(kept => field.read(kept) != field.read(chair)))
  changed.map(field => "{field.group.title}, {field.title}: {field.text(chair)}")
}

pub fn App.name_of(self, target: Target) -> SheetName? {
  claim if target is :this_file { result is some(name) and identical(name, @file_name) }
  claim if result is some(name) { identical(name.given, @file_name.given) }

  match target {
    :this_file => @file_name
    :next_version => @file_name.next_version()
  }
}

// Returns whether `write` saved the design, and if so, carries on in that file. Its last argument
// says whether to replace a file that hasn't been seen.
pub fn App.save(
  edit self,
  target: Target,
  replaces: Bool,
  write: fn(Path, Design, Bool) -> Outcome,
) -> Bool {
  // The title moves to the target if it's saved, and otherwise stays.
  claim if result {
    (old self).name_of(target) is some(moved)
      and identical(@file_name, moved)
      and @saved == (old self).chair()
      and @standing is :exact
  } else {
    identical(@file_name, old @file_name) and @saved == old @saved and @standing == old @standing
  }

  // Whatever the target, it's given the design that was on the screen.
  claim before call_write(path, chair, _, _) {
    (old self).name_of(target) is some(named) and path == named.path and chair == (old self).chair()
  }

  claim identical(@file_name.given, old @file_name.given)
  claim if result { call_write returned :saved }
  claim @field == old @field and @page == old @page

  @question = none
  if not @enter_draft() { return false }
  name = @name_of(target) else {
    @notice = "Not saved: that's the name of a folder"
    return false
  }

  outcome = call_write(name.path, @entered, replaces, write)
  match outcome {
    :saved => {
      (@file_name, @saved, @standing) = (name, @entered, :exact)
      @notice = "Saved {name.title()}"
    }
    :stale => @question = :replace_stale
    :changed_elsewhere => @question = :replace(target)
    :failed(reason) => @notice = "Not saved: {reason}"
  }

  outcome is :saved
}

// A claim can't name the calls of a parameter, but it can name these functions'.
fn call_write(
  path: Path,
  chair: Design,
  replaces: Bool,
  write: fn(Path, Design, Bool) -> Outcome,
) -> Outcome {
  write(path, chair, replaces)
}

fn call_holds(path: Path, chair: Design, holds: fn(Path, Design) -> Bool) -> Bool {
  holds(path, chair)
}
