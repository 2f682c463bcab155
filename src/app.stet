// The worksheet's state, and what the maker can do to it.
import ./design { Design }
import ./fields { Field, Figure }
import ./sheet_file { Refusal, SheetFile }
import ./sheet_name { SheetName }

pub table Page | title: Str {
  cuts         | "Cuts"
  rail_holes   | "Rail holes"
  views        | "Views"
  flags        | "Flags"
}

pub type Target = this_file | next_version
pub type Question = save_before_quitting | replace(Target, Refusal)

pub type App {
  pub readonly file: SheetFile,
  entered: Design,
  past: List<Design> = [],  // for undo, with the latest last
  pub readonly field: Field = :height,
  pub readonly draft: Text = "",  // what's been typed into the field, but not yet entered
  pub readonly page: Page = :cuts,
  pub question: Question? = none,
  pub notice: Text = "",  // shown until the next key
}

pub fn App.new(take file: SheetFile) -> App {
  notice = if file.is_stale() {
    "This file may not match the screen, so it counts as unsaved."
  } else {
    ""
  }

  entered = last_saved(file)
  App { file, entered, notice }
}

// The design as it was opened or last saved, or the starting one if there has been no file.
fn last_saved(file: SheetFile) -> Design { file.seen?.chair else design.side_chair }

// The design on the screen, which follows a number while it's being typed.
pub fn App.chair(self) -> Design { @drafted() else @entered }

// Whether what's been typed is unfinished or refused, so that the design doesn't follow it.
pub fn App.is_draft_unused(self) -> Bool { not @draft.is_empty() and @drafted() is none }

fn App.drafted(self) -> Design? { @field.with_figure(@entered, try read_figure(@draft)) }

// People also write ".5", "5." and "5,5". A second decimal place is refused even if it's 0, or
// "1,000" would be read as 1.
fn read_figure(typed: Str) -> Figure? {
  pointed = typed.replace(",", ".")
  (whole, after_point) = pointed.cut('.')
  tenths = after_point else ""
  if tenths.size > 1 or not typed.chars.any(char => char.is_digit()) { return none }

  units = if whole is "" | "-" | "+" { "{whole}0" } else { whole }
  Figure.read("{units}.{tenths.pad_end(1, '0')}")
}

// Only a space before the figure is dropped, so "1/2" and "~12" are refused and aren't read as 12.
pub fn App.type_char(edit self, char: Char) {
  // A figure that's pasted from a book or a web page may have a printer's minus.
  typed: Char = if char is '−' | '–' { '-' } else { char }
  if not @draft.is_empty() or typed != ' ' { @draft.push_char(typed) }
}

pub fn App.backspace(edit self) { _ = @draft.pop() }

pub fn App.cancel_draft(edit self) { @draft.clear() }

// Returns false, and keeps the draft to be corrected, if the field can't take it.
pub fn App.enter_draft(edit self) -> Bool {
  if @draft.is_empty() { return true }
  chair = @drafted() else {
    @notice = "{@range()}, with one decimal place at most. Esc cancels."
    return false
  }

  @draft.clear()
  @change(chair)
  true
}

fn App.range(self) -> Text {
  "{@field.title} takes {@field.kind.low} to {@field.kind.high}"
}

fn App.change(edit self, chair: Design) {
  if chair != @entered { @past.push(replace(edit @entered, chair)) }
}

// Goes round from the last field to the first.
pub fn App.move(edit self, step: Int) {
  if @enter_draft() {
    @field = Field.all[(Int(@field) + step).floor_mod(Field.all.size)]
  }
}

pub fn App.nudge(edit self, steps: Int) {
  if not @enter_draft() { return }
  figure = @field.read(@entered) else {
    wanted = if @field.kind is :rail_share { "percentage" } else { "height" }
    @notice = "Type a {wanted} to add this rail."
    return
  }

  match @field.with_figure(@entered, figure + @field.kind.step * steps) {
    some(chair) => @change(chair)
    none => @notice = "{@range()}."
  }
}

pub fn App.leave_out(edit self) {
  match @field.with_figure(@entered, none) {
    some(chair) => {
      @draft.clear()
      @change(chair)
    }
    none => @notice = "Only a rail can be left out."
  }
}

// Also goes to the field that changes back, which may be out of sight.
pub fn App.undo(edit self) {
  if not @draft.is_empty() { return @cancel_draft() }
  earlier = @past.pop() else {
    @notice = "There's nothing to undo."
    return
  }

  @field = Field.all.first_where(field => field.read(earlier) != field.read(@entered))
    else panic("only changes are recorded")
  @entered = earlier
}

pub fn App.turn_page(edit self, step: Int) {
  @page = Page.all[(Int(@page) + step).floor_mod(Page.all.size)]
}

// The title's star goes by what was last opened or saved, and doesn't read the disk.
pub fn App.has_star(self) -> Bool { @file.is_stale() or @chair() != last_saved(@file) }

// Reads the disk to see whether leaving now would lose nothing, so it can differ from the star.
pub fn App.is_safe_on_disk(self) -> Bool {
  claim result == (@has_nothing_to_keep() or sheet_file.holds returned true)
  claim before sheet_file.holds(path, chair) { path == @file.name.path and chair == @chair() }

  @has_nothing_to_keep() or sheet_file.holds(@file.name.path, @chair())
}

// Whether it's the starting design, and no file has been opened or saved.
fn App.has_nothing_to_keep(self) -> Bool { @file.seen is none and @chair() == design.side_chair }

// This reads the disk too, since what the next run would start from may not be what was saved.
pub fn App.unsaved_changes(self) -> List<Text> {
  if @is_safe_on_disk() { return [] }
  chair = @chair()
  kept = [last_saved(@file), sheet_file.design_in(@file.name.path) else design.side_chair]
  changed = Field.all.filter(field => kept.any(other => field.read(other) != field.read(chair)))
  changed.map(field => "{field.group.title}, {field.title}: {field.text(chair)}")
}

pub fn App.name_of(self, target: Target) -> SheetName? {
  claim if target is :this_file { result is some(name) and identical(name, @file.name) }
  claim if result is some(name) { identical(name.given, @file.name.given) }

  match target {
    :this_file => @file.name
    :next_version => @file.name.next_version()
  }
}

// Returns whether the design was saved, and if so, carries on in that file. `replaces` says that
// she has agreed to replace whatever is there.
pub fn App.save(edit self, target: Target, replaces: Bool) -> Bool {
  // The title moves to the target if it's saved, and otherwise stays.
  claim if result {
    (old self).name_of(target) is some(moved)
      and identical(@file.name, moved)
      and last_saved(@file) == (old self).chair()
      and @file.seen is not none
      and not @file.is_stale()
  } else {
    identical(@file, old @file)
  }

  // Whatever the target, it's the design on the screen that's saved.
  claim before SheetFile.save(_, name, chair, _) {
    (old self).name_of(target) is some(named)
      and name.path == named.path
      and chair == (old self).chair()
  }

  claim identical(@file.name.given, old @file.name.given)
  claim if result { SheetFile.save returned :saved }
  claim @field == old @field and @page == old @page

  @question = none
  if not @enter_draft() { return false }
  name = @name_of(target) else {
    @notice = "Not saved: that's the name of a folder"
    return false
  }

  outcome = @file.save(name, @entered, replaces)
  match outcome {
    :saved => @notice = "Saved {name.title()}"
    :refused(why) => @question = :replace(target, why)
    :failed(reason) => @notice = "Not saved: {reason}"
  }

  outcome is :saved
}
