// What the screen shows, and what each key does.
import unicode
import extra/term_ui as ui
import extra/tui { Style }
import ./app { App, Page, Question, Target }
import ./design { Design }
import ./drawing
import ./fields { Field, Group }
import ./flags { Flag }
import ./plot
import ./sheet_name { SheetName }
import ./tables { Table }

const form_columns = 26
const results_columns = 54
const dialog_columns = 50
const wide_columns = 110  // enough to keep the views beside every page
const figure_columns = 9
const name_columns = 10  // for a rail's name, in a table that has closed up
const alarm = Style { color: :red, bold: true }
const caution = Style { color: :yellow, bold: true }
const muted = Style { dim: true }

const key_help: List<(Text, Text)> = [
  ("↑↓", "field"),
  ("0-9", "type"),
  ("←→", "adjust (Shift ×10)"),
  ("Tab", "page"),
  ("u", "undo"),
  ("s", "save"),
  ("v", "version"),
  ("q", "quit"),
]

// This runs again after every key, so the state changes only inside a handler.
pub fn show(edit state: App) {
  chair = state.chair()
  raised = flags.all(chair)
  ui.with_size((columns, _) => ui.row(height: :fill, () => {
    form(state, chair)
    if columns >= wide_columns and state.page is not :views {
      results(chair, raised, state.page, :fixed(results_columns))
      ui.panel("Views", width: :fill, height: :fill, () => views(chair, raised))
    } else {
      results(chair, raised, state.page, :fill)
    }
  }))

  ui.row(gap: 1, () => {
    if state.is_draft_unused() {
      used = "{state.field.title} {state.field.text(chair)}"
      ui.label("Results are still for {used}.", style: caution, width: :fit)
    }

    ui.column(width: :fill, () => flag_line(raised))
  })

  if state.notice.is_empty() {
    ui.label(fields.hint(state.field))
  } else {
    ui.label(state.notice, style: caution)
  }

  key_line()
  handle_keys(edit state)
  if state.question is some(question) { ask(edit state, question) }
}

// In 80 columns there's room for only one space between words, so the keys stand out by their
// style.
fn key_line() {
  ui.row(
    gap: 1,
    () => for (key, action) in key_help {
      ui.label(key, style: Style { bold: true }, width: :fit)
      ui.label(action, style: muted, width: :fit)
    },
  )
}

fn ask(edit state: App, question: Question) {
  target: Target = if question is :replace(wanted, _) { wanted } else { :this_file }
  name = state.name_of(target) else panic("a save was tried there")
  ui.dialog(
    "{question}",
    file_title("", name, dialog_columns),
    width: :fixed(dialog_columns),
    () => {
      ui.text(wording(question))
      match question {
        :save_before_quitting => {
          if ui.is_pressed(:char('s'), help: "save and quit") and state.save(target, false) {
            ui.quit()
          }

          if ui.is_pressed(:char('d'), help: "discard") { ui.quit() }
        }
        :replace(_, _) => {
          if ui.is_pressed(:char('y'), help: "replace") { _ = state.save(target, true) }
        }
      }

      if ui.is_pressed(:escape, help: "go back") { state.question = none }
      ui.key_help()
    },
  )
}

table wording(question: Question) -> Str {
  :save_before_quitting            => "Save your changes?"
  :replace(_, :stale)              => "This file was drawn differently\nor has more in it. Replace it?"
  :replace(:this_file, :unseen)    => "Something else has written this file.\nReplace it?"
  :replace(:next_version, :unseen) => "There's already a file with this name.\nReplace it?"
}

// A name that's too long for its box loses its start, since versions differ only near their ends.
fn file_title(star: Str, name: SheetName, box_columns: Int) -> Text {
  // There's a corner and a space at each side.
  star + unicode.truncate_start(name.title(), box_columns - 4 - star.size)
}

fn handle_keys(edit state: App) {
  ui.intercept_keys(_ => {
    state.notice.clear()
    false
  })

  ui.on_event(event => {
    match event {
      :key(:up, _) => state.move(-1)
      :key(:down | :enter, _) => state.move(1)
      :key(:left, mods) => state.nudge(if mods.has_shift { -10 } else { -1 })
      :key(:right, mods) => state.nudge(if mods.has_shift { 10 } else { 1 })
      :key(:tab, mods) => state.turn_page(if mods.has_shift { -1 } else { 1 })
      // Some terminals send Ctrl-H for Backspace.
      :key(:backspace, _) | :key(:char('h'), :ctrl) => state.backspace()
      :key(:escape, _) => state.cancel_draft()
      :key(:delete, _) => state.leave_out()
      :key(:char('u'), :plain) => state.undo()
      :key(:char('s'), :plain | :ctrl) => _ = state.save(:this_file, false)
      :key(:char('v'), :plain) => _ = state.save(:next_version, false)
      :key(:char('q'), :plain) if state.is_safe_on_disk() => ui.quit()
      :key(:char('q'), :plain) => state.question = :save_before_quitting
      :key(:char(char), :plain) => state.type_char(char)
      :paste(text) => for char in text.trim().chars { state.type_char(char) }
      else => return false
    }

    true
  })
}

type FormLine = heading(Group) | field(Field)

fn form(state: App, chair: Design) {
  var lines = List<FormLine>()
  for field in Field.all {
    lines.push_unique(:heading(field.group))
    lines.push(:field(field))
  }

  selected = lines.find(:field(state.field)) else panic("every field has a line")
  title = file_title(if state.has_star() { "* " } else { "" }, state.file.name, form_columns)
  ui.panel(title, width: :fixed(form_columns), height: :fill, () => ui.with_size((_, rows) => {
    // The selected field stays in the middle, unless an end of the form is in sight.
    first = max(min(selected - rows / 2, lines.size - rows), 0)
    for line in lines[first..].first_items(rows) {
      match line {
        :heading(group) => ui.label(group.title, style: Style { bold: true })
        :field(field) => field_line(state, chair, field)
      }
    }
  }))
}

fn field_line(state: App, chair: Design, field: Field) {
  is_selected = field == state.field
  is_typing = is_selected and not state.draft.is_empty()
  has_unit = is_typing or field.read(chair) is not none
  ui.row(style: Style { reverse: is_selected }, () => {
    ui.label(" {field.title}", width: :fit)
    ui.label(
      if is_typing { "{state.draft}_" } else { field.text(chair) },
      align: :right,
      width: :fill,
    )
    ui.label(if has_unit { " {field.kind.unit}" } else { "" }, width: :fixed(3))
  })
}

fn results(chair: Design, raised: [Flag], page: Page, width: ui.Length) {
  tabs = Page.all.map(each => if each == page { "[{each.title}]" } else { "{each.title}" })
  ui.panel(tabs.join("  "), width: width, height: :fill, () => match page {
    :cuts => show_tables(page, tables.cuts_page(chair))
    :rail_holes => show_tables(page, tables.rail_holes_page(chair))
    :views => views(chair, raised)
    :flags => scrolling(page, () => {
      if raised.is_empty() { ui.label("Nothing is flagged.") }
      for flag in raised { ui.text("! {flag.message()}", style: alarm) }
    })
  })
}

fn views(chair: Design, raised: [Flag]) {
  ui.canvas((edit frame) => {
    plot.draw_views(edit frame, drawing.top_view(chair, raised), drawing.side_view(chair, raised))
  })
}

// Page Up and Page Down scroll it.
fn scrolling(page: Page, children: fn()) {
  ui.scroll(page.name, takes_focus: false, () => ui.column(gap: 1, children))
}

// This is on every page, so that a flag can't be missed.
fn flag_line(raised: [Flag]) {
  first = raised.first() else return ui.label("No flags", style: Style { color: :green })
  ui.label("! {raised.size.with_noun("flag", "flags")}: {first.message()}", style: alarm)
}

// So that all of the figures fit on a small screen, the keys come last, and the tables close up.
fn show_tables(page: Page, all: [Table]) {
  rows_with_gaps = all.sum(shown => shown.rows.size) + all.size - 1
  ui.with_size((columns, rows) => scrolling(page, () => {
    gap = if rows >= rows_with_gaps { 1 } else { 0 }

    // The scroll bar takes one column.
    ui.column(gap: gap, () => for shown in all { show_table(shown, columns - 1) })
    for shown in all { ui.text(shown.key, style: muted) }
  }))
}

fn show_table(shown: Table, columns: Int) {
  widths = figure_widths(shown, columns)
  ui.column(() => for at, cells in shown.rows { show_row(cells, widths, Style { bold: at == 0 }) })
}

// Rail holes has too many columns for a small screen, so they close up as far as it needs. Each
// keeps room for the widest cell that a usual chair has there, and a space.
const widest_hole_cells: List<Text> = ["Front L", "999.9", "179.9°", "999.9", "+180.0°", "+99.9"]

fn figure_widths(shown: Table, columns: Int) -> List<Int> {
  heading = shown.rows[0]
  if heading[0] != tables.rail_holes_title { return List.filled(heading.size - 1, figure_columns) }
  least = widest_hole_cells.map(cell => cell.char_count() + 1)
  spare = max(columns - name_columns - least.sum(), 0) / least.size
  least.map(width => min(width + spare, figure_columns))
}

fn show_row(cells: [Text], widths: [Int], style: Style) {
  // In its column, a figure this wide would run into its neighbour or lose its last digits.
  for at, cell in cells[1..] {
    if cell.char_count() >= widths[at] { return ui.text(cells.join(" "), style: style) }
  }

  ui.row(style: style, () => {
    ui.label(cells[0], width: :fill)
    for at, cell in cells[1..] { ui.label(cell, align: :right, width: :fixed(widths[at])) }
  })
}
