// What the screen shows, and what each key does.
import extra/term_ui as ui
import extra/tui { Style }
import ./app { App, Page }
import ./design { Design }
import ./flags { Flag }
import ./tables { Table }

const figure_columns = 9
const alarm = Style { color: :red, bold: true }
const muted = Style { dim: true }

// This runs again after every key, so the state changes only inside a handler.
pub fn show(edit state: App) {
  raised = flags.all(state.chair)
  results(state.chair, raised, state.page)
  flag_line(raised)
  if ui.is_pressed(:tab, help: "page") { state.turn_page(1) }
  if ui.is_pressed(:tab, mods: :shift) { state.turn_page(-1) }
  if ui.is_pressed(:char('q'), help: "quit") { ui.quit() }
  ui.key_help()
}

fn results(chair: Design, raised: [Flag], page: Page) {
  tabs = Page.all.map(each => if each == page { "[{each.title}]" } else { "{each.title}" })
  ui.panel(tabs.join("  "), width: :fill, height: :fill, gap: 1, () => match page {
    :cuts => {
      show_table(tables.drilling_table(chair))
      show_table(tables.cut_table(chair))
      show_table(tables.footprint_table(chair))
    }
    :rail_holes => {
      show_table(tables.mortise_table(chair))
      ui.text(tables.mortise_key, style: muted)
    }
    :flags => ui.scroll("flags", takes_focus: false, () => {
      if raised.is_empty() { ui.label("Nothing is flagged.") }
      for flag in raised { ui.text("! {flag.message()}", style: alarm) }
    })
  })
}

// This is on every page, so that a flag can't be missed.
fn flag_line(raised: [Flag]) {
  first = raised.first() else return ui.label("No flags", style: Style { color: :green })
  ui.label("! {raised.size.with_noun("flag", "flags")}: {first.message()}", style: alarm)
}

fn show_table(shown: Table) {
  ui.column(
    () => for at, cells in shown.rows {
      ui.row(style: Style { bold: at == 0 }, () => {
        ui.label(cells[0], width: :fill)
        for cell in cells[1..] { ui.label(cell, align: :right, width: :fixed(figure_columns)) }
      })
    }
  )
}
