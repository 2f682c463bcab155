// What the screen shows, and what each key does.
import extra/term_ui as ui
import extra/tui { Style }
import ./app { App, Page }
import ./design { Design }
import ./tables { Table }

const figure_columns = 9
const muted = Style { dim: true }

// This runs again after every key, so the state changes only inside a handler.
pub fn show(edit state: App) {
  results(state.chair, state.page)
  if ui.is_pressed(:tab, help: "page") { state.turn_page(1) }
  if ui.is_pressed(:tab, mods: :shift) { state.turn_page(-1) }
  if ui.is_pressed(:char('q'), help: "quit") { ui.quit() }
  ui.key_help()
}

fn results(chair: Design, page: Page) {
  tabs = Page.all.map(each => if each == page { "[{each.title}]" } else { "{each.title}" })
  ui.panel(tabs.join("  "), width: :fill, height: :fill, gap: 1, () => match page {
    :cuts => {
      show_table(tables.drilling_table(chair))
      show_table(tables.cut_table(chair))
      show_table(tables.footprint_table(chair))
    }
    :rail_holes => {
      show_table(tables.mortise_table(chair))
      ui.text(tables.mortise_key, style: muted)
    }
  })
}

fn show_table(shown: Table) {
  ui.column(
    () => for at, cells in shown.rows {
      ui.row(style: Style { bold: at == 0 }, () => {
        ui.label(cells[0], width: :fill)
        for cell in cells[1..] { ui.label(cell, align: :right, width: :fixed(figure_columns)) }
      })
    }
  )
}
