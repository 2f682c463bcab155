// What the screen shows, and what each key does.
import extra/term_ui as ui
import extra/tui { Style }
import ./design { Design }
import ./tables { Table }

const figure_columns = 9

// This runs again after every key, so the state changes only inside a handler.
pub fn show(edit chair: Design) {
  ui.panel("Cuts", height: :fill, gap: 1, () => {
    show_table(tables.drilling_table(chair))
    show_table(tables.cut_table(chair))
    show_table(tables.footprint_table(chair))
  })

  if ui.is_pressed(:char('q'), help: "quit") { ui.quit() }
  ui.key_help()
}

fn show_table(shown: Table) {
  ui.column(
    () => for at, cells in shown.rows {
      ui.row(style: Style { bold: at == 0 }, () => {
        ui.label(cells[0], width: :fill)
        for cell in cells[1..] { ui.label(cell, align: :right, width: :fixed(figure_columns)) }
      })
    }
  )
}
