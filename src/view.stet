// What the screen shows, and what each key does.
import extra/term_ui as ui
import extra/tui { Style }
import ./nursery { Crib }

// This runs again after every key, so the state only changes inside a handler.
pub fn show() {
  ui.label("Which Baby Was That", style: Style { bold: true })
  ui.row(() => {
    for crib in Crib.all {
      ui.panel(crib.title, width: :fill, () => ui.label("(-.-) zZ", align: :center))
    }
  })

  if ui.is_pressed(:char('q'), help: "quit") { ui.quit() }
  ui.key_help()
}
