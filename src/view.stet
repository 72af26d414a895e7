// What the screen shows, and what each key does.
import extra/term_ui as ui
import ./game { Game }
import ./notebook_view { faint, strong }
import ./nursery { Crib }

// This runs again after every key, so the state only changes inside a handler.
pub fn show(edit game: Game) {
  title_bar(game)
  ui.row(() => {
    for crib in Crib.all {
      ui.panel(crib.title, width: :fill, () => ui.label("(-.-) zZ", align: :center))
    }
  })

  notebook_view.show(edit game)
  if ui.is_pressed(:char('q'), help: "quit") { ui.quit() }
  ui.key_help()
}

fn title_bar(game: Game) {
  ui.row(padding: (1, 0), () => {
    ui.label("Which Baby Was That", style: strong)
    ui.spacer()
    ui.label("{game.level.name} night {game.number}", style: faint)
  })
}
