// Puts the parts of the screen together, and shares out the rows among them.
import extra/term_ui as ui
import extra/tui { Run }
import ./game { Game, random_nights }
import ./key_line
import ./menus
import ./notebook_view
import ./pencil_view
import ./sheet_view
import ./status { Status }
import ./style { faint, strong }

// Below this width, the four cards don't fit side by side.
const narrow_below = 78

// At this width, hardly a note wraps, and any more would just spread the names apart.
const widest = 96

const title_rows = 1

// This runs again after every key, so the state only changes inside a handler.
pub fn show(edit game: Game) {
  status.clear_at_next_key(edit game)
  if ui.is_pressed(:char('q')) { ui.quit() }
  ui.with_size((columns, rows) => {
    margin = Size(max(columns - widest, 0) / 2)
    ui.column(
      height: :fill,
      padding: (margin, 0),
      () => page(edit game, columns - 2 * margin, rows),
    )
  })
}

fn page(edit game: Game, columns: Size, rows: Size) {
  if game.menu == some(:help) {
    title_bar(game)
    is_closed = if game.is_pencil_out { menus.pencil_help() } else { menus.help() }
    if is_closed { game.menu = none }
    return
  }

  play_area(edit game, columns, rows)
  handle_game_keys(edit game)
  if game.menu == some(:another_night) and menus.another_night() is some(choice) {
    match choice {
      :start(level) => game = Game.deal(level, Random.below(random_nights))
      :stay => game.menu = none
    }
  }
}

// How the rows are shared out, from the title bar down to the key line.
data Layout {
  is_narrow: Bool,
  has_title: Bool,
  notebook_rows: Int,
  status: Status,
  keys: List<List<Run>>,
}

// The marks and the status are always whole. If the notes are then short of room, the key line
// gives up its second row, and as a last resort the title bar goes.
fn Layout.new(game: Game, columns: Size, rows: Size) -> Layout {
  is_narrow = columns < narrow_below
  text_columns = Size(max(columns - 2, 0))
  status = Status(game, text_columns)
  room = rows - sheet_view.height(is_narrow) - status.rows

  // Only a narrow screen spares a second row for the keys.
  offered = key_line.offered(game)
  var keys = key_line.wrapped(offered, text_columns)
  if not is_narrow or room - keys.size - title_rows < notebook_view.usual_height(is_narrow) {
    keys = key_line.shortened(offered, text_columns)
  }

  has_title = room - keys.size - title_rows >= notebook_view.least_height(is_narrow)
  notebook_rows = room - keys.size - if has_title { title_rows } else { 0 }
  Layout { is_narrow, has_title, notebook_rows, status, keys }
}

fn play_area(edit game: Game, columns: Size, rows: Size) {
  layout = Layout(game, columns, rows)
  if layout.has_title { title_bar(game) }
  if game.is_pencil_out {
    pencil_view.show(edit game, layout.is_narrow)
  } else {
    sheet_view.show(edit game, layout.is_narrow)
  }

  notebook_view.show(edit game, columns, layout.notebook_rows, layout.is_narrow)
  ui.column(padding: (1, 0), () => {
    layout.status.show()
    for row in layout.keys { ui.styled_text(row, wraps: false) }
  })
}

// The sheet, the pencil and the notebook each handle their own keys. These belong to none of them.
fn handle_game_keys(edit game: Game) {
  if not game.is_solved() and ui.is_pressed(:char('a')) { game.hand_in() }
  if not game.is_solved() and ui.is_pressed(:char('i')) { game.ask_for_hint() }
  if ui.is_pressed(:char('w')) { game.toggle_pencil() }
  if ui.is_pressed(:char('?')) { game.menu = :help }
  if ui.is_pressed(:char('n')) { game.menu = :another_night }
}

// The name gives way to a long number, which is needed to play the night again.
fn title_bar(game: Game) {
  ui.row(gap: 1, padding: (1, 0), () => {
    ui.label("Which Baby Was That", style: strong, width: :fill)
    ui.label("{game.level.name} night {game.number}", style: faint)
  })
}
