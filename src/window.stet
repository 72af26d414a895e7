// Shows the game in a window that's large enough for it, and otherwise asks for a larger one. All
// input reaches the view through here, one key at a time.
import extra/term_ui as ui
import extra/tui { Event, Frame }
import ./game { Game }
import ./keyboard
import ./view

const least_columns = 50
const least_rows = 16

// The view runs in a session of its own, which never hears of a window that's too small. Widgets
// forget where they were scrolled to if they aren't drawn, and scroll if they're squeezed, even for
// the one pass that it takes `with_size` to learn of a resize.
pub type Window { pub readonly game: Game, session: ui.Session, frame: Frame }

pub fn Window.new(take game: Game) -> Window {
  Window { game, session: ui.Session.new((0, 0)), frame: Frame.new((0, 0)) }
}

pub fn Window.show(edit self) {
  ui.with_size((columns, rows) => {
    if columns < least_columns or rows < least_rows { return ask_for_room() }
    if columns != @frame.columns or rows != @frame.rows {
      @session.resize((columns, rows))
      @render()
    }

    ui.on_event(event => {
      if is_for_terminal(event) { return false }
      for each in keyboard.as_typed(event) {
        @session.send_event(each)
        @render()
        if @session.has_quit() {
          ui.quit()
          break
        }
      }

      true
    })

    ui.canvas((edit canvas) => canvas.put_frame(0, 0, @frame))
  })
}

fn Window.render(edit self) {
  @frame =
    @session.render((edit provider) => with ui.View = edit provider { view.show(edit @game) })
}

// These interrupt, suspend and redraw, if they're left to `ui.run`.
fn is_for_terminal(event: Event) -> Bool { event is :key(:char('c' | 'z' | 'l'), :ctrl) }

fn ask_for_room() {
  ui.text("Please make this window at least {least_columns} by {least_rows}, or press q to quit.")
  ui.on_event(event => {
    if keyboard.as_typed(event).has(:key(:char('q'), :plain)) { ui.quit() }
    event is not :key(:char('c'), :ctrl)
  })
}
