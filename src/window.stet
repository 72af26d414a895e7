// Shows the game in a window that's large enough for it, and otherwise asks for a larger one.
import extra/term_ui as ui
import extra/tui { Event, Frame, InputParser }
import ./game { Game }
import ./view

const least_columns = 50
const least_rows = 16

// A terminal's reply that begins with Esc, P and a digit has $, + or ! next, and \ at its end.
const reply_marks = ascii_set("$+!\\")

// The view runs in a session of its own, which never hears of a window that's too small. Widgets
// forget where they were scrolled to if they aren't drawn, and scroll if they're squeezed, even for
// the one pass that it takes `with_size` to learn of a resize.
pub type Window { pub readonly game: Game, session: ui.Session, frame: Frame }

pub fn Window.new(take game: Game) -> Window {
  Window { game, session: ui.Session.new((0, 0)), frame: Frame.new((0, 0)) }
}

pub fn Window.show(edit self) {
  ui.with_size((columns, rows) => {
    if columns < least_columns or rows < least_rows { return ask_for_room() }
    if columns != @frame.columns or rows != @frame.rows {
      @session.resize((columns, rows))
      @render()
    }

    ui.on_event(event => {
      if is_for_terminal(event) { return false }
      for each in untangled(event) {
        @session.send_event(each)
        @render()
        if @session.has_quit() {
          ui.quit()
          break
        }
      }

      true
    })

    ui.canvas((edit canvas) => canvas.put_frame(0, 0, @frame))
  })
}

fn Window.render(edit self) {
  @frame =
    @session.render((edit provider) => with ui.View = edit provider { view.show(edit @game) })
}

// These interrupt, suspend and redraw, if they're left to `ui.run`.
fn is_for_terminal(event: Event) -> Bool { event is :key(:char('c' | 'z' | 'l'), :ctrl) }

// Esc, P and a digit also begin a terminal's reply, so they and any letters after them are held
// until a pause or another kind of key, and then come as one unknown event. Unless it has one of a
// reply's marks, which are no keys of the game, this returns the keys that were typed.
fn untangled(event: Event) -> List<Event> {
  :unknown(bytes) = event else return [event]
  if bytes is not ['\x1b', 'P', '0'..='9', ..] or bytes.find_in(reply_marks) is not none {
    return [event]
  }

  var events: List<Event> = [:key(:escape, :plain)], parser = InputParser.new(bytes.size)
  parser.push(bytes[1..])
  parser.flush()
  while parser.next_without_alt() is some(key) { events.push(key) }
  events
}

fn ask_for_room() {
  ui.text("Please make this window at least {least_columns} by {least_rows}, or press q to quit.")
  ui.on_event(event => {
    if untangled(event).has(:key(:char('q'), :plain)) { ui.quit() }
    event is not :key(:char('c'), :ctrl)
  })
}
