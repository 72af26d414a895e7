// Makes keys that arrive together, as they may through tmux or a slow link, do what they would one
// at a time. The trouble is Esc, since a terminal also sends it for Alt and a key, and to begin a
// reply.
import extra/term_ui as ui
import extra/tui { Event, InputParser }

// The game has no Alt keys, so Esc and the next key count as two keys.
pub const options = ui.Options { uses_alt: false }

// A terminal's reply that begins with Esc, P and a digit has $, + or ! next, and \ at its end. None
// of those is a key of the game.
const reply_marks = ascii_set("$+!\\")

// Esc, P and a digit may begin a reply, so the parser holds them and any characters after them
// until a pause or another kind of key, and then gives one unknown event. Unless that has a reply's
// marks, this returns the keys that were typed. Any other event is returned as it is.
//
// This relies on `ui.on_event` passing on unknown input, which it does, though its docs only
// promise keys, pastes and the mouse. The tests of Esc, P and a digit in main.tests fail if that
// changes.
pub fn as_typed(event: Event) -> List<Event> {
  :unknown(bytes) = event else return [event]
  if bytes is not ['\x1b', 'P', '0'..='9', ..] or bytes.find_in(reply_marks) is not none {
    return [event]
  }

  var events: List<Event> = [:key(:escape, :plain)], parser = InputParser.new(bytes.size)
  parser.push(bytes[1..])
  parser.flush()
  while parser.next_without_alt() is some(key) { events.push(key) }
  events
}
