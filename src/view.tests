// A Session runs the view with no terminal.
import extra/tui { Frame }
import ./samples { short_puzzle }

const down = "\x1b[B"
const end = "\x1b[F"

fn render(edit session: ui.Session, edit game: Game) -> Frame {
  session.render((edit provider) => with ui.View = edit provider { show(edit game) })
}

// Types each group of keys in turn, on a screen of the usual size.
fn play(take game: Game, groups: [Str]) -> Frame {
  var session = ui.Session.new((80, 24))
  for keys in groups {
    session.send_keys(keys)
    _ = render(edit session, edit game)
  }

  render(edit session, edit game)
}

fn frame_after(groups: [Str]) -> Frame { play(Game(:quiet, 1, short_puzzle()), groups) }
fn screen_after(groups: [Str]) -> Text { frame_after(groups).text() }
fn selection_after(groups: [Str]) -> Text { ui.highlighted_text(frame_after(groups)) }

test "the screen shows the cribs, and each note with its time and its writer" {
  screen = screen_after([])
  expect screen.contains(each("Window crib", "Middle crib", "Door crib", "quiet night 1"))
  expect screen.contains(" 1  9:00 pm Mom The one in red is Ada. I'd know that hiccup anywhere.")
  expect screen.contains(" 8  1:40 am Dad Door crib: blue sleeper, both fists in the air.")
}

test "Down goes to the next note" { expect selection_after([down]).starts_with("2  9:40 pm") }

test "a long night scrolls" {
  expect ui.highlighted_text(play(Game.deal(:sleepless, 1), [end])).contains("36  5:")
}
