// Helpers for the tests of the screen. A Session runs the view with no terminal.
import extra/term_ui as ui
import extra/tui { Frame }
import ./game { Game }
import ./keyboard
import ./nursery { Baby }
import ./view

pub const up = "\x1b[A"
pub const down = "\x1b[B"
pub const right = "\x1b[C"
pub const left = "\x1b[D"
pub const escape = "\x1b"
pub const home = "\x1b[H"
pub const end = "\x1b[F"
pub const page_up = "\x1b[5~"
pub const page_down = "\x1b[6~"
pub const ctrl_a = "\x01"  // The game has no use for this one.
pub const ctrl_c = "\x03"

// What a terminal sends for the mouse, at column 30 of this row.
pub fn click(row: Size) -> Text { "\x1b[<0;30;{row}M" }
pub fn wheel_up(row: Size) -> Text { "\x1b[<64;30;{row}M" }
pub fn wheel_down(row: Size) -> Text { "\x1b[<65;30;{row}M" }

pub fn paste(text: Str) -> Text { "\x1b[200~{text}\x1b[201~" }

// Makes a list of the keys, or groups of keys, that are written with spaces between them.
pub fn keys_in(spaced: Str) -> List<Text> { spaced.words().map(keys => copy keys) }

// The sizes to draw a window from. They start at the least that the game is shown in.
pub type Columns = Int where 50 <= it <= 100
pub type Rows = Int where 16 <= it <= 30

pub fn render(edit session: ui.Session, edit game: Game) -> Frame {
  session.render((edit provider) => with ui.View = edit provider { view.show(edit game) })
}

// Types each group of keys in turn, by default on a screen of the usual size.
pub fn play(take game: Game, groups: [Str], size: (Int, Int) = (80, 24)) -> Frame {
  var session = ui.Session.new(size)
  for keys in groups {
    session.send_keys(keys, uses_alt: keyboard.options.uses_alt)
    _ = render(edit session, edit game)
  }

  render(edit session, edit game)
}

pub fn screen_after(game: Game, groups: [Str]) -> Text { play(game, groups).text() }

// The cursor under the cribs is the first thing that's highlighted, and the selected note is the
// second.
pub fn cursor_on(frame: Frame) -> Text { ui.highlighted_text(frame).lines()[0] }
pub fn selection_on(frame: Frame) -> Text { ui.highlighted_text(frame).lines()[1] }

// Returns all that's on the screen, with one space between words.
pub fn words_of(frame: Frame) -> Text { frame.text().words().list().join(" ") }

// Returns the words below the notes, on one line.
pub fn status_on(screen: Str) -> Text {
  status = screen.split_text("╯").last() else panic("the screen is empty")
  status.words().list().join(" ")
}

// Returns the numbers of the notes on the screen.
pub fn notes_on(screen: Str) -> List<Int> {
  rows = screen.lines().filter(line => line.contains("m Mom ") or line.contains("m Dad "))
  rows.filter_map(row => row.split_in(ascii_set(" *")).filter_map(word => word.to_int()).first())
}

// Starts from the first name, and comes back around to it.
pub fn keys_to_choose(answers: [Baby]) -> Text {
  answers.map(baby => right.repeat(Int(baby)) + " " + right.repeat(3 - Int(baby))).join("")
}

// These are right for both `short_game` and `restless_1`.
pub const right_answers = keys_to_choose([:bo, :cleo, :ada, :bo])

// The keys that play one night, and two runs of keys that fill the sheet in. None opens a menu, so
// the status is always in sight and the night stays the same.
pub const moves_within_a_night: List<Text> = keys_in("c s h p C S H P x a i w 1 2 3 4 5 6 7 8")
  + [" ", "\t", "\r", escape, up, down, left, right, end, right_answers, " \t \t \t \t"]

// Takes a hint and crosses its name out, this many times. Eight leave just the true answers.
pub fn follow_hints(count: Size) -> Text { "ix".repeat(count) }

// On `long_hint_game`, these keys bring up its hint of 22 notes.
pub const ask_for_long_hint = follow_hints(5) + "i"

// Returns what each crib reads in the pencil or the replay, from the window to the door.
pub fn pencilled_on(frame: Frame) -> List<Text> {
  above_notes = frame.text().cut_text("╭ Note ").0.cut_text("[c]rib").0
  words = above_notes.replace("Pencil in", "").replace("│", " ").words().list()
  List
    .filled_by(words.size, at => at)
    .filter(at => words[at] == "in")
    .map(at => words[at - 1..at + 2].join(" "))
}
