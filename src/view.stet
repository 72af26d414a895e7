// Lays out the screen, and tells the player how things stand.
import extra/term_ui as ui
import extra/tui { Run }
import ./game { Game, random_nights }
import ./hints { Hint }
import ./menus
import ./notebook_view
import ./nursery { Baby }
import ./sheet_view
import ./style { faint, key_style, strong }

// The game has no Alt keys. tmux or a slow link may send Esc along with the next key, and that pair
// has to count as two keys.
pub const options = ui.Options { uses_alt: false }

const playing_keys: List<(Text, Text)> = [
  ("Enter", "open"),
  ("←→", "name"),
  ("Space", "choose"),
  ("x", "cross"),
  ("a", "answer"),
  ("i", "hint"),
  ("?", "help"),
  ("q", "quit"),
]

const solved_keys: List<(Text, Text)> = [
  ("↑↓", "replay the night"),
  ("Enter", "open"),
  ("n", "another night"),
  ("?", "help"),
  ("q", "quit"),
]

// Below this width, the four cards don't fit side by side.
const narrow_below = 78

// At this width, hardly a note wraps, and any more would just spread the names apart.
const widest = 96

// This runs again after every key, so the state only changes inside a handler.
pub fn show(edit game: Game) {
  if ui.is_pressed(:char('q')) { ui.quit() }
  ui.with_size((columns, _) => {
    margin = Size(max(columns - widest, 0) / 2)
    ui.column(height: :fill, padding: (margin, 0), () => page(edit game, columns - 2 * margin))
  })
}

fn page(edit game: Game, columns: Size) {
  title_bar(game)
  if game.menu == some(:help) {
    if menus.help() { game.menu = none }
    return
  }

  play_area(edit game, columns)
  if game.menu == some(:another_night) and menus.another_night() is some(choice) {
    match choice {
      :start(level) => game = Game.deal(level, Random.below(random_nights))
      :stay => game.menu = none
    }
  }
}

fn play_area(edit game: Game, columns: Size) {
  is_narrow = columns < narrow_below
  text_columns = Size(max(columns - 2, 0))
  offered = if game.is_solved() { solved_keys[..] } else { playing_keys[..] }
  sheet_view.show(edit game, is_narrow)
  notebook_view.show(edit game, is_narrow)
  ui.column(padding: (1, 0), () => {
    status_area(game)
    for row in key_rows(offered, text_columns) { ui.styled_text(row, wraps: false) }
  })

  if not game.is_solved() and ui.is_pressed(:char('i')) { game.ask_for_hint() }
  if ui.is_pressed(:char('?')) { game.menu = :help }
  if ui.is_pressed(:char('n')) { game.menu = :another_night }
}

fn title_bar(game: Game) {
  ui.row(padding: (1, 0), () => {
    ui.label("Which Baby Was That", style: strong)
    ui.spacer()
    ui.label("{game.level.name} night {game.number}", style: faint)
  })
}

// It grows with its words, but keeps two rows for a short status, so that the notes seldom move.
fn status_area(game: Game) {
  ui.row(() => {
    ui.column(width: :fixed(0), height: :fixed(2), () => {})
    ui.text(status(game), width: :fill)
  })
}

fn status(game: Game) -> Text {
  if game.verdict is none and game.hint is some(hint) { return explain(hint) }
  match game.verdict {
    none => "It's morning, and all three are fast asleep. Who ended up in which crib, and who has already had the early bottle? Press ? for how to play."
    some(:unfinished) => "Choose one name for each crib, and one for the bottle, before you answer."
    some(:wrong) =>
      "Not quite: something there doesn't fit the notes. Nobody's awake yet, so take your time."
    some(:right) => congratulations(game)
  }
}

fn congratulations(game: Game) -> Text {
  help = if game.hints_taken == 0 {
    "without a hint"
  } else {
    "with {game.hints_taken.with_noun("hint", "hints")}"
  }

  truth = game.replay() else panic("a solved night has a replay")
  hungry = Baby.all.filter(baby => baby != truth.bottle).map(baby => baby.title)
  "Good morning! That's everyone, {help}. Now {hungry.join(" and ")} would like breakfast. Go back through the notes to watch who was really where."
}

fn explain(hint: Hint) -> Text {
  name = hint.rules_out.baby.title
  numbers = hint.notes.map(at => "{at + 1}")
  last = numbers.size - 1
  subject = if last == 0 {
    "Note {numbers[0]} rules"
  } else {
    "Notes {numbers[..last].join(", ")} and {numbers[last]} rule"
  }

  "{subject} out {name} for the {hint.rules_out.question.title.lower_ascii()}. When you see why, cross {name} out."
}

// Fills each row with as many keys as fit, each with its word.
fn key_rows(keys: [(Text, Text)], columns: Size) -> List<List<Run>> {
  var rows = List<List<Run>>()
  for (key, action) in keys {
    pair: List<Run> = [Run { text: key, style: key_style }, Run { text: " {action}", style: faint }]
    spaced = [Run { text: "  ", style: faint }] + pair
    if edit rows.last() is some(row) and tui.row_width(row) + tui.row_width(spaced) <= columns {
      row += spaced
    } else {
      rows.push(pair)
    }
  }

  rows
}
