// The line at the foot of the screen, which offers each key with a word for what it does.
import extra/tui { Run }
import ./game { Game }
import ./style { faint, key_style }

const for_sheet: List<(Text, Text)> = [
  ("Enter", "open"),
  ("←→", "name"),
  ("Space", "choose"),
  ("x", "cross"),
  ("a", "answer"),
  ("i", "hint"),
  ("w", "pencil"),
  ("?", "help"),
  ("q", "quit"),
]

// These take as many rows as the keys above, so that the notes stay put when the pencil comes out.
const for_pencil: List<(Text, Text)> = [
  ("Enter", "open"),
  ("←→", "crib"),
  ("1-8", "write"),
  ("a", "answer"),
  ("i", "hint"),
  ("w", "put away"),
  ("?", "help"),
  ("q", "quit"),
]

const for_replay: List<(Text, Text)> = [
  ("↑↓", "replay the night"),
  ("Enter", "open"),
  ("n", "another night"),
  ("?", "help"),
  ("q", "quit"),
]

pub fn offered(game: Game) -> [(Text, Text)] {
  if game.is_solved() {
    for_replay[..]
  } else if game.is_pencil_out {
    for_pencil[..]
  } else {
    for_sheet[..]
  }
}

// Fills each row with as many keys as fit, each with its word.
pub fn wrapped(keys: [(Text, Text)], columns: Size) -> List<List<Run>> {
  var rows = List<List<Run>>()
  for (key, action) in keys {
    pair: List<Run> = [Run { text: key, style: key_style }, Run { text: " {action}", style: faint }]
    spaced = [Run { text: "  ", style: faint }] + pair
    if edit rows.last() is some(row) and tui.row_width(row) + tui.row_width(spaced) <= columns {
      row += spaced
    } else {
      rows.push(pair)
    }
  }

  rows
}

// Leaves out keys from the front until the rest fit on one row, since help and quit come last.
pub fn shortened(keys: [(Text, Text)], columns: Size) -> List<List<Run>> {
  rows = wrapped(keys, columns)
  if rows.size <= 1 { rows } else { shortened(keys[1..], columns) }
}
