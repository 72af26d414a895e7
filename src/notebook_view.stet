// Draws the parents' notes.
import extra/term_ui as ui
import extra/tui { Run, Style }
import ./filter { Facet, Filter }
import ./game { Game }
import ./notes { Note }
import ./nursery { Baby, Color, Crib }
import ./style { faint, key_style, sleeper_style, strong }
import ./wording

const before_first = "Nothing came before."
const after_last = "Then it was morning."

// The rows that a panel needs besides the notes: its border, and an open note's two headings and
// two separators.
const border_rows = 2
const heading_rows = 4

// The columns that it needs besides a note's words. The stamp is the note's number, time and
// parent, as in "*12  1:21 am Mom ". The list has a scroll bar, and an open note has padding on
// each side.
const stamp_columns = 17
const border_columns = 2
const scroll_bar_columns = 1
const open_padding = 1
const columns_beside_listed_words = border_columns + stamp_columns + scroll_bar_columns
const columns_beside_open_words = border_columns + stamp_columns + 2 * open_padding

// An open note's panel has this many rows at 80 by 24, where two neighbors on each side fit unless
// all five notes wrap. In a shorter panel they'd fit less often, and would come and go as the
// player steps through the night, so it keeps to one even where there's room for two.
const roomy_rows = 15

// At 50 columns the longest note takes three rows, or two if it runs on under its number.
pub fn usual_height(is_narrow: Bool) -> Size { rows_beside_list(is_narrow) + 3 }
pub fn least_height(is_narrow: Bool) -> Size { rows_beside_list(is_narrow) + 2 }

fn filter_rows(is_narrow: Bool) -> Size {
  if is_narrow { 2 } else { 1 }
}

fn rows_beside_list(is_narrow: Bool) -> Size { filter_rows(is_narrow) + border_rows }

// `columns` and `rows` are the room that the rest of the screen leaves.
pub fn show(edit game: Game, columns: Size, rows: Int, is_narrow: Bool) {
  if game.is_open { return open_note(edit game, columns, rows, is_narrow) }
  for facets in Facet.all.chunks(Facet.all.size / filter_rows(is_narrow)) {
    filter_bar(edit game, facets)
  }

  if ui.is_pressed(:escape) { game.show_all() }
  note_list(edit game, columns, rows - rows_beside_list(is_narrow))
}

// A facet's key is its first letter, and the capital turns it back.
fn filter_bar(edit game: Game, facets: [Facet]) {
  ui.row(gap: 2, padding: (1, 0), () => {
    for facet in facets {
      initial = facet.name[0]
      ui.styled_text(
        runs: [
          Run { text: "[{facet.name[..1]}]", style: key_style },
          Run { text: "{facet.name[1..]}: " },
          choice(game.filter, facet) else Run { text: "any", style: faint },
        ],
        wraps: false,
        width: :fill,
      )
      if ui.is_pressed(:char(Char(initial))) { game.narrow(facet, is_forward: true) }
      if ui.is_pressed(:char(Char(initial.upper_ascii()))) { game.narrow(facet, is_forward: false) }
    }
  })
}

fn choice(filter: Filter, facet: Facet) -> Run? {
  match facet {
    :crib => marked((try filter.crib).name)
    :sleeper => marked((try filter.sleeper).name)
    :hour => {
      (hour, half) = wording.hour_of((try filter.hour) * 60)
      Run { text: "{hour} {half}", style: strong }
    }
    :parent => Run { text: (try filter.parent).title, style: strong }
  }
}

fn note_list(edit game: Game, columns: Size, room: Int) {
  shown = game.shown()
  total = game.notes().size
  title = if game.shows_hint {
    "The hint's notes · Esc shows them all"
  } else if game.filter == Filter {} {
    "Last night's {total} notes"
  } else {
    "{shown.size} of {total} notes · Esc shows them all"
  }

  ui.panel(title, height: :fill, () => {
    selected = game.selected_row() else return ui.text(" Nobody wrote about that.", style: faint)
    row = ui.list("notes", shown.size, selected, each => {
      at = shown[each]
      note_row(
        game,
        at,
        runs_on: rows_of(game.notes()[at], columns - columns_beside_listed_words) > room,
      )
    })

    if row != selected { game.select_row(row) }
    if ui.is_pressed(:enter) { game.open_note() }
  })
}

// Takes the roomiest layout that fits, so that no neighbor is cut off.
fn open_note(edit game: Game, columns: Size, rows: Int, is_narrow: Bool) {
  at = game.bookmark
  room = rows - border_rows
  is_roomy = not is_narrow and rows >= roomy_rows
  must_scroll = rows_around(game, 1, columns) > room
  advice = if must_scroll { "PgDn for more" } else { "Esc goes back" }
  ui.panel(
    "Note {at + 1} of {game.notes().size} · {advice}",
    height: :fill,
    padding: (open_padding, 0),
    () => {
      if is_roomy and rows_around(game, 2, columns) + heading_rows <= room {
        with_headings(game, 2)
      } else if rows_around(game, 1, columns) + heading_rows <= room {
        with_headings(game, 1)
      } else if must_scroll {
        ui.scroll("note {at}", takes_focus: false, () => without_headings(game))
      } else {
        // A scroll bar would take a column, and then the notes might not fit after all.
        without_headings(game)
      }
    },
  )

  if ui.is_pressed(:up) { game.step_earlier() }
  if ui.is_pressed(:down) { game.step_later() }
  if ui.is_pressed(:home) { game.jump_to_first() }
  if ui.is_pressed(:end) { game.jump_to_last() }
  if ui.is_pressed(:escape) or ui.is_pressed(:enter) { game.close_note() }
}

// Shows up to `neighbors` notes on each side of the open one.
fn with_headings(game: Game, neighbors: Size) {
  (at, total) = (game.bookmark, game.notes().size)
  ui.label(if at == 0 { before_first } else { "Just before" }, style: faint)
  for earlier in max(at - neighbors, 0)..at { note_row(game, earlier) }
  ui.separator()
  note_row(game, at)
  ui.separator()
  ui.label(if at + 1 == total { after_last } else { "Just after" }, style: faint)
  for later in at + 1..min(at + 1 + neighbors, total) { note_row(game, later) }
}

// Highlights the open note between its two neighbors.
fn without_headings(game: Game) {
  at = game.bookmark
  if at == 0 { ui.label(before_first, style: faint) } else { note_row(game, at - 1) }
  ui.column(style: ui.theme().selection, () => note_row(game, at))
  if at + 1 == game.notes().size {
    ui.label(after_last, style: faint)
  } else {
    note_row(game, at + 1)
  }
}

// Returns the rows that the open note and its neighbors take, in a panel this wide. Each place
// beyond an end of the night counts as a row, for the label that says so.
fn rows_around(game: Game, neighbors: Size, columns: Size) -> Int {
  var rows = 0
  for at in game.bookmark - neighbors..=game.bookmark + neighbors {
    rows += if game.notes().get(at) is some(note) {
      rows_of(note, columns - columns_beside_open_words)
    } else {
      1
    }
  }

  rows
}

fn rows_of(note: Note, columns: Int) -> Size {
  tui.wrap([Run { text: wording.words(note) }], Size(max(columns, 1))).size
}

// The words wrap in a column of their own, or else run on under the number, which takes fewer rows.
fn note_row(game: Game, at: Size, runs_on: Bool = false) {
  note = game.notes()[at]
  (star, number_style) = if game.is_in_hint(at) { ("*", key_style) } else { ("", faint) }
  stamp: List<Run> = [
    Run { text: "{star}{at + 1}".pad_start(3), style: number_style },
    Run { text: " {wording.clock(note.time).pad_start(8)} " },
    Run { text: note.parent.title, style: faint },
    Run { text: " " },
  ]

  words = with_clues_marked(wording.words(note))
  if runs_on { return ui.styled_text(stamp + words) }
  ui.row(() => {
    ui.styled_text(stamp, wraps: false, width: :fixed(stamp_columns))
    ui.styled_text(words, width: :fill)
  })
}

// Names, cribs and colors stand out, so that the eye can follow one down the page.
fn with_clues_marked(sentence: Str) -> List<Run> {
  var runs = List<Run>(), word = ""
  for char in sentence.chars {
    if char is 'a'..='z' | 'A'..='Z' {
      word.push_char(char)
    } else {
      runs.push(marked(replace(edit word, "")))
      runs.push(Run { text: "{char}" })
    }
  }

  runs + [marked(word)]
}

fn marked(take word: Text) -> Run {
  name = word.lower_ascii()
  style = if Color.from_name(name) is some(sleeper) {
    sleeper_style(sleeper)
  } else if Baby.from_name(name) is not none {
    Style { bold: true, underline: true }
  } else if Crib.from_name(name) is not none {
    strong
  } else {
    Style {}
  }

  Run { text: word, style }
}
