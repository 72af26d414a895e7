// Draws the three cribs with what's pencilled in them, and the digits that write there. It takes
// just the sheet's room, so that the notes stay put when the pencil comes out.
import extra/term_ui as ui
import extra/tui { Run, Style }
import ./entries { Word }
import ./game { Game }
import ./nursery { Baby, Color, Crib }
import ./puzzle { Question }
import ./sheet_view { line, picture }
import ./style { faint, key_style, sleeper_style, strong }

// What the digits write, from 1 up.
const words: List<Word> =
  Baby.all.map(baby => Word.name(baby)) + Color.all.map(sleeper => Word.color(sleeper))

table question_about(crib: Crib) -> Question {
  :window => :window
  :middle => :middle
  :door   => :door
}

pub fn show(edit game: Game, is_narrow: Bool) {
  ui.row(() => {
    if is_narrow {
      ui.column(() => {
        for crib in Crib.all { line(crib.title, () => reading(game, crib)) }
      })

      digits()
    } else {
      for crib in Crib.all { card(game, crib) }
      ui.column(width: :fill, padding: (2, 0), () => {
        ui.label("Pencil in", style: faint)
        digits()
      })
    }
  })

  if ui.is_pressed(:left) { game.move_pencil(-1) }
  if ui.is_pressed(:right) or ui.is_pressed(:tab) { game.move_pencil(1) }
  for at, word in words {
    if ui.is_pressed(:char(Char('1' + u8(at)))) { game.write_or_rub_out(word) }
  }
}

fn card(game: Game, crib: Crib) {
  border = if game.pencil_crib == crib { key_style } else { Style {} }
  ui.panel(crib.title, width: :fill, border_style: border, () => {
    for row in picture(question_about(crib)) { ui.label(row, align: :center) }
    reading(game, crib, align: :center)
  })
}

// As in "Cleo in yellow" or "? in ?".
fn reading(game: Game, crib: Crib, align: ui.Align = :left) {
  at = game.current_note()
  (baby, sleeper) = (game.pencil.name_in(crib, at), game.pencil.color_in(crib, at))
  style = if sleeper is some(color) { sleeper_style(color) } else { Style {} }
  ui.label(
    "{baby?.title else "?"} in {sleeper?.name else "?"}",
    style: Style { ..style, reverse: game.pencil_crib == crib },
    align: align,
  )
}

// They take two columns of four rows.
fn digits() {
  ui.row(gap: 2, () => {
    for first in [0, 4] {
      ui.column(() => {
        for at in first..first + 4 {
          digit = Run { text: "{at + 1} ", style: key_style }
          ui.styled_text([digit, meaning(words[at])], wraps: false)
        }
      })
    }
  })
}

fn meaning(word: Word) -> Run {
  match word {
    :name(baby) => Run { text: baby.title, style: strong }
    :color(sleeper) => Run { text: sleeper.name, style: sleeper_style(sleeper) }
  }
}
