// Draws the three cribs and the bottle, with the player's answers under them.
import extra/term_ui as ui
import extra/tui { Run, Style }
import ./game { Game }
import ./nursery { Baby, Crib, Nursery, Occupant }
import ./puzzle { Question }
import ./sheet { Possibility }
import ./style { key_style, sleeper_style, strong }

const crib_rail = "╥╥╥╥╥╥╥╥╥╥╥╥╥"

pub table picture(question: Question) -> [Str; 2] {
  :window => ["  (-.-) zZ", crib_rail]
  :middle => ["  (-o-) Zz", crib_rail]
  :door   => ["  (u_u) z ", crib_rail]
  :bottle => [" _ ________ ", "<_[_|_|_|__)"]
}

// A line for each question, or else a card's border, picture and names.
pub fn height(is_narrow: Bool) -> Size {
  if is_narrow { Question.all.size } else { 5 }
}

pub fn show(edit game: Game, is_narrow: Bool) {
  if game.replay() is some(truth) {
    return if is_narrow { replay_lines(truth) } else { replay_cards(truth) }
  }

  if is_narrow {
    for question in Question.all { line(question.title, () => names(game, question)) }
  } else {
    ui.row(() => {
      for question in Question.all { card(game, question) }
    })
  }

  if ui.is_pressed(:left) { game.move_cursor(-1) }
  if ui.is_pressed(:right) { game.move_cursor(1) }
  if ui.is_pressed(:tab) { game.move_cursor(Baby.all.size) }
  if ui.is_pressed(:char(' ')) { game.choose() }
  if ui.is_pressed(:char('x')) { game.toggle_cross() }
}

fn card(game: Game, question: Question) {
  border = if game.under_cursor().question == question { key_style } else { Style {} }
  ui.panel(question.title, width: :fill, border_style: border, () => {
    for row in picture(question) { ui.label(row, align: :center) }
    names(game, question)
  })
}

// A narrow screen has one of these in place of each card.
pub fn line(title: Str, answer: fn()) {
  ui.row(padding: (1, 0), () => {
    ui.label(title, width: :fixed(13))
    ui.column(width: :fixed(18), answer)
  })
}

fn names(game: Game, question: Question) {
  ui.row(() => {
    for at, baby in Baby.all {
      if at > 0 { ui.spacer() }
      ui.styled_text([name(game, Possibility { question, baby })], wraps: false)
    }
  })
}

// The marks are characters as well as styles, since not every terminal can strike text out.
fn name(game: Game, possibility: Possibility) -> Run {
  title = possibility.baby.title
  is_at_cursor = game.under_cursor() == possibility
  if not game.sheet.remains(possibility) {
    Run { text: "×{title} ", style: Style { dim: true, strike: true, reverse: is_at_cursor } }
  } else if game.sheet.answer(possibility.question) is none {
    Run { text: " {title} ", style: Style { reverse: is_at_cursor } }
  } else {
    Run { text: "[{title}]", style: Style { bold: true, reverse: is_at_cursor } }
  }
}

table awake_face(baby: Baby) -> Str {
  :ada  => "\\(^o^)/"
  :bo   => "\\(o.o)/"
  :cleo => "\\(^-^)/"
}

// Once the night is solved, the cards show who was really where.
fn replay_cards(truth: Nursery) {
  ui.row(() => {
    for crib in Crib.all {
      Occupant { baby, sleeper } = truth.at(crib)
      ui.panel(crib.title, width: :fill, () => {
        ui.label(awake_face(baby), style: sleeper_style(sleeper), align: :center)
        ui.label(crib_rail, align: :center)
        ui.label("{baby.title} in {sleeper.name}", style: sleeper_style(sleeper), align: :center)
      })
    }

    ui.panel(Question.bottle.title, width: :fill, () => {
      for row in picture(:bottle) { ui.label(row, align: :center) }
      ui.label(truth.bottle.title, style: strong, align: :center)
    })
  })
}

fn replay_lines(truth: Nursery) {
  for crib in Crib.all {
    Occupant { baby, sleeper } = truth.at(crib)
    line(
      crib.title,
      () => ui.label("{baby.title} in {sleeper.name}", style: sleeper_style(sleeper)),
    )
  }

  line(Question.bottle.title, () => ui.label(truth.bottle.title, style: strong))
}
