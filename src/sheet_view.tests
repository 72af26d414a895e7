import extra/tui { Frame }
import ./dealer { Level }
import ./puzzle { Puzzle }
import ./samples { restless_1 }
import ./screens {
  down, end, home, keys_to_choose, left, pencilled_on, play, render, right, right_answers,
  screen_after,
}
import ./sheet { Sheet }

// Returns the letters above the filters and the notes, without the pictures and the spaces.
fn words_at_top(frame: Frame, is_narrow: Bool) -> Text {
  rows = frame.text().lines().map(row => row.replace(" ", ""))
  if is_narrow { rows[1..5].join("|") } else { "{rows[1].replace("─", "")}|{rows[4]}" }
}

// Takes what goes under each crib, and then under the bottle.
fn laid_out(cells: [Text], is_narrow: Bool) -> Text {
  if is_narrow {
    "Windowcrib{cells[0]}|Middlecrib{cells[1]}|Doorcrib{cells[2]}|Earlybottle{cells[3]}"
  } else {
    "╭Windowcrib╮╭Middlecrib╮╭Doorcrib╮╭Earlybottle╮|│{cells.join("││")}│"
  }
}

fn answers_to(night: Puzzle) -> List<Baby> { Question.all.map(question => night.answer(question)) }

// Returns what the replay should say after this many notes.
fn cells_after(night: Puzzle, count: Size) -> List<Text> {
  var solved = Sheet()
  for question in Question.all {
    solved.choose(Possibility { question, baby: night.answer(question) })
  }

  truth = night.nursery_after(count, solved)
  [truth.window, truth.middle, truth.door].map(each => "{each.baby.title}in{each.sleeper.name}")
    + [copy truth.bottle.title]
}

// Returns the number of the open note, or else of the one that's highlighted.
fn note_number(frame: Frame) -> Size {
  (screen, highlighted) = (frame.text(), ui.highlighted_text(frame))
  from = screen.cut_text("╭ Note ").1 else highlighted
  number = from.words().first() else panic("no note is selected in {screen}")
  Size(number.to_int() else panic("{number} isn't a note's number"))
}

test "the replay shows each crib as it was after the note that the player is on" {
  level = each(Level.all)
  columns = each(50, 77, 78, 96)
  night = dealer.deal(level, 1)
  var game = Game(level, 1, night), session = ui.Session.new((columns, 24))
  session.send_keys(keys_to_choose(answers_to(night)) + "a")
  session.send_keys(each("", "c", "S", "H", "p", "Cp") + home + each("", "\r"))
  var seen = Set<Size>()
  for _ in 0..night.notes.size {
    frame = render(edit session, edit game)
    is_empty = frame.text().contains("Nobody wrote about that.")  // Then it shows the morning.
    number = if is_empty { night.notes.size } else { note_number(frame) }
    expect words_at_top(frame, columns < 78) == laid_out(cells_after(night, number), columns < 78)
    seen.add(number)
    session.send_keys(down)
  }

  expect game.shown().all(at => seen.has(at + 1))
}

test "the replay follows an open note to each end of the night, whatever the list hides" {
  (keys, number, cribs) = each(
    ("", 22, "Ada in red, Cleo in blue, Bo in purple"),
    (home, 1, "Cleo in yellow, Bo in green, Ada in blue"),
    (home + end, 24, "Bo in purple, Cleo in yellow, Ada in red"),
  )
  frame = play(restless_1, [right_answers, "as\r", keys])
  expect frame.text().contains("Note {number} of 24") and pencilled_on(frame).join(", ") == cribs
}

test "each question shows its own marks" {
  columns = each(50, 77, 78, 96)
  keys = keys_to_choose([:cleo, :ada, :bo, :cleo]) + "\t\t\tx"
  cells: List<Text> = ["×Ada×Bo[Cleo]", "[Ada]×Bo×Cleo", "×Ada[Bo]×Cleo", "Ada×BoCleo"]
  frame = play(Game.deal(:quiet, 1), [keys], (columns, 24))
  expect words_at_top(frame, columns < 78) == laid_out(cells, columns < 78)
}

fn window_marks(game: Game, groups: [Str]) -> Text {
  screen_after(game, groups).lines()[4].split_text("│").list()[1].words().list().join(" ")
}

test "taking a choice back leaves the crosses that were there before" {
  tried = "x{right} {right} "
  expect window_marks(restless_1, [tried]) == "×Ada ×Bo [Cleo]"
  expect window_marks(restless_1, [tried, " "]) == "×Ada Bo Cleo"
  expect window_marks(restless_1, [tried, " ", left, left, " "]) == "[Ada] ×Bo ×Cleo"
  expect window_marks(restless_1, [tried, " ", left, left, "  "]) == "×Ada Bo Cleo"
}

test "a name that crosses have left as the only one stays, until it's crossed out" {
  settled = "x{right}x{right} "
  expect window_marks(restless_1, [settled]) == "×Ada ×Bo [Cleo]"
  expect window_marks(restless_1, [settled, left, left, " x"]) == "×Ada ×Bo [Cleo]"
  expect window_marks(restless_1, [settled, left, left, " x", right, right, "x"]) == "Ada Bo ×Cleo"
}

test "bringing a name back ends a choice, and what shows is then the crosses" {
  expect window_marks(restless_1, [right, " ", left, "x"]) == "Ada Bo ×Cleo"
  expect window_marks(restless_1, [right, " ", left, "x", "  "]) == "Ada Bo ×Cleo"
}

test "crossing out a wrong choice, as a hint says to, keeps the earlier cross" {
  hinted = "x{right}{right} {right}" + keys_to_choose([:cleo, :ada, :bo]) + "i"
  expect screen_after(restless_1, [hinted])
    .contains("Notes 8, 11, 13, 18 and 21 rule out Cleo for the window crib.")
  expect window_marks(restless_1, [hinted, "x"]) == "×Ada [Bo] ×Cleo"
  expect not screen_after(restless_1, [hinted, "x"]).contains("rule out")
  expect screen_after(restless_1, [hinted, "xa"])
    .contains("Good morning! That's everyone, with 1 hint.")
}
