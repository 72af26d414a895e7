import ./dealer { Level }
import ./samples { game_with_moves, long_hint_game, restless_1, short_game }
import ./screens {
  ask_for_long_hint, click, ctrl_a, down, end, escape, keys_to_choose, left, moves_within_a_night,
  notes_on, page_down, paste, play, render, right, right_answers, screen_after, selection_on,
  status_on, up, wheel_down,
}

test "a says how the answers stand" {
  expect screen_after(short_game, [" a"]).contains("Choose one name for each crib")
  expect screen_after(short_game, [right_answers, left, " a"]).contains("Not quite")
  expect screen_after(short_game, [right_answers, "a"]).contains("Good morning!")
}

test "nothing is given away before a, or after the next change" {
  expect not screen_after(short_game, [right_answers]).contains("Good morning!")
  expect not screen_after(short_game, [right_answers, left, " ax"]).contains("Not quite")
}

const first_hint = "Notes 6, 12, 17, 20, 21, 22 and 23 rule out Ada for the early bottle."

test "answering too soon covers a hint's words only until the next key" {
  unfinished = "Choose one name for each crib"
  keys = "a{down}"
  expect status_on(screen_after(restless_1, [keys])).starts_with(unfinished)
  expect status_on(screen_after(restless_1, [keys, "iaa"])).starts_with(unfinished)

  browsed = play(restless_1, [keys, "iaa", down])
  expect selection_on(browsed).starts_with("*12 ")
  expect status_on(browsed.text()).starts_with(first_hint)

  pencilling = screen_after(restless_1, [keys, "iaa", down, "aw"])
  expect pencilling.contains("Pencil in") and status_on(pencilling).starts_with(first_hint)
}

test "so does a wrong answer, and a resize isn't a key" {
  var game = copy restless_1, session = ui.Session.new((80, 24))
  hinted = keys_to_choose([:bo, :cleo, :ada, :ada]) + "i"
  session.send_keys(hinted + "a")
  expect status_on(render(edit session, edit game).text()).starts_with("Not quite")
  session.resize((90, 30))
  expect status_on(render(edit session, edit game).text()).starts_with("Not quite")

  session.send_keys(down)
  frame = render(edit session, edit game)
  expect status_on(frame.text()).starts_with(first_hint)
  expect frame.runs() == play(restless_1, [hinted, down], (90, 30)).runs()
}

// Takes all eight hints, and reads each of them on screens of several widths.
fn expect_whole_hints(take game: Game) {
  for _ in 0..8 {
    game.ask_for_hint()
    Hint { rules_out, note_positions } = game.hint else panic("the hints ran out")
    numbers = note_positions.map(at => at + 1)
    place = ["window crib", "middle crib", "door crib", "early bottle"][Int(rules_out.question)]
    name = rules_out.baby.title
    for columns in [50, 77, 78, 96] {
      tall = play(game, [], (columns, 130)).text()
      expect notes_on(tall) == numbers and tall.count("*") == numbers.size

      status = status_on(play(game, [], (columns, 24)).text())
      expect status.split_in(ascii_set(" ,")).filter_map(word => word.to_int()) == numbers
      expect status.contains(" out {name} for the {place}. When you see why, cross {name} out.")
    }

    game.toggle_cross()
  }
}

test "the screen says the whole of each hint, and lists and stars just its notes" {
  expect_whole_hints(Game.deal(each(Level.all), 1))
}

// The longest night has 36 notes.
test "the screen says the whole of a hint of any length" {
  set_time_limit(120s)
  expect_whole_hints(game_with_moves(each(0..=33)))
}

test "a hint of 22 notes is said to its end" {
  screen = screen_after(long_hint_game, [ask_for_long_hint])
  expect status_on(screen).contains("When you see why, cross Cleo out.")
}

test "the morning says who is still hungry, and counts each hint once" {
  expect screen_after(short_game, [right_answers, "a"])
    .contains("without a hint. Now Ada and Cleo would")
  expect screen_after(short_game, ["ii", right_answers, "a"]).contains("with 1 hint.")
  expect screen_after(short_game, ["iix".repeat(8), "a"]).contains("with 8 hints.")
}

test "the hungry babies are the two who had no bottle, at every moment of the replay" {
  screen = screen_after(short_game, [right_answers, "a", up.repeat(each(0..8))])
  expect screen.contains("Now Ada and Cleo would")
}

test "a hint's words show after any keys, unless the last one answered or was refused" (
  choices: List<u8>,
) {
  set_time_limit(120s)
  var game = copy short_game, session = ui.Session.new((80, 24))
  moves = moves_within_a_night + ["a", "ia"]
  for choice in choices.first_items(40) {
    keys = moves[choice % moves.size]
    session.send_keys(keys)
    status = status_on(render(edit session, edit game).text())
    if game.hint is some(hint) and game.passing_message is not some(:refusal(_)) {
      expect status.starts_with(explain(hint)) != keys.ends_with("a")
    }
  }
}

// A hint of five rows squeezes the notes on the least screen, so that an open one has to scroll.
const longest_hint_game = game_with_moves(33)

test "after any key a verdict over a hint is gone, and has left no trace" {
  set_time_limit(120s)
  before = each("", " \t \t \t \t") + "i" + each(end + up, "\r{page_down}")
  (key, size) =
    (each(moves_within_a_night + ["z", "?", "n", ctrl_a, page_down]), each((80, 24), (50, 16)))
  expect play(longest_hint_game, [before, "a", key], size).runs()
    == play(longest_hint_game, [before, key], size).runs()
}

test "a verdict outlasts the mouse and a paste, and with no hint any key but a mark" {
  (before, after) = each(
    ("i", each(wheel_down(row: 12), click(row: 12), paste("z"))),
    (each("", "ix"), each(down, right, "z", "c", "\r", "w1", "??", escape)),
  )
  expect status_on(screen_after(short_game, [before, "a", after]))
    .starts_with("Choose one name for each crib")
}

test "a wrong answer costs nothing, and doesn't say which part is wrong" {
  answers = [each(Baby.all), each(Baby.all), each(Baby.all), each(Baby.all)]
  if answers == [Baby.bo, :cleo, :ada, :bo] { return }
  keys = keys_to_choose(answers)
  (before, after) = (play(short_game, [keys]), play(short_game, [keys, "a"]))

  // Only the two rows of the status change.
  expect after.runs()[..21] == before.runs()[..21]
  expect status_on(after.text()).starts_with(
    "Not quite: something there doesn't fit the notes. Nobody's awake yet, so take your time. ←→"
  )
}
