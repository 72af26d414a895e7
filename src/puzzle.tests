import ./samples { history_of, notes_of, short_night, short_puzzle }

test "a puzzle answers each question" {
  puzzle = short_puzzle()
  expect Question.all.map(question => puzzle.answer(question)) == [Baby.bo, :cleo, :ada, :bo]
}

test "a night with a false note is refused" {
  var notes = notes_of(short_night)
  notes[2].event = :spotted(:door, :red)
  expect Puzzle.new(notes, history_of(short_night)) fails :untrue
}

test "a history that skips a note is refused" {
  expect Puzzle.new(notes_of(short_night), history_of(short_night[..7])) fails :untrue
}

test "a night that leaves a question open is refused" {
  var events = short_night
  events.remove(each(0, 1, 6, 7))  // A name, the bottle, or the note that clears up the muddle.
  expect Puzzle.new(notes_of(events), history_of(events)) fails :unsettled
}
