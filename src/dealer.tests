import ./notes { events_of }
import ./puzzle { Question }
import ./solver
import ./wording

test "a night has its level's number of notes, in order of time" (level: Level, number: Size) {
  notes = deal(level, number).notes
  expect notes.size == match level {
    :quiet => 14
    :restless => 24
    :sleepless => 36
  }

  for at in 1..notes.size { expect notes[at - 1].time < notes[at].time }
}

test "there's one early bottle, after 4 am and before a move" (level: Level, number: Size) {
  notes = deal(level, number).notes
  expect notes.count(note => note.event is :bottle(_)) == 1
  at = notes.find_where(note => note.event is :bottle(_)) else panic("it was just counted")
  expect notes[at].time >= 7 * 60 and notes[at..].any(note => note.event is :swapped(_, _))
}

test "no note names a baby after 3 am" (level: Level, number: Size) {
  for note in deal(level, number).notes {
    if note.event is :recognized(_, _) | :mistaken(_, _) { expect note.time < 6 * 60 }
  }
}

// This goes by the words and the solver, so it shares nothing with `is_fun`.
fn needs_the_sleepers(night: Puzzle) -> Bool {
  colorless = events_of(night.notes.filter(note => not has_a_color(wording.words(note))))
  mornings = solver.mornings(colorless, positions(colorless))
  Question.all.any(question => Set.of(mornings.map(morning => question.answer(morning))).size > 1)
}

fn has_a_color(sentence: Str) -> Bool {
  sentence.split_in(ascii_set(" .,:")).any(word => Color.from_name(word) is not none)
}

test "no night comes out without the sleepers" (level: Level, number: Size) {
  expect needs_the_sleepers(deal(level, number))
}

// Quiet nights have the fewest notes about sleepers, so they're the likeliest to do without.
test "none of the first 120 quiet nights comes out without the sleepers" {
  for number in 0..120 { expect needs_the_sleepers(deal(:quiet, number)) }
}

test "a number always gives the same night, and the next gives another" {
  level = each(Level.all)
  expect deal(level, 7) == deal(level, 7) and deal(level, 7) != deal(level, 8)
}

test "no answer is a safe guess" {
  puzzles = List.filled_by(60, number => deal(:quiet, number))
  for question in Question.all {
    for baby in Baby.all {
      expect puzzles.count(puzzle => puzzle.answer(question) == baby) >= 10
    }
  }
}
