import ./puzzle { Question }

test "a night has its level's number of notes, in order of time" (level: Level, number: Size) {
  notes = deal(level, number).notes
  expect notes.size == match level {
    :quiet => 14
    :restless => 24
    :sleepless => 36
  }

  for at in 1..notes.size { expect notes[at - 1].time < notes[at].time }
}

test "there's one early bottle, after 4 am and before a move" (level: Level, number: Size) {
  notes = deal(level, number).notes
  expect notes.count(note => note.event is :bottle(_)) == 1
  at = notes.find_where(note => note.event is :bottle(_)) else panic("it was just counted")
  expect notes[at].time >= 7 * 60 and notes[at..].any(note => note.event is :swapped(_, _))
}

test "no note names a baby after 3 am" (level: Level, number: Size) {
  for note in deal(level, number).notes {
    if note.event is :recognized(_, _) | :mistaken(_, _) { expect note.time < 6 * 60 }
  }
}

test "a number always gives the same night, and the next gives another" {
  level = each(Level.all)
  expect deal(level, 7) == deal(level, 7) and deal(level, 7) != deal(level, 8)
}

test "no answer is a safe guess" {
  puzzles = List.filled_by(60, number => deal(:quiet, number))
  for question in Question.all {
    for baby in Baby.all {
      expect puzzles.count(puzzle => puzzle.answer(question) == baby) >= 10
    }
  }
}
