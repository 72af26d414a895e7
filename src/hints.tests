import ./dealer { Level }
import ./samples { short_puzzle }

test "the first hint is the easiest" {
  // Bo was in the middle, and then went to the window. So Ada isn't there.
  expect find(short_puzzle(), Sheet())
    == Hint { rules_out: Possibility { question: :window, baby: :ada }, note_positions: [1, 3] }
}

test "a wrong choice gets a hint against it, though the truth has been crossed out" {
  var answers = Sheet()
  answers.choose(Possibility { question: :window, baby: :bo })
  answers.choose(Possibility { question: :middle, baby: :cleo })
  answers.choose(Possibility { question: :door, baby: :cleo })
  answers.choose(Possibility { question: :bottle, baby: :bo })

  // Ada was in red, red was changed for blue, and blue ended up by the door.
  expect find(short_puzzle(), answers)
    == Hint { rules_out: Possibility { question: :door, baby: :cleo }, note_positions: [0, 4, 7] }
}

test "eight hints solve any night, and none has a note to spare" (level: Level, number: Size) {
  set_time_limit(120s)
  night = dealer.deal(level, number)
  events = events_of(night.notes)
  var answers = Sheet()
  for _ in 0..8 {
    Hint { rules_out, note_positions } = find(night, answers) else panic("the hints ran out")
    expect not note_positions.is_empty()
      and note_positions.is_sorted()
      and note_positions.all(at => at < events.size)
    for spare in note_positions {
      rest = note_positions.filter(at => at != spare)
      expect not rule_out(events, rest, rules_out) or mislead(night, rest)
    }

    answers.toggle(rules_out)
  }

  expect answers.verdict(night) == :right and find(night, answers) is none
}

test "a hint's notes lead to no wrong answer if they're read by themselves" (
  level: Level,
  number: Size,
) {
  set_time_limit(120s)
  night = dealer.deal(level, number)
  var answers = Sheet()
  while find(night, answers) is some(hint) {
    alone = hint.note_positions.map(at => night.notes[at].event)
    read = threads.follow(alone, positions(alone))
    expect Question.all.all(question => read.suspects_for(question).has(night.answer(question)))
    expect not read.suspects_for(hint.rules_out.question).has(hint.rules_out.baby)
    answers.toggle(hint.rules_out)
  }
}
