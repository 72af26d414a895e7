// Finds a few notes that rule out something that the player still thinks is possible. Following
// threads proposes them, so that a person can see why, and the solver checks them.
import ./events { Event, positions }
import ./notes { events_of }
import ./nursery { Nursery }
import ./puzzle { Puzzle, Question }
import ./sheet { Possibility, Sheet, possibilities }
import ./solver { fits_chosen }
import ./threads

// `notes` are positions in the night, in order.
pub data Hint { rules_out: Possibility, notes: List<Size> }

// Returns the shortest hint that it finds.
pub fn find(night: Puzzle, answers: Sheet) -> Hint? {
  // There's a hint until the answers are right.
  claim (result is none) == (answers.verdict(night) is :right)

  // It's about a possibility that remains, and never about the truth.
  claim if result is some(hint) {
    answers.remains(hint.rules_out) and hint.rules_out.baby != night.answer(hint.rules_out.question)
  }

  // **Its notes rule that out,** whichever of the other notes are believed.
  claim if result is some(hint) {
    every history: List<Nursery> {
      if fits_chosen(events_of(night.notes), hint.notes, history) {
        hint.rules_out.question.answer(history[night.notes.size]) != hint.rules_out.baby
      }
    }
  }

  events = events_of(night.notes)
  wrong =
    possibilities.filter(each => answers.remains(each) and each.baby != night.answer(each.question))
  target = wrong.min_by(each => needed_notes(night, each).size) else return none
  chosen = needed_notes(night, target)
  if solver.mornings(events, chosen)
      .any(morning => target.question.answer(morning) == target.baby) {
    panic("the hint's notes don't rule out {target}")
  }

  Hint { rules_out: target, notes: chosen }
}

// Drops each note that the hint can do without. The earliest go first, since a thread that starts
// later tends to be shorter. Dropping one note can free another, so this repeats until none can go.
fn needed_notes(night: Puzzle, target: Possibility) -> List<Size> {
  events = events_of(night.notes)
  var chosen = positions(events)
  loop {
    before = copy chosen
    for dropped in before {
      fewer = chosen.filter(at => at != dropped)
      if rule_out(events, fewer, target) and not mislead(night, fewer) { chosen = fewer }
    }

    if chosen == before { return chosen }
  }
}

fn rule_out(events: [Event], chosen: [Size], target: Possibility) -> Bool {
  not threads.follow(events, chosen).suspects_for(target.question).has(target.baby)
}

// A player is likely to read a hint as if it were the whole night. "Ada is by the door" may be
// enough to rule her out for the window, but if she's moved afterward, the hint has to show that
// too.
fn mislead(night: Puzzle, chosen: [Size]) -> Bool {
  alone = chosen.map(at => night.notes[at].event)
  read = threads.follow(alone, positions(alone))
  Question.all.any(question => not read.suspects_for(question).has(night.answer(question)))
}
