// Finds notes that rule out something that the player still thinks is possible. Following
// threads proposes them, so that a person can see why, and the solver checks them.
import ./events { Event, positions }
import ./notes { events_of, is_rising }
import ./nursery { Nursery }
import ./puzzle { Puzzle, Question }
import ./sheet { Possibility, Sheet, possibilities }
import ./solver { fits_chosen }
import ./threads

// The positions count through the whole night, and are in order.
pub data Hint { rules_out: Possibility, note_positions: List<Size> }

// What a player may rely on in any hint about this night.
pub spec fn is_sound(hint: Hint, night: Puzzle) -> Bool {
  // It's never about the truth.
  hint.rules_out.baby != night.answer(hint.rules_out.question)
    // It points to notes that exist, in order.
    and (every at in hint.note_positions { at < night.notes.size })
    and is_rising(hint.note_positions)
    // **Its notes rule the possibility out,** whichever of the other notes are believed.
    and every history: List<Nursery> {
      if fits_chosen(events_of(night.notes), hint.note_positions, history) {
        hint.rules_out.question.answer(history[night.notes.size]) != hint.rules_out.baby
      }
    }
}

// Picks the possibility that seems to take the fewest notes to rule out.
pub fn find(night: Puzzle, answers: Sheet) -> Hint? {
  // There's a hint until the answers are right.
  claim (result is none) == (answers.verdict(night) is :right)
  claim if result is some(hint) { answers.remains(hint.rules_out) and is_sound(hint, night) }

  events = events_of(night.notes)
  wrong =
    possibilities.filter(each => answers.remains(each) and each.baby != night.answer(each.question))
  target = wrong.min_by(each => fewest_notes(events, fewer => rule_out(events, fewer, each)).size)
    else return none
  chosen =
    fewest_notes(events, fewer => rule_out(events, fewer, target) and not mislead(night, fewer))
  if solver.mornings(events, chosen)
      .any(morning => target.question.answer(morning) == target.baby) {
    panic("the hint's notes don't rule out {target}")
  }

  Hint { rules_out: target, note_positions: chosen }
}

// Drops each note that isn't needed. What's left depends on the order, so this tries both ends.
fn fewest_notes(events: [Event], are_enough: fn([Size]) -> Bool) -> List<Size> {
  claim (every at in result { at < events.size }) and is_rising(result)

  from_evening = drop_in_order(positions(events), are_enough)
  from_morning = drop_in_order(positions(events).reversed(), are_enough)
  fewest = if from_evening.size <= from_morning.size { from_evening } else { from_morning }
  positions(events).filter(at => fewest.has(at))
}

// Dropping one note can free another, so this repeats until none can go.
fn drop_in_order(take chosen: List<Size>, are_enough: fn([Size]) -> Bool) -> List<Size> {
  loop {
    before = copy chosen
    for dropped in before {
      fewer = chosen.filter(at => at != dropped)
      if are_enough(fewer) { chosen = fewer }
    }

    if chosen == before { return chosen }
  }
}

fn rule_out(events: [Event], chosen: [Size], target: Possibility) -> Bool {
  not threads.follow(events, chosen).suspects_for(target.question).has(target.baby)
}

// A player is likely to read a hint as if it were the whole night. "Ada is by the door" may be
// enough to rule her out for the window, but if she's moved afterward, the hint has to show that
// too.
fn mislead(night: Puzzle, chosen: [Size]) -> Bool {
  alone = chosen.sorted().map(at => night.notes[at].event)
  not solver.mornings(alone, positions(alone)).any(
    morning => Question.all.all(question => question.answer(morning) == night.answer(question))
  )
}
