// A night that's fit to play: its notes are true, and they settle every question.
import ./events { positions }
import ./notes { Note, events_of }
import ./nursery { Baby, Nursery }
import ./sheet { Sheet }
import ./solver { fits }

pub table Question | title: Str {
  window           | "Window crib"
  middle           | "Middle crib"
  door             | "Door crib"
  bottle           | "Early bottle"
}

pub fn Question.answer(self, morning: Nursery) -> Baby {
  match self {
    :window => morning.window.baby
    :middle => morning.middle.baby
    :door => morning.door.baby
    :bottle => morning.bottle
  }
}

// `history` is what really happened: the nursery at bedtime, and then after each note. It's
// private, so that nothing can show it to a player who hasn't solved the night.
pub type Puzzle { pub readonly notes: List<Note>, history: List<Nursery> }
  // **Every note is true.**
  claim fits(events_of(@notes), @history)
  // **One answer.** However else the notes could be true, the answers would be the same.
  claim every other: List<Nursery>, question: Question {
    if fits(events_of(@notes), other) {
      question.answer(other[@notes.size]) == question.answer(@history[@notes.size])
    }
  }

pub type Flaw = untrue | unsettled

// This is the only way to make a Puzzle.
pub fn Puzzle.new(take notes: List<Note>, take history: List<Nursery>) -> Puzzle {
  events = events_of(notes)
  if history.size != events.size + 1 { fail Flaw.untrue }
  for at, event in events {
    if not event.outcomes(history[at]).has(history[at + 1]) { fail Flaw.untrue }
  }

  truth = history[notes.size]
  if not solver.mornings(events, positions(events))
      .all(morning => have_same_answers(morning, truth)) {
    fail Flaw.unsettled
  }

  Puzzle { notes, history }
}

fn have_same_answers(one: Nursery, other: Nursery) -> Bool {
  Question.all.all(question => question.answer(one) == question.answer(other))
}

pub fn Puzzle.answer(self, question: Question) -> Baby { question.answer(@history[@notes.size]) }

// **The answers tell nothing that the notes don't.**
pub proof fn answers_go_by_the_notes(one: Puzzle, other: Puzzle, question: Question) {
  require one.notes == other.notes

  claim one.answer(question) == other.answer(question)
}

// What really happened, for claims. The program can't call this.
pub spec fn Puzzle.truth(self) -> [Nursery] { @history }

// Returns the nursery as it really was after this many notes.
pub fn Puzzle.nursery_after(self, count: Size, solved: Sheet) -> Nursery {
  // **What really happened stays hidden** from any caller whose sheet isn't right.
  proved require solved.verdict(self) is :right
  claim result == @truth()[count]

  @history[count]
}
