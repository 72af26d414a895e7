// The player's answer sheet, on which possibilities are crossed out until one is left for each
// question.
import ./nursery { Baby }
import ./puzzle { Puzzle, Question }

// That this baby is the answer to this question.
pub data Possibility { question: Question, baby: Baby }

// They're in the order that the screen has them.
pub const possibilities: List<Possibility> =
  Question.all.flat_map(question => Baby.all.map(baby => Possibility { question, baby }))

pub type Sheet { crossed_out: Set<Possibility> = Set() }
  // Each question always has somebody left.
  claim every question: Question {
    any baby in Baby.all { not @crossed_out.has(Possibility { question, baby }) }
  }

pub fn Sheet.new() -> Sheet { Sheet {} }

pub fn Sheet.remains(self, possibility: Possibility) -> Bool { not @crossed_out.has(possibility) }

// Returns the player's answer, which is the only baby left.
pub fn Sheet.answer(self, question: Question) -> Baby? {
  claim every chosen: Baby {
    (result == some(chosen))
      == every baby: Baby { @remains(Possibility { question, baby }) == (baby == chosen) }
  }

  ada = @remains(Possibility { question, baby: :ada })
  bo = @remains(Possibility { question, baby: :bo })
  cleo = @remains(Possibility { question, baby: :cleo })
  match (ada, bo, cleo) {
    (true, false, false) => :ada
    (false, true, false) => :bo
    (false, false, true) => :cleo
    else => none
  }
}

// Crosses the possibility out, or brings it back. Crossing out the last one brings the others back.
pub fn Sheet.toggle(edit self, possibility: Possibility) {
  claim @remains(possibility) != (old self).remains(possibility)

  spec was_last = (old self).answer(possibility.question) == some(possibility.baby)
  claim every other: Possibility {
    if other != possibility {
      @remains(other)
        == ((old self).remains(other) or (was_last and other.question == possibility.question))
    }
  }

  if not @remains(possibility) {
    _ = @crossed_out.swap_remove(possibility)
    return
  }

  if @answer(possibility.question) is not none { @reopen(possibility.question) }
  @crossed_out.add(possibility)
}

// Crosses out the question's other babies. Choosing the same one again brings them back.
pub fn Sheet.choose(edit self, possibility: Possibility) {
  // The other questions are left alone, even for the same baby.
  claim every other: Possibility {
    @remains(other)
      == if other.question != possibility.question {
        (old self).remains(other)
      } else {
        other == possibility or (old self).answer(other.question) == some(possibility.baby)
      }
  }

  Possibility { question, baby } = possibility
  was_chosen = @answer(question) == some(baby)
  @reopen(question)
  if was_chosen { return }
  for other in Baby.all {
    if other != baby { @crossed_out.add(Possibility { question, baby: other }) }
  }
}

fn Sheet.reopen(edit self, question: Question) {
  @crossed_out.retain(possibility => possibility.question != question)
}

pub type Verdict = unfinished | wrong | right

pub fn Sheet.verdict(self, night: Puzzle) -> Verdict {
  // The sheet is right just when the truth is all that's left on it.
  claim (result is :right) == every question: Question, baby: Baby {
    @remains(Possibility { question, baby }) == (baby == night.answer(question))
  }

  claim (result is :unfinished) == any question in Question.all { @answer(question) is none }

  if Question.all.any(question => @answer(question) is none) { return :unfinished }
  if Question.all.all(question => @answer(question) == some(night.answer(question))) {
    :right
  } else {
    :wrong
  }
}
