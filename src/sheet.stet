// The player's answer sheet, on which possibilities are crossed out until one is left for each
// question.
import ./nursery { Baby }
import ./puzzle { Puzzle, Question }

// That this baby is the answer to this question.
pub data Possibility { question: Question, baby: Baby }

// They're in the order that the screen has them.
pub const possibilities: List<Possibility> =
  Question.all.flat_map(question => Baby.all.map(baby => Possibility { question, baby }))

// A choice lies on top of its question's crosses, and hides them until it's taken back.
pub type Sheet { crossed_out: Set<Possibility> = Set(), choices: Map<Question, Baby> = Map() }
  // Each question's crosses leave somebody, so any choice can be taken back.
  claim every question: Question {
    any baby in Baby.all { not @crossed_out.has(Possibility { question, baby }) }
  }

pub fn Sheet.new() -> Sheet { Sheet {} }

// Goes by the marks that show, where a choice crosses out the other two names.
pub fn Sheet.remains(self, possibility: Possibility) -> Bool {
  chosen = @choices.get(possibility.question) else return not @crossed_out.has(possibility)
  possibility.baby == chosen
}

// **Each question always has a name left.**
pub proof fn a_name_is_left(sheet: Sheet, question: Question) {
  claim any baby in Baby.all { sheet.remains(Possibility { question, baby }) }
}

// Whether the two sheets have the same crosses, whatever choices lie on top of them.
pub spec fn have_same_crosses(one: Sheet, other: Sheet) -> Bool {
  identical(one.crossed_out, other.crossed_out)
}

// Whether every other question has the same marks on both sheets, even under a choice.
pub spec fn differ_only_in(question: Question, one: Sheet, other: Sheet) -> Bool {
  every each: Possibility {
    if each.question != question {
      one.remains(each) == other.remains(each)
        and one.crossed_out.has(each) == other.crossed_out.has(each)
        and one.choices.get(each.question) == other.choices.get(each.question)
    }
  }
}

// Returns the player's answer, which is the only baby left.
pub fn Sheet.answer(self, question: Question) -> Baby? {
  claim every chosen: Baby {
    (result == some(chosen))
      == every baby: Baby { @remains(Possibility { question, baby }) == (baby == chosen) }
  }

  ada = @remains(Possibility { question, baby: :ada })
  bo = @remains(Possibility { question, baby: :bo })
  cleo = @remains(Possibility { question, baby: :cleo })
  match (ada, bo, cleo) {
    (true, false, false) => :ada
    (false, true, false) => :bo
    (false, false, true) => :cleo
    else => none
  }
}

// Crosses the possibility out, or brings it back, and ends any choice for its question.
pub fn Sheet.toggle(edit self, possibility: Possibility) {
  claim @remains(possibility) != (old self).remains(possibility)
  claim not @choices.has(possibility.question)
  claim differ_only_in(possibility.question, self, old self)

  // Bringing a name back leaves the other two as they showed. Crossing one out leaves them as they
  // were under any choice, unless no name would be left, and then both come back.
  spec rivals =
    possibilities.filter(each => each.question == possibility.question and each != possibility)
  claim every rival in rivals {
    @remains(rival)
      == if @remains(possibility) {
        (old self).remains(rival)
      } else {
        not (old @crossed_out).has(rival) or every each in rivals { (old @crossed_out).has(each) }
      }
  }

  question = possibility.question
  was_showing = @remains(possibility)
  choice = @choices.swap_remove(question)
  if was_showing {
    if @answer(question) == some(possibility.baby) { @reopen(question) }
    @crossed_out.add(possibility)
    return
  }

  if choice is some(chosen) {
    @reopen(question)
    for baby in Baby.all {
      if baby != chosen { @crossed_out.add(Possibility { question, baby }) }
    }
  }

  _ = @crossed_out.swap_remove(possibility)
}

// Chooses the possibility, even if it's crossed out. Choosing it again takes the choice back.
pub fn Sheet.choose(edit self, possibility: Possibility) {
  // **Choosing never changes a cross.**
  claim have_same_crosses(self, old self)
  claim differ_only_in(possibility.question, self, old self)

  // Just that name shows, or else just what the crosses leave.
  spec was_chosen = (old @choices).get(possibility.question) == some(possibility.baby)
  claim @choices.has(possibility.question) != was_chosen
  claim every each: Possibility {
    if each.question == possibility.question {
      @remains(each) == if was_chosen { not @crossed_out.has(each) } else { each == possibility }
    }
  }

  Possibility { question, baby } = possibility
  if @choices.get(question) == some(baby) {
    _ = @choices.swap_remove(question)
  } else {
    @choices[question] = baby
  }
}

fn Sheet.reopen(edit self, question: Question) {
  @crossed_out.retain(possibility => possibility.question != question)
}

pub type Verdict = unfinished | wrong | right

pub fn Sheet.verdict(self, night: Puzzle) -> Verdict {
  // The sheet is right just when the truth is all that's left on it.
  claim (result is :right) == every question: Question, baby: Baby {
    @remains(Possibility { question, baby }) == (baby == night.answer(question))
  }

  claim (result is :unfinished) == any question in Question.all { @answer(question) is none }

  if Question.all.any(question => @answer(question) is none) { return :unfinished }
  if Question.all.all(question => @answer(question) == some(night.answer(question))) {
    :right
  } else {
    :wrong
  }
}
