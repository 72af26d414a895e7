import ./samples { short_puzzle }

fn door(baby: Baby) -> Possibility { Possibility { question: :door, baby } }

fn left_at_door(sheet: Sheet) -> List<Baby> { Baby.all.filter(baby => sheet.remains(door(baby))) }

fn sheet_of(answers: [Baby]) -> Sheet {
  var sheet = Sheet()
  for at, baby in answers {
    sheet.choose(Possibility { question: Question.all[at], baby })
  }

  sheet
}

test "crossing out two babies leaves the answer" {
  var sheet = Sheet()
  sheet.toggle(door(:ada))
  expect sheet.answer(:door) is none
  sheet.toggle(door(:cleo))
  expect sheet.answer(:door) == :bo and sheet.answer(:window) is none
  sheet.toggle(door(:ada))
  expect left_at_door(sheet) == [Baby.ada, :bo]
}

test "crossing out the last baby brings the others back" {
  var sheet = Sheet()
  sheet.choose(door(:bo))
  sheet.toggle(door(:bo))
  expect left_at_door(sheet) == [Baby.ada, :cleo]
}

test "a choice can be changed, or taken back" {
  var sheet = Sheet()
  sheet.choose(door(:bo))
  sheet.choose(door(:cleo))
  expect left_at_door(sheet) == [Baby.cleo]
  sheet.choose(door(:cleo))
  expect left_at_door(sheet) == Baby.all
}

test "a sheet is only right if all four answers are" {
  expect sheet_of([:bo, :cleo, :ada]).verdict(short_puzzle()) == :unfinished
  expect sheet_of([:bo, :cleo, :ada, :ada]).verdict(short_puzzle()) == :wrong
  expect sheet_of([:cleo, :bo, :ada, :bo]).verdict(short_puzzle()) == :wrong
  expect sheet_of([:bo, :cleo, :ada, :bo]).verdict(short_puzzle()) == :right
}

type Press = space(Baby) | x(Baby)

// A slow model of one question's marks. `showing` has the names that aren't crossed out, and
// `before_choice` has those that showed before any choice was made, for as long as one stands.
data Marks { showing: Set<Baby> = Set.of(Baby.all), before_choice: Set<Baby>? = none }

fn Marks.after(self, press: Press) -> Marks {
  name = match press {
    :space(baby) | :x(baby) => baby
  }

  alone = Set.of([name])
  match (press, @before_choice) {
    (:space(_), some(before)) if @showing == alone => Marks { showing: before }
    (:space(_), none) if @showing == alone => self
    (:space(_), _) => Marks { showing: alone, before_choice: @before_choice else @showing }
    (:x(_), _) if not @showing.has(name) => Marks { showing: @showing.union(alone) }
    (:x(_), _) => {
      rest = (@before_choice else @showing).difference(alone)
      Marks { showing: if rest.is_empty() { Set.of(Baby.all).difference(alone) } else { rest } }
    }
  }
}

fn expect_marks_of_model(presses: [(Question, Press)]) {
  var sheet = Sheet(), model = List.filled(Question.all.size, Marks {})
  for (question, press) in presses {
    match press {
      :space(baby) => sheet.choose(Possibility { question, baby })
      :x(baby) => sheet.toggle(Possibility { question, baby })
    }

    model[Int(question)] = model[Int(question)].after(press)
    for each in possibilities {
      expect sheet.remains(each) == model[Int(each.question)].showing.has(each.baby)
    }
  }
}

test "any presses of Space and x leave the marks that a slow model does" (
  presses: List<(Question, Press)>,
) {
  expect_marks_of_model(presses)
}

// Three presses reach any crosses with any choice on top, and two more show what the next one left.
test "every five presses on one question leave the marks that the model does" {
  all = Baby.all.flat_map(baby => [Press.space(baby), Press.x(baby)])
  for number in 0..all.size.pow(5) {
    expect_marks_of_model(
      List.filled_by(5, at => (Question.door, all[number / all.size.pow(at) % all.size]))
    )
  }
}
