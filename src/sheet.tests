import ./samples { short_puzzle }

fn door(baby: Baby) -> Possibility { Possibility { question: :door, baby } }

fn left_at_door(sheet: Sheet) -> List<Baby> { Baby.all.filter(baby => sheet.remains(door(baby))) }

fn sheet_of(answers: [Baby]) -> Sheet {
  var sheet = Sheet()
  for at, baby in answers {
    sheet.choose(Possibility { question: Question.all[at], baby })
  }

  sheet
}

test "crossing out two babies leaves the answer" {
  var sheet = Sheet()
  sheet.toggle(door(:ada))
  expect sheet.answer(:door) is none
  sheet.toggle(door(:cleo))
  expect sheet.answer(:door) == :bo and sheet.answer(:window) is none
  sheet.toggle(door(:ada))
  expect left_at_door(sheet) == [Baby.ada, :bo]
}

test "crossing out the last baby brings the others back" {
  var sheet = Sheet()
  sheet.choose(door(:bo))
  sheet.toggle(door(:bo))
  expect left_at_door(sheet) == [Baby.ada, :cleo]
}

test "a choice can be changed, or taken back" {
  var sheet = Sheet()
  sheet.choose(door(:bo))
  sheet.choose(door(:cleo))
  expect left_at_door(sheet) == [Baby.cleo]
  sheet.choose(door(:cleo))
  expect left_at_door(sheet) == Baby.all
}

test "a sheet is only right if all four answers are" {
  expect sheet_of([:bo, :cleo, :ada]).verdict(short_puzzle()) == :unfinished
  expect sheet_of([:bo, :cleo, :ada, :ada]).verdict(short_puzzle()) == :wrong
  expect sheet_of([:cleo, :bo, :ada, :bo]).verdict(short_puzzle()) == :wrong
  expect sheet_of([:bo, :cleo, :ada, :bo]).verdict(short_puzzle()) == :right
}
