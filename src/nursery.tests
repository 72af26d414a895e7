const ada = Occupant { baby: :ada, sleeper: :red }
const bo = Occupant { baby: :bo, sleeper: :yellow }
const cleo = Occupant { baby: :cleo, sleeper: :green }

fn bedtime() -> Nursery { Nursery.of(ada, bo, cleo, :bo) else panic("they all differ") }

test "a baby or a sleeper can't be in two cribs" {
  expect Nursery.of(ada, bo, Occupant { baby: :ada, sleeper: :blue }, :bo) is none
  expect Nursery.of(ada, bo, Occupant { baby: :cleo, sleeper: :yellow }, :bo) is none
}

test "babies take their sleepers with them" {
  expect some(bedtime().swapped(:window, :door)) == Nursery.of(cleo, bo, ada, :bo)
}

test "a baby can only be changed into a sleeper that nobody has on" {
  in_blue = Occupant { baby: :bo, sleeper: :blue }
  expect bedtime().changed(:middle, :blue) == Nursery.of(ada, in_blue, cleo, :bo)
  expect bedtime().changed(:middle, each(Color.red, Color.yellow, Color.green)) is none
}
