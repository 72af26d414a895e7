import ./game { Game }
import ./nursery { Baby }
import ./samples { short_puzzle }
import ./screens { play, right }

fn screen_after(groups: [Str]) -> Text { play(Game(:quiet, 1, short_puzzle()), groups).text() }

test "the help doesn't call it an undo when taking a choice back loses a cross" {
  keeps_the_cross = screen_after(["x", right, "  "]).contains("×Ada")
  expect keeps_the_cross or not screen_after(["?"]).contains("undo")
}

// Which of the window crib's three names aren't crossed out.
fn names_left(groups: [Str]) -> List<Bool> {
  screen = screen_after(groups)
  Baby.all.map(baby => not screen.contains("×{baby.title}"))
}

// Each sentence that the help has about marking a name needs its meaning here.
fn is_true(sentence: Str, key: Str, at: Size, earlier: Str) -> Bool {
  (before, after) = (names_left([earlier]), names_left([earlier, key]))
  alone = List.filled_by(3, each => each == at)
  match sentence {
    "Choose that name" => before == alone or after == alone
    "If it's the only one left, all three come back" => before != alone or not after.has(false)
    "Cross it out, or bring it back" => before == alone
      or after == List.filled_by(3, each => if each == at { not before[at] } else { before[each] })
    "Crossing out the only one left brings the others back" =>
      before != alone or after == List.filled_by(3, each => each != at)
    else => panic("no test says what this means: {sentence}")
  }
}

test "Space and x do what the help says, whatever has been crossed out" {
  (key, name) = each((" ", "Space"), ("x", "x"))
  (_, action) = keys.first_where(row => row.0.words().has(name)) else panic("{name} has no help")
  at = each(0..3)

  // This crosses out any of the names, goes around to the first, and then moves to one.
  earlier = [each("", "x"), each("", "x"), each("", "x")].join(right) + right.repeat(10 + at)
  for sentence in action.trim_suffix(".").split_text(". ") {
    expect is_true(sentence, key, at, earlier)
  }
}
