import ./game { Game }
import ./samples { short_puzzle }
import ./screens { play, right }

fn screen_after(groups: [Str]) -> Text { play(Game(:quiet, 1, short_puzzle()), groups).text() }

test "the help doesn't call it an undo when taking a choice back loses a cross" {
  keeps_the_cross = screen_after(["x", right, "  "]).contains("×Ada")
  expect keeps_the_cross or not screen_after(["?"]).contains("undo")
}
