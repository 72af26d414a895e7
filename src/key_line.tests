import ./samples { short_game }
import ./screens { play, right_answers, screen_after }

test "the key line doesn't break between a and answer" {
  expect play(short_game, [], (50, 24)).text().contains("a answer")
}

test "at any width, each key is on the same row as its word" {
  (keys, listed) = each(("", for_sheet), ("w", for_pencil), ("{right_answers}a", for_replay))
  for columns in 50..=100 {
    screen = play(short_game, [keys], (columns, 24)).text()
    for (key, action) in listed {
      gives_way = keys == "" and key == "Enter" and 78 <= columns < 88
      expect screen.contains(" {key} {action}") != gives_way
    }
  }
}

test "at 80 by 24 the key line offers w" {
  expect screen_after(short_game, []).lines()[23].contains("w pencil")
  expect screen_after(short_game, ["w"]).lines()[23].contains("w put away")
}
