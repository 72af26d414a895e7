import ./nursery { Baby }
import ./samples { restless_1, short_game }
import ./screens {
  down, end, escape, home, keys_to_choose, page_down, page_up, render, right, screen_after, up,
}

// Which of the window crib's three names aren't crossed out.
fn names_left(groups: [Str]) -> List<Bool> {
  screen = screen_after(short_game, groups)
  Baby.all.map(baby => not screen.contains("×{baby.title}"))
}

// Each sentence that the help has about marking a name needs its meaning here. `crosses` and then
// `choice` are the keys that came earlier, and each comes back around to the first name.
fn is_true(sentence: Str, key: Str, at: Size, crosses: Str, choice: Str) -> Bool {
  (under, before) = (names_left([crosses]), names_left([crosses, choice]))
  after = names_left([crosses, choice, right.repeat(at), key])
  alone = List.filled_by(3, each => each == at)
  is_chosen = not choice.is_empty() and before == alone
  match sentence {
    "Choose that name" => is_chosen or after == alone
    "On the chosen name, it takes the choice back, and your crosses are as they were" =>
      not is_chosen or after == under
    "Cross it out, or bring it back" => before == alone
      or after == List.filled_by(3, each => if each == at { not before[at] } else { before[each] })
    "That ends any choice" => not is_chosen
      or under == alone
      or after == List.filled_by(3, each => each != at and under[each])
    "If no name would be left, the other two come back" =>
      before != alone or under != alone or after == List.filled_by(3, each => each != at)
    else => panic("no test says what this means: {sentence}")
  }
}

test "Space and x do what the help says, whatever has been crossed out or chosen" {
  (key, name) = each((" ", "Space"), ("x", "x"))
  (_, action) =
    help_rows.first_where(row => row.0.words().has(name)) else panic("{name} has no help")
  at = each(0..3)
  crosses = [each("", "x"), each("", "x"), each("", "x")].join(right) + right.repeat(10)
  choice = each("", keys_to_choose([each(Baby.all)]) + "\t\t\t")
  for sentence in action.trim_suffix(".").split_text(". ") {
    expect is_true(sentence, key, at, crosses, choice)
  }
}

// The keys on the help's first row: each one's name there, its bytes, and whether it goes to a
// later note.
const keys_through_the_notes: List<(Text, Text, Bool)> = [
  ("↑", up, false),
  ("↓", down, true),
  ("Home", home, false),
  ("End", end, true),
  ("PgUp", page_up, false),
  ("PgDn", page_down, true),
]

test "a key moves through the notes, open or not, unless the help says that it scrolls" {
  (arrows, action) = help_rows[0]
  (name, key, goes_later) = each(keys_through_the_notes)
  sentence = "{arrows} {action}".split_text(". ")
      .first_where(each => each.split_in(ascii_set(" ,.")).has(name))
    else panic("{name} has no help")

  var game = copy restless_1, session = ui.Session.new(each((80, 24), (50, 16)))
  game.select_row(11)
  session.send_keys(each("", "\r") + key)
  _ = render(edit session, edit game)
  at = game.current_note()
  if game.is_open and sentence.contains("scroll") {
    expect at == 11
  } else {
    expect if goes_later { at > 11 } else { at < 11 }
  }
}

test "each help is whole at 80 by 24" {
  (opening, introduction, actions) =
    each(("?", rules, help_rows), ("w?", pencil_rules, pencil_help_rows))
  shown = screen_after(short_game, [opening]).replace("│", " ").words().list().join(" ")
  written = "{introduction} {actions.map(((key, action)) => "{key} {action}").join(" ")}"
  expect shown.contains(written.words().list().join(" "))
}

test "the help mentions w, and explains the pencil only while it's out" {
  expect screen_after(short_game, [each("?", "ww?")]).contains("w        Take out the pencil")
  expect screen_after(short_game, ["w?"]).contains("The pencil · Esc goes back")
}

test "the pencil's help says that the third name is filled in" {
  expect screen_after(short_game, ["w?"]).contains("the third is filled in")
}

test "the pencil's help leaves the pencil out, and what it wrote as it was" {
  expect screen_after(short_game, ["w1?", "12w{right}a", each(escape, "?", "\r")])
    == screen_after(short_game, ["w1"])
}
