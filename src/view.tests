import extra/tui { Frame }
import ./dealer { Level }
import ./events { Event }
import ./nursery { Baby, Crib, Nursery }
import ./puzzle { Puzzle }
import ./samples {
  bedtime, history_from, history_of, notes_of, nursery_of, restless_1, short_game, short_night,
  short_puzzle,
}
import ./screens {
  cursor_on, down, end, escape, follow_hints, keys_in, left, moves_within_a_night, notes_on,
  page_down, pencilled_on, play, render, right, right_answers, screen_after, selection_on, up,
}

test "the screen shows the cribs, and each note with its time and its writer" {
  screen = screen_after(short_game, [])
  expect screen.contains(each("Window crib", "Middle crib", "Door crib", "quiet night 1"))
  expect screen.contains(" 1  9:00 pm Mom The one in red is Ada. I'd know that hiccup anywhere.")
  expect screen.contains(" 8  1:40 am Dad Door crib: blue sleeper, both fists in the air.")
}

test "Down goes to the next note" {
  expect selection_on(play(short_game, [down])).starts_with("2  9:40 pm")
}

test "a long night scrolls" {
  expect ui.highlighted_text(play(Game.deal(:sleepless, 1), [end])).contains("36  5:")
}

fn notes_after(game: Game, groups: [Str]) -> List<Int> { notes_on(screen_after(game, groups)) }

test "c, s, h and p narrow the list, and their capitals go backward" {
  expect notes_after(short_game, ["c"]) == [4, 7]
    and screen_after(short_game, ["c"]).contains("[c]rib: window")
  expect notes_after(short_game, ["s"]) == [1, 5]
    and screen_after(short_game, ["s"]).contains("[s]leeper: red")
  expect notes_after(short_game, ["hhh"]) == [4, 5]
    and screen_after(short_game, ["hhh"]).contains("[h]our: 11 pm")
  expect notes_after(short_game, ["P"]) == [2, 4, 6, 8]
    and screen_after(short_game, ["P"]).contains("[p]arent: Dad")
  expect notes_after(short_game, ["cP"]) == [4]
    and screen_after(short_game, ["cP"]).contains("1 of 8 notes")
}

test "a filter that matches nothing says so, and the keys still work" {
  expect screen_after(short_game, ["cs"]).contains("Nobody wrote about that.")
  expect notes_after(short_game, ["cs", down, escape]).size == 8
}

test "Esc shows every note again, and stays on the same one" {
  expect selection_on(play(short_game, ["c", down, escape])).starts_with("7 ")
  expect selection_on(play(short_game, [down, "c", escape])).starts_with("2 ")
}

test "an open note shows its real neighbors, even those that the filter hides" {
  expect notes_after(short_game, ["c\r"]) == [2, 3, 4, 5, 6]
    and screen_after(short_game, ["c\r"]).contains("Note 4 of 8")
}

test "an open note steps through the night, and stops at each end" {
  expect notes_after(short_game, ["c\r", down]) == [3, 4, 5, 6, 7]
  expect notes_after(short_game, ["\r", up]) == [1, 2, 3]
  expect screen_after(short_game, ["\r", up]).contains("Nothing came before.")
  expect notes_after(short_game, [end, "\r", down]) == [6, 7, 8]
  expect screen_after(short_game, [end, "\r", down]).contains("Then it was morning.")
}

test "closing a note goes back to the narrowed list" {
  expect notes_after(short_game, ["c\r", each(escape, "\r")]) == [4, 7]
  expect selection_on(play(short_game, ["\r", down, down, escape])).starts_with("3 ")
}

test "there's nothing to open in an empty list" {
  expect screen_after(short_game, ["cs\r"]).contains("Nobody wrote about that.")
}

test "the arrows and Tab move along the names, and go around at the ends" {
  expect cursor_on(play(short_game, [])) == "Ada" and cursor_on(play(short_game, [right])) == "Bo"
  expect cursor_on(play(short_game, [left])) == "Cleo"
    and cursor_on(play(short_game, [left, right])) == "Ada"
  expect screen_after(short_game, ["\t "])
    .replace(" ", "")
    .contains("│AdaBoCleo││[Ada]×Bo×Cleo││AdaBoCleo│")
}

test "x crosses a name out, and brings it back" {
  expect screen_after(short_game, ["x"]).contains("×Ada")
    and screen_after(short_game, ["x"]).count("×") == 1
  expect not screen_after(short_game, ["xx"]).contains("×")
}

test "a hint lists its notes, whatever the filter was, and says what they rule out" {
  keys = [each("", "cs", "\r"), "i"]
  expect notes_after(short_game, keys) == [2, 4] and cursor_on(play(short_game, keys)) == "Ada"
  expect screen_after(short_game, keys).contains("Notes 2 and 4 rule out Ada for the window crib.")
}

test "a hint's notes keep their stars in the whole list" {
  expect notes_after(short_game, ["i", escape]).size == 8
    and screen_after(short_game, ["i", escape]).count("*") == 2
  expect notes_after(short_game, ["ic"]) == [4, 7]
    and screen_after(short_game, ["ic"]).contains("*4 ")
}

test "a hint lasts until its possibility is crossed out" {
  expect screen_after(short_game, ["ii"]) == screen_after(short_game, ["i"])
  expect screen_after(short_game, ["i\tx"]).contains("rule out Ada for the window crib")
  expect notes_after(short_game, ["ix"]).size == 8
    and not screen_after(short_game, ["ix"]).contains("rule out")
  expect not screen_after(short_game, ["i{right} "]).contains("rule out")
}

test "hints alone get a player to the morning" {
  expect screen_after(short_game, [follow_hints(8), "i"]).contains("Good morning!")
}

// Returns the row under the cribs, without its spaces.
fn names_after(game: Game, groups: [Str]) -> Text {
  screen_after(game, groups).lines()[4].replace(" ", "")
}

test "a solved night shows the morning, and replays as the player goes back through the notes" {
  morning = "│Boinyellow││Cleoingreen││Adainblue││Bo│"
  expect names_after(short_game, [each("", "c", "\r"), right_answers, "a"]) == morning
  expect names_after(short_game, [right_answers, "a", up.repeat(7)])
    == "│Adainred││Boinyellow││Cleoingreen││Bo│"
  expect names_after(short_game, [right_answers, "a\r", up.repeat(4)])
    == "│Boinyellow││Adainred││Cleoingreen││Bo│"
  expect names_after(short_game, [right_answers, "acs"]) == morning
}

test "a solved night stays solved" {
  expect screen_after(short_game, [right_answers, "a", "x ia"])
    == screen_after(short_game, [right_answers, "a"])
}

test "the help fits on the screen, and leaves the game as it was" {
  expect screen_after(short_game, ["?"]).contains("Ada, Bo and Cleo")
    and screen_after(short_game, ["?"]).contains("or quit.")
  expect screen_after(short_game, ["cx", down, "?", "x ", each(escape, "?", "\r")])
    == screen_after(short_game, ["cx", down])
}

test "n asks before it leaves a night" {
  expect screen_after(short_game, ["cxn"]).contains("Another night?")
  expect screen_after(short_game, ["cxn", "x ", escape]) == screen_after(short_game, ["cx"])
}

test "another night starts afresh, at the level that's chosen" {
  screen = screen_after(short_game, ["cxi", "n3"])
  expect screen.contains("sleepless night") and screen.contains("Last night's 36 notes")
  expect not screen.contains("×") and not screen.contains("*")
}

test "the level and number in the title are enough to play a night again" {
  var game = copy short_game, session = ui.Session.new((80, 24))
  level = each(Level.all)
  session.send_keys("n{Int(level) + 1}")
  title = render(edit session, edit game).text().lines()[0]
  (_, some(digits)) = title.cut_text("{level.name} night ") else panic("the title is {title}")
  number = Size(digits.trim().to_int() else panic("the title is {title}"))
  expect game.notes() == dealer.deal(level, number).notes
}

test "the night in the README is still restless night 1" {
  screen = play(restless_1, [], (96, 40)).text()
  expect screen.contains(" 6 11:07 pm Mom The one in blue is Ada. I'd know that hiccup anywhere.")
  expect screen.contains("12  1:21 am Mom Changed the one in blue into red. Don't ask.")
  expect screen.contains("22  5:10 am Dad The one in red has gone sideways in the window crib.")
  expect screen.contains("23  5:33 am Dad Swapped window and door, on a hunch about drafts.")
}

test "q quits from anywhere" {
  var game = copy short_game, session = ui.Session.new((80, 24))
  session.send_keys(each("", "?", "n", "\r", "i", "{right_answers}a") + "q")
  _ = render(edit session, edit game)
  expect session.has_quit()
}

test "a narrow screen cuts nothing off" {
  keys = each("", "S", "{down}\r", "i", "n", "{right_answers}a")
  screen = play(short_game, [keys], (each(50, 64, 77, 78), 24)).text()
  expect screen.contains("Early bottle") and not screen.contains("…")
}

// These reach every page, even the menus and a random night, since a test for panics needn't know
// which game it's in.
const keys_to_every_page: List<Text> = keys_in("c s h p C H x a i n w 2 4 ?")
  + [up, down, right, left, end, page_down, " ", "\t", "\r", escape, right_answers]

test "no keys panic, on a screen of any size" (keys: List<u8>, columns: u8, rows: u8) {
  groups = keys.first_items(40).map(key => keys_to_every_page[key % keys_to_every_page.size])
  frame = play(short_game, groups, (Int(columns), Int(rows)))
  expect columns < 50 or rows < 24 or frame.text().contains("Which Baby Was That")
}

// Makes the same moves in both games, and returns each pair of screens until one game is solved.
fn side_by_side(
  take one: Game,
  take other: Game,
  moves: [Text],
  size: (Int, Int),
) -> List<(Frame, Frame)> {
  var sessions = [ui.Session.new(size), ui.Session.new(size)], pairs = List<(Frame, Frame)>()
  for keys in [""] + moves {
    for edit session in sessions { session.send_keys(keys) }
    pair = (render(edit sessions[0], edit one), render(edit sessions[1], edit other))
    if one.is_solved() or other.is_solved() { break }
    pairs.push(pair)
  }

  pairs
}

fn game_of(events: [Event], take history: List<Nursery>) -> Game {
  var notes = notes_of(events)
  for edit note in notes { note.phrasing = 3 }  // With this one, no note that has a name wraps.
  Game(:quiet, 1, Puzzle.new(notes, history) catch flaw { panic("it's {flaw}") })
}

test "an unsolved night looks the same whatever really happened" (
  choices: List<u8>,
  is_narrow: Bool,
) {
  set_time_limit(120s)

  // Both nights begin with a muddle. In the second it was no swap, and two sleepers differ.
  events = [Event.muddled(:window, :door)] + short_night
  swapped = [bedtime().swapped(:window, :door)] + history_of(short_night)
  start = nursery_of([:ada, :bo, :cleo], [:red, :purple, :yellow], :bo)
  not_swapped = [start] + history_from(start, short_night)

  moves =
    choices.first_items(40).map(choice => moves_within_a_night[choice % moves_within_a_night.size])
  size = (if is_narrow { 50 } else { 80 }, 24)
  for (one, other) in side_by_side(
    game_of(events, swapped),
    game_of(events, not_swapped),
    moves,
    size,
  ) {
    expect one.runs() == other.runs()
  }
}

// Leaves out the rows of the notes that name a baby.
fn without_names(frame: Frame) -> List<List<Run>> {
  frame.runs().filter(row => not row.map(run => run.text).join("").contains("! So "))
}

// The second is the short night with other names, so all four of its answers differ.
fn games_with_other_answers() -> (Game, Game) {
  renamed = [Event.recognized(:wearing(:red), :bo), :recognized(:in_crib(:middle), :cleo)]
    + short_night[2..]
  start = nursery_of([:bo, :cleo, :ada], [:red, :yellow, :green], :cleo)
  (game_of(short_night, history_of(short_night)), game_of(renamed, history_from(start, renamed)))
}

// The test above can't see an answer leak, since the same notes always have the same answers.
test "without a hint, only the notes' words tell one set of answers from another" (
  choices: List<u8>,
  is_narrow: Bool,
) {
  set_time_limit(120s)

  (first, second) = games_with_other_answers()
  allowed = moves_within_a_night.filter(keys => keys != "i")

  // The sheet may start out right for just the first night, which mustn't show before `a`.
  moves = [each("", right_answers)]
    + choices.first_items(40).map(choice => allowed[choice % allowed.size])
  for (one, other) in side_by_side(first, second, moves, (if is_narrow { 77 } else { 80 }, 24)) {
    expect without_names(one) == without_names(other)
  }
}

// Every entry is tried at every note, on top of those that were accepted before it.
test "the pencil treats a right entry just as it does a wrong one" {
  set_time_limit(120s)
  (first, second) = games_with_other_answers()
  var moves: List<Text> = ["w"]
  for _ in short_night {
    for _ in Crib.all { moves += keys_in("1 2 3 4 5 6 7 8") + [right] }

    moves.push(down)
  }

  pairs = side_by_side(first, second, moves, (80, 24))
  expect pairs.any(pair => pair.0.text().contains("You have"))
  for (one, other) in pairs { expect without_names(one) == without_names(other) }
}

test "the third name is filled in alike for right names and wrong ones" {
  (first, second) = games_with_other_answers()
  (one, other) = each(("1", "2"), ("1", "3"), ("2", "1"), ("2", "3"), ("3", "1"), ("3", "2"))
  moves = ["w" + each("", end), copy one, copy right, copy other]
  pairs = side_by_side(first, second, moves, (80, 24))
  expect pencilled_on(pairs[moves.size].0).all(reading => not reading.starts_with("?"))
  for pair in pairs { expect without_names(pair.0) == without_names(pair.1) }
}

test "the title has the whole of the night's number, however long it is" {
  number = min(Int(10).pow(each(0..=17)), Size.largest())
  game = Game(each(Level.all), number, short_puzzle())
  expect play(game, [], (50, 16)).text().lines()[0].ends_with(" {game.level.name} night {number}")
}
