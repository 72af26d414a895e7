import extra/tui { Frame }
import ./dealer { Level }
import ./events { Event, Sign }
import ./nursery { Baby }
import ./puzzle { Puzzle, Question }
import ./samples { game_with_moves, history_of, long_hint_game, notes_of, restless_1, short_night }
import ./screens {
  Columns, ask_for_long_hint, click, down, end, escape, follow_hints, home, keys_in, notes_on,
  page_down, page_up, pencilled_on, play, render, right_answers, up, wheel_up, words_of,
}

// A note as it should read on the screen.
fn in_full(game: Game, at: Size) -> Text {
  note = game.notes()[at]
  "{at + 1} {wording.clock(note.time)} {note.parent.title} {wording.words(note)}"
}

// Returns the text in the notes' panel, without the breaks where it wraps.
fn panel_text(frame: Frame) -> Text {
  screen = frame.text()
  panel = screen.split_text("╭").last() else panic("the screen is empty")
  (inside, _) = panel.cut_text("╰")
  bare = inside.replace("│", "").replace("┃", "").replace("─", "").replace("*", "")
  bare.words().list().join(" ").replace("- ", "-")
}

// It ends with six of the longest note that there is, which put everybody back.
fn wordy_game() -> Game {
  events = short_night + List.filled(6, Event.shifted(:toward_door))
  var notes = notes_of(events)
  for edit note in notes { note.phrasing = 2 }
  Game(:quiet, 1, Puzzle.new(notes, history_of(events)) catch flaw { panic("it's {flaw}") })
}

// Whether the panel has the whole of this note and of both its neighbors.
fn shows_neighbors(frame: Frame, game: Game, at: Size) -> Bool {
  before = if at == 0 { "Nothing came before." } else { in_full(game, at - 1) }
  after = if at + 1 == game.notes().size { "Then it was morning." } else { in_full(game, at + 1) }
  panel_text(frame).replace(" Just after ", " ").contains("{before} {in_full(game, at)} {after}")
}

// The window never shows the game in fewer than 16 rows. But a long hint takes rows from an open
// note's panel, and a screen this short stands in for that, on any night. It leaves the panel as
// short as the longest hint does, or one row shorter still.
const squeezed_rows = 14

// Opens the first note, steps through the night, and returns the screen at each note.
fn open_each(take game: Game, size: (Int, Int)) -> List<Frame> {
  var session = ui.Session.new(size), frames = List<Frame>()
  game.show_all()
  game.select_row(0)
  for at in 0..game.notes().size {
    session.send_keys(if at == 0 { "\r" } else { down })
    frame = render(edit session, edit game)
    expect panel_text(frame).starts_with("Note {at + 1} of ")
    frames.push(frame)
  }

  frames
}

fn expect_neighbors(game: Game, size: (Int, Int)) {
  for at, frame in open_each(game, size) { expect shows_neighbors(frame, game, at) }
}

test "an open note shows the whole of both neighbors, on a narrow or short screen too" {
  size = each(
    (50, 24),
    (50, 40),
    (64, 22),
    (77, 20),
    (78, 17),
    (80, 20),
    (80, 24),
    (96, squeezed_rows),
    (200, 60),
  )
  expect_neighbors(each(wordy_game(), Game.deal(:sleepless, 1)), size)
}

test "an open note's neighbors fit at every width, whatever the status says" {
  keys = each("", "i", right_answers + "a")
  for columns in 50..=96 {
    var session = ui.Session.new((columns, 24)), played = wordy_game()
    session.send_keys(keys)
    _ = render(edit session, edit played)
    expect_neighbors(played, (columns, 24))
  }
}

test "an open note has two neighbors on each side from 78 by 24 up, and otherwise one" {
  (size, neighbors) =
    each(((78, 24), 2), ((80, 24), 2), ((80, 23), 1), ((96, 23), 1), ((77, 40), 1))
  for at, frame in open_each(restless_1, size) {
    expect notes_on(frame.text()).size == min(at, neighbors) + 1 + min(23 - at, neighbors)
  }
}

test "neighbors that only just fit are shown whole" {
  var game = Game.deal(:sleepless, 0)
  game.select_row(20)
  expect panel_text(play(game, ["\r"], (50, 18))).ends_with(in_full(game, 21))
}

test "Home and End open the first and last notes of the night, whatever the list hides" {
  expect panel_text(play(restless_1, ["s\r", each("", page_down)])).starts_with("Note 12 of 24")
  expect panel_text(play(restless_1, ["s\r", page_down, end])).starts_with("Note 24 of 24")
  expect panel_text(play(restless_1, ["s\r", page_down, end, home])).starts_with("Note 1 of 24")
  expect notes_on(play(restless_1, ["s\r", page_down, end, home, escape]).text()) == [12, 22]
}

test "an open note says to press Page Down just when part of a neighbor is out of sight" (
  level: Level,
  number: Size,
  columns: Columns,
) {
  set_time_limit(120s)
  game = Game.deal(level, number)
  for rows in squeezed_rows..=22 {
    for at, frame in open_each(game, (columns, rows)) {
      expect frame.text().contains("PgDn for more") != shows_neighbors(frame, game, at)
    }
  }
}

// The heights up to the usual one, where the layout is likeliest to be short of room.
type CrampedRows = Int where 16 <= it <= 24

test "Home and End open the night's ends from any note, at any size, and the paging keys stay" (
  level: Level,
  steps: u8,
  columns: Columns,
  rows: CrampedRows,
) {
  set_time_limit(120s)
  var game = Game.deal(level, 1), session = ui.Session.new((columns, rows))
  session.send_keys(each("", "c", "wp", "i") + "\r" + down.repeat(steps % 36))
  _ = render(edit session, edit game)
  (at, last) = (game.bookmark, game.notes().size - 1)
  for (key, expected) in [
    (page_down, at),
    (page_up, at),
    (end, last),
    (page_down, last),
    (home, 0),
  ] {
    session.send_keys(key)
    expect panel_text(render(edit session, edit game)).starts_with("Note {expected + 1} of ")
  }
}

test "on a screen that's too short for the neighbors, Page Down reaches the rest" {
  var game = wordy_game()
  game.select_row(10)
  size = each((50, squeezed_rows + 1), (50, 20), (80, squeezed_rows), (80, 16))
  top = panel_text(play(game, ["\r"], size))
  expect top.contains("PgDn for more ╮ {in_full(game, 9)}")
  expect panel_text(play(game, ["\r", page_down.repeat(9)], size)).ends_with(in_full(game, 11))

  // The next note starts from the top again.
  expect panel_text(play(game, ["\r", page_down, down], size)).contains("╮ {in_full(game, 10)}")

  // Home and End go to another note, and don't scroll this one.
  expect panel_text(play(game, ["\r", page_down, home], size)).starts_with("Note 1 of 14")
  expect panel_text(play(game, ["\r", end], size)).starts_with("Note 14 of 14")
}

test "without the headings, the open note is the one that's highlighted" {
  highlighted = ui.highlighted_text(play(wordy_game(), [down, "\r"], (80, 16))).lines()
  expect highlighted.size == 2 and highlighted[1].starts_with("2  9:40 pm Dad")
}

// What the filter bar offers for each facet, in order.
const offers: List<List<Text>> = [
  ["any", "window", "middle", "door"],
  ["any", "red", "yellow", "green", "blue", "purple"],
  ["any", "9 pm", "10 pm", "11 pm", "12 am", "1 am", "2 am", "3 am", "4 am", "5 am"],
  ["any", "Mom", "Dad"],
]

// Goes by what a player can read of the note.
fn reads_as(game: Game, at: Size, chosen: [Text]) -> Bool {
  words = in_full(game, at).lower_ascii().split_in(ascii_set(" .,:-'!?")).map(word => copy word)
  [crib, sleeper, hour, parent] = chosen else panic("there are four facets")
  (crib == "any" or words.has(crib))
    and (sleeper == "any" or words.has(sleeper))
    and (hour == "any" or hour == "{words[1]} {words[3]}")
    and (parent == "any" or parent.lower_ascii() == words[4])
}

test "the list has just the notes that read as the filter bar says" (
  level: Level,
  turns: List<(Facet, Bool)>,
  is_narrow: Bool,
  starts_from_hint: Bool,
) {
  set_time_limit(120s)
  var game = Game.deal(level, 1), session = ui.Session.new((if is_narrow { 50 } else { 80 }, 130))
  var places = [0; 4]
  if starts_from_hint { session.send_keys("i") }
  for (facet, is_forward) in turns.first_items(12) {
    index = Int(facet)
    session.send_keys((if is_forward { "cshp" } else { "CSHP" })[index..index + 1])
    places[index] = (places[index] + if is_forward { 1 } else { -1 }).floor_mod(offers[index].size)
    chosen = List.filled_by(4, each => offers[each][places[each]])

    screen = render(edit session, edit game).text()
    for at, label in ["[c]rib", "[s]leeper", "[h]our", "[p]arent"] {
      expect screen.contains("{label}: {chosen[at]}")
    }

    numbers = List.filled_by(game.notes().size, at => at + 1)
    expect notes_on(screen) == numbers.filter(number => reads_as(game, number - 1, chosen))
  }
}

test "the least screen has the marks, a hint of 22 notes, and the whole of the selected note" {
  frame = play(long_hint_game, [ask_for_long_hint], (50, 16))
  expect panel_text(frame).contains("Spit-up. Changed the door-crib baby into red.")
  expect words_of(frame).contains("When you see why, cross Cleo out.")
  expect frame.text().lines().count(row => row.contains("Ada") and row.contains("Bo")) >= 4
  expect frame.text().contains("? help")
}

fn expect_whole_pencil(frame: Frame, game: Game) {
  at = if game.selected_row() is some(row) { game.shown()[row] } else { game.notes().size - 1 }
  expect pencilled_on(frame) == Crib.all.map(crib => {
    (baby, sleeper) = (game.pencil.name_in(crib, at), game.pencil.color_in(crib, at))
    "{baby?.title else "?"} in {sleeper?.name else "?"}"
  })

  digits = ["1 Ada", "2 Bo", "3 Cleo", "4 red", "5 yellow", "6 green", "7 blue", "8 purple"]
  screen = frame.text()
  expect digits.all(digit => screen.contains(digit))
  expect Crib.all.all(crib => screen.contains(crib.title))
}

// What every screen from 50 by 16 up has to have, while it shows the list.
fn expect_nothing_cut(frame: Frame, game: Game) {
  (screen, words) = (frame.text(), words_of(frame))
  if game.selected_row() is some(row) {
    expect panel_text(frame).contains(in_full(game, game.shown()[row]))
  }

  (top, _) = screen.cut_text("[c]rib")
  if game.is_pencil_out {
    expect_whole_pencil(frame, game)
  } else {
    expect Question.all.all(question => top.contains(question.title))
    if not game.is_solved() { expect Baby.all.all(baby => top.count(baby.title) == 4) }
  }

  if game.passing_message is some(:refusal(clash)) {
    expect words.contains("╯ You have ")
      and words.contains(" in the {clash.crib.name} crib at note {clash.at + 1}. ")
  } else if game.passing_message is none and game.hint is some(hint) {
    (_, some(status)) = words.cut_text("╯ Note") else panic("there's no hint in {screen}")
    expect status.split_in(ascii_set(" ,")).filter_map(word => word.to_int())
      == hint.note_positions.map(at => at + 1)
    expect status.contains("When you see why, cross {hint.rules_out.baby.title} out.")
  }

  expect screen.contains("[p]arent") and screen.contains("? help")
  expect screen.lines().all(row => row.contains("Which Baby") or not row.contains("…"))
}

// Goes down the whole list, and back up.
fn expect_each_note_whole(take game: Game, size: (Int, Int)) {
  var session = ui.Session.new(size)
  count = game.shown().size
  for keys in List.filled(count, down) + List.filled(count, up) {
    session.send_keys(keys)
    frame = render(edit session, edit game)
    expect_nothing_cut(frame, game)
  }
}

test "the longest notes are whole on the shortest screens, beside a hint of any length" {
  set_time_limit(120s)
  var game = game_with_moves(each(0..=33))
  game.ask_for_hint()
  for size in [(50, 16), (50, 17), (50, 18), (56, 16), (77, 16), (78, 16)] {
    var session = ui.Session.new(size)
    session.send_keys(end)
    session.send_keys(up)
    frame = render(edit session, edit game)
    expect_nothing_cut(frame, game)
  }
}

test "the pencil and the longest notes are whole there too, with or without a refusal" {
  set_time_limit(120s)
  var game = game_with_moves(each(0..=33))
  game.ask_for_hint()
  for size in [(50, 16), (50, 17), (77, 16), (78, 16), (79, 16)] {
    var session = ui.Session.new(size), played = copy game
    for keys in ["w{end}{up}35", "\t5"] {
      session.send_keys(keys)
      frame = render(edit session, edit played)
      expect_nothing_cut(frame, played)
    }

    expect played.passing_message is some(:refusal(_))
  }
}

test "every note is whole on the least screen, beside a long hint or the morning's greeting" {
  var game = copy long_hint_game, session = ui.Session.new((50, 16))
  session.send_keys(each("", ask_for_long_hint + each("", "w35") + escape, follow_hints(8) + "a"))
  _ = render(edit session, edit game)
  expect_each_note_whole(game, (50, 16))
}

type Step = press(u8) | resize(Columns, CrampedRows)

// Each of these ends with the list in sight, as `expect_nothing_cut` needs. So none opens a menu,
// and Enter comes twice.
const keys_back_to_the_list: List<Text> = keys_in("c s h p i ix a w w35 8") + [
  " ",
  up,
  down,
  down.repeat(9),
  end,
  page_down,
  escape,
  "\r\r",
  "\t3",
  wheel_up(row: 9),
  click(row: 9),
]

test "the selected note, the marks and the hint are whole after any keys and any resizing" (
  level: Level,
  number: Size,
  steps: List<Step>,
) {
  set_time_limit(120s)
  var game = Game.deal(level, number), session = ui.Session.new((50, 16))
  for step in steps.first_items(30) {
    match step {
      :press(key) => session.send_keys(keys_back_to_the_list[key % keys_back_to_the_list.size])
      :resize(columns, rows) => session.resize((columns, rows))
    }

    frame = render(edit session, edit game)
    expect_nothing_cut(frame, game)
  }

  expect_each_note_whole(game, (50, 16))
}

test "the selected note stays whole when the list is squeezed around it" {
  set_time_limit(120s)
  (from, to) = each(((80, 24), (50, 16)), ((50, 24), (50, 17)), ((96, 16), (78, 16)))
  var game = copy long_hint_game, session = ui.Session.new(from)
  session.send_keys(each("", ask_for_long_hint + escape), uses_alt: false)
  for keys in List.filled(36, down) + List.filled(36, up) {
    session.resize(from)
    session.send_keys(keys)
    _ = render(edit session, edit game)
    session.resize(to)
    frame = render(edit session, edit game)
    expect_nothing_cut(frame, game)
  }
}

fn every_event() -> List<Event> {
  signs = Crib.all.map(crib => Sign.in_crib(crib)) + Color.all.map(color => Sign.wearing(color))
  var events: List<Event> = [:small_talk, :shifted(:toward_door), :shifted(:toward_window)]
  for sign in signs {
    events.push(:bottle(sign))
    for baby in Baby.all {
      events += [Event.recognized(sign, baby), :mistaken(sign, baby)]
    }

    for color in Color.all { events.push(:changed(sign, color)) }
  }

  for crib in Crib.all {
    for color in Color.all { events.push(:spotted(crib, color)) }
    for other in Crib.all {
      events += [Event.swapped(crib, other), :muddled(crib, other)]
    }
  }

  events
}

// The layout counts on this. The list is 47 columns wide there, and 17 go before the words.
test "at 50 columns, any note in any wording takes three rows at most, or two if it runs on" {
  for event in every_event() {
    for phrasing in 0..14 {
      note = Note { time: 0, parent: :mom, event, phrasing }
      expect rows_of(note, 30) <= 3
      expect tui.wrap([Run { text: "*36 12:00 am Mom {wording.words(note)}" }], 47).size <= 2
    }
  }
}
