// These tests all play restless night 1.
import extra/tui { Frame }
import ./samples { restless_1 }
import ./screens {
  ctrl_a, cursor_on, down, end, escape, home, keys_in, left, notes_on, page_down, pencilled_on,
  play, render, right, right_answers, screen_after, selection_on, up, wheel_down, words_of,
}

const blank = "? in ?"

// The keys that select this note in the whole list.
fn note(number: Size) -> Text { home + down.repeat(number - 1) }

// That a crib reads this way from the first of these notes to the last.
type Stretch = (Crib, Size, Size, Text)

// Goes through every note, on a wide screen and a narrow one. Any crib that's left out is blank.
fn expect_whole_night(groups: [Str], stretches: [Stretch]) {
  for size in [(80, 24), (50, 16)] {
    var game = copy restless_1, session = ui.Session.new(size)
    for keys in groups + [home] { session.send_keys(keys, uses_alt: false) }
    _ = render(edit session, edit game)
    for number in 1..=game.notes().size {
      var expected = List.filled(3, copy blank)
      for (crib, first, last, text) in stretches {
        if first <= number <= last { expected[Int(crib)] = text }
      }

      expect pencilled_on(render(edit session, edit game)) == expected
      session.send_keys(down)
    }
  }
}

test "a name and a color each go as far as they can" {
  expect_whole_night(
    ["w", note(9), "35"],
    [(:window, 7, 12, "Cleo in yellow"), (:window, 13, 13, "Cleo in ?")],
  )
}

// The route of the baby who is in neither muddle, and so can be followed all night.
fn long_thread(name: Str, color: Str = "?") -> List<Stretch> {
  text = "{name} in {color}"
  [
    (:middle, 1, 2, "{name} in ?"),  // A color stops at the change in note 3.
    (:middle, 3, 3, text),
    (:door, 4, 14, text),
    (:middle, 15, 20, text),
    (:door, 21, 22, text),
    (:window, 23, 24, text),
  ]
}

test "an entry can be replaced or rubbed out wherever it shows" {
  bo = "w{note(10)}{left}28"
  ada = "{note(24)}{right}1"
  expect_whole_night([bo], long_thread("Bo", "purple"))
  expect_whole_night([bo, ada], long_thread("Ada", "purple"))
  expect_whole_night([bo, ada, note(1), right, "1"], long_thread("?", "purple"))
}

test "an entry goes through the notes that the list hides, and an empty list shows the morning" {
  expect notes_on(screen_after(restless_1, ["wssss"])) == [6, 12, 13, 18]
  opened = "wssss{down.repeat(3)}37\r"
  for number in 18..=24 {
    expect pencilled_on(play(restless_1, [opened, down.repeat(number - 18)])) == match number {
      18..=20 => ["Cleo in blue", blank, blank]
      21..=23 => [blank, "Cleo in blue", blank]
      else => [blank, "Cleo in ?", blank]
    }
  }

  emptied = play(restless_1, [opened, down.repeat(each(0, 6)), escape, "h"])
  expect emptied.text().contains("Nobody wrote about that.")
  expect pencilled_on(emptied) == [blank, "Cleo in ?", blank]
}

test "the pencil writes at the selected note of a narrowed list, or else in the morning" {
  expect_whole_night(["wssss1", escape], [(:window, 1, 6, "Ada in ?")])
  expect_whole_night(["wssssh{right}4", escape], [(:middle, 24, 24, "? in red")])
}

test "Esc stays at the note that I've just pencilled at, but not at one that narrowing chose" {
  expect selection_on(play(restless_1, ["s", escape])).starts_with("1 ")

  written = "s{escape}sw1{escape}"
  expect screen_after(restless_1, [written]).contains("Last night's 24 notes")
  expect selection_on(play(restless_1, [written])).starts_with("12 ")
  expect pencilled_on(play(restless_1, [written])) == ["Ada in ?", blank, blank]

  expect screen_after(restless_1, [written, "ssssh"]).contains("Nobody wrote about that.")
  expect selection_on(play(restless_1, [written, "ssssh2", escape])).starts_with("24 ")
  expect pencilled_on(play(restless_1, [written, "ssssh2", escape])) == ["Bo in ?", blank, blank]
}

test "after writing on an empty list, I'm back on my note as soon as it's listed" {
  widened = "sssshw2H"
  expect notes_on(screen_after(restless_1, [widened])) == [6, 12, 13, 18]
  expect selection_on(play(restless_1, [widened])).starts_with("18 ")
  expect pencilled_on(play(restless_1, [widened])) == [blank, "Bo in ?", blank]

  expect selection_on(play(restless_1, [widened, escape])).starts_with("24 ")
  expect pencilled_on(play(restless_1, [widened, escape])) == ["Bo in ?", blank, blank]
}

test "so I am after writing at an open note that the list hides" {
  written = "ws\r{end}2"
  expect screen_after(restless_1, [written]).contains("Note 24 of 24")
  expect pencilled_on(play(restless_1, [written])) == ["Bo in ?", blank, blank]

  closed = play(restless_1, [written, escape])
  expect notes_on(closed.text()) == [12, 22] and selection_on(closed).starts_with("22 ")
  expect pencilled_on(closed) == [blank, blank, "Bo in ?"]
  expect selection_on(play(restless_1, [written, escape, escape])).starts_with("24 ")
}

// The ways to come to a note: by narrowing, a hint, opening, moving or widening. Tab changes the
// crib. Each leaves the pencil out.
const ways_to_a_note: List<Text> = keys_in("c s h p C S H iw") + ["\r", "\t", down, escape]

// The cribs have entries to begin with, so that a digit may write, replace, rub out or be refused.
test "however I came to a note, writing there keeps my place, and a refusal doesn't" {
  set_time_limit(120s)
  var game = copy restless_1, session = ui.Session.new((80, 24))
  for keys in ["w{note(9)}35{right}1", each(ways_to_a_note), each(ways_to_a_note)] {
    session.send_keys(keys)
  }

  _ = render(edit session, edit game)

  // The first Esc may only close a note.
  (digit, widen) = (each("1", "3", "5"), escape + escape)
  expected = if play(game, [digit]).text().contains("You have") {
    play(game, [widen])
  } else {
    play(game, [digit, widen, note(game.current_note() + 1)])
  }

  expect ui.highlighted_text(play(game, [digit, widen])) == ui.highlighted_text(expected)
}

test "a wrong entry is accepted in silence, and leaves the marks and the hint alone" {
  wrong = "w{note(9)}1"
  expect_whole_night([wrong], [(:window, 7, 13, "Ada in ?")])
  expect screen_after(restless_1, [wrong]).lines()[6..]
    == screen_after(restless_1, ["w", note(9)]).lines()[6..]
  expect play(restless_1, [wrong, " xw"]).runs() == play(restless_1, [note(9)]).runs()

  hinted = wrong + " xw2wi"
  (_, some(hint)) =
    words_of(play(restless_1, ["i"])).cut_text("╯ Note") else panic("there's no hint")
  advice = hint.cut_text("out.").0
  expect screen_after(restless_1, [hinted]).lines()[..6]
    == screen_after(restless_1, ["i"]).lines()[..6]
  expect words_of(play(restless_1, [hinted])).contains(advice)

  back = play(restless_1, [hinted, "w", escape, note(9)])
  expect words_of(back).contains(advice) and pencilled_on(back) == ["Ada in ?", blank, blank]
}

test "a puts the pencil away and answers, and then w does nothing until another night" {
  solved = "w{note(10)}{left}28w{right_answers}wa"
  expect screen_after(restless_1, [solved])
    .contains("Good morning! That's everyone, without a hint.")
  expect pencilled_on(play(restless_1, [solved]))
    == ["Bo in purple", "Cleo in yellow", "Ada in red"]
  expect play(restless_1, [solved, each("w", "w1")]).runs() == play(restless_1, [solved]).runs()

  fresh = screen_after(restless_1, [solved, "n2"])
  expect fresh.lines()[4].replace(" ", "") == "│AdaBoCleo│".repeat(4)
  expect_whole_night([solved, "n2w"], [])
}

test "another night starts with the pencil away, and its menu's digits write nothing" {
  expect screen_after(restless_1, ["w1", "n2"]).contains("Early bottle")
  expect_whole_night(["w{right}1", "n2w"], [])
  expect play(restless_1, ["w", "n4w", escape]).runs() == play(restless_1, ["w"]).runs()
}

test "a and i put the pencil away, and then do what they would have done" {
  (marks, key) = (each("", "x", " \t \t \t \t", right_answers), each("a", "i"))
  expect play(restless_1, [marks, "w3", key]).runs() == play(restless_1, [marks, key]).runs()
}

test "the arrows and Tab move the highlight, and go around at the ends" {
  (keys, expected) = each(
    ("", "Ada in ?"),
    (right, "Bo in ?"),
    ("\t", "Bo in ?"),
    (left, "Cleo in ?"),
    ("\t\t\t", "Ada in ?"),
    (left + right, "Ada in ?"),
  )
  frame = play(restless_1, ["w1\t2\t\t", keys], (each(50, 80), 24))
  expect cursor_on(frame) == expected
}

test "both cursors keep their places, and digits write nothing while the pencil is away" {
  expect play(restless_1, [right, "w", left, "w"]).runs() == play(restless_1, [right]).runs()
  expect play(restless_1, ["w", left, "3w", right, "12345678w"]).runs()
    == play(restless_1, ["w", left, "3"]).runs()
}

test "marking the sheet leaves the pencil alone, and writing leaves the marks alone" {
  keys = "w{note(9)}35wx{right}  w"
  expect pencilled_on(play(restless_1, [keys])) == ["Cleo in yellow", blank, blank]
  expect screen_after(restless_1, [keys, "w"]).lines()[4].replace(" ", "")
    == "│×AdaBoCleo│" + "│AdaBoCleo│".repeat(3)
}

test "each digit writes what the screen says that it does" {
  (digit, word) = each(
    ("1", "Ada"),
    ("2", "Bo"),
    ("3", "Cleo"),
    ("4", "red"),
    ("5", "yellow"),
    ("6", "green"),
    ("7", "blue"),
    ("8", "purple"),
  )
  frame = play(restless_1, ["w", digit], (each(50, 77, 78, 96), 24))
  expect frame.text().contains("{digit} {word}")
  expect pencilled_on(frame)[0] == if digit <= "3" { "{word} in ?" } else { "? in {word}" }
}

// Returns the refusal in the status, without its full stop.
fn refusal_after(groups: [Str]) -> Text? {
  rest = try screen_after(restless_1, groups).cut_text(" You have ").1
  "You have {rest.cut_text(".\n").0}"
}

const cleo_twice = "w{note(9)}3{right}3"

test "a name can't be in two cribs, and the refusal gives the nearest clash" {
  expect refusal_after([cleo_twice]) == "You have Cleo in the window crib at note 9"

  late = "{cleo_twice}{note(24)}{left}23"
  expect refusal_after([late]) == "You have Cleo in the window crib at note 13"
  expect pencilled_on(play(restless_1, [late])) == ["Bo in ?", blank, blank]

  early = "{late}{note(1)}{right}3"
  expect refusal_after([early]) == "You have Cleo in the window crib at note 7"
  expect refusal_after([early, down]) is none
}

test "a crib can't have two colors" {
  blue = "w{note(11)}{right}7"
  expect_whole_night([blue], [(:middle, 7, 11, "? in blue")])
  expect refusal_after([blue, note(13), "6"]) == "You have blue in the middle crib at note 11"
  expect refusal_after([blue, note(13), "64"]) is none
  expect_whole_night(
    [blue, note(13), "64"],
    [(:middle, 7, 11, "? in blue"), (:middle, 12, 13, "? in red")],
  )
}

test "a color stays if the one that would replace it is refused" {
  keys = "w{note(9)}5{right}75"
  expect refusal_after([keys]) == "You have yellow in the window crib at note 9"
  expect pencilled_on(play(restless_1, [keys, each("", note(7))]))
    == ["? in yellow", "? in blue", blank]
}

test "after any key a refusal is gone, and has left no trace" {
  key = each(" ", "x", "z", "9", "1", "w", "a", "i", "?", "n", "c", "\r", "\t", ctrl_a, escape, up)
  size = each((80, 24), (50, 16))
  expect play(restless_1, [cleo_twice, key], size).runs()
    == play(restless_1, [cleo_twice.trim_suffix("3"), key], size).runs()
}

test "a key that puts one refusal away can bring another" {
  expect refusal_after([cleo_twice, "3"]) == "You have Cleo in the window crib at note 9"
  expect refusal_after(["w{note(9)}35{right}3", "5"])
    == "You have yellow in the window crib at note 9"
}

test "a refusal stays when the mouse moves the list" {
  expect refusal_after([cleo_twice, wheel_down(row: 12)]) == refusal_after([cleo_twice])
}

test "a refusal covers a hint's words for one key, and moves nothing else" {
  (before, size) = ("iw3{right}", each((80, 24), (50, 16)))
  (hinted, refused) = (play(restless_1, [before], size), play(restless_1, [before, "3"], size))
  expect words_of(hinted).contains("When you see why") and words_of(refused).contains("You have")
  expect refused.text().cut_text(" You have").0 == hinted.text().cut_text(" Note").0
  expect play(restless_1, [before, "3 "], size).runs() == hinted.runs()
}

// Cleo by the window and Ada in the middle, at note 9. That leaves Bo, who crosses both muddles.
const two_names = "w{note(9)}3{right}1"
const cleo_at_9: Stretch = (:window, 7, 13, "Cleo in ?")
const ada_at_9: Stretch = (:middle, 7, 13, "Ada in ?")

const cleo_at_18: List<Stretch> = [(:window, 14, 20, "Cleo in ?"), (:middle, 21, 24, "Cleo in ?")]

const ada_at_18: List<Stretch> = [
  (:middle, 14, 14, "Ada in ?"),
  (:door, 15, 20, "Ada in ?"),
  (:window, 21, 22, "Ada in ?"),
  (:door, 23, 24, "Ada in ?"),
]

test "the third name is filled in, and may go further than the other two" {
  expect_whole_night([two_names], long_thread("Bo") + [cleo_at_9, ada_at_9])
  expect cursor_on(play(restless_1, [two_names])) == "Ada in ?"
}

test "a third name looks just as if the player had written it" {
  rewritten = "{right}22{left}"
  size = each((80, 24), (50, 16))
  expect play(restless_1, [two_names], size).runs()
    == play(restless_1, [two_names, rewritten], size).runs()
}

test "a third name counts as one of the two at another note, and marks nothing" {
  keys = "{two_names}{note(18)}{left}3"
  expect_whole_night([keys], long_thread("Bo") + [cleo_at_9, ada_at_9] + cleo_at_18 + ada_at_18)
  expect play(restless_1, [keys, "w"]).runs() == play(restless_1, [note(18)]).runs()
}

test "a third name's own digit rubs it out everywhere, and a color doesn't bring it back" {
  rubbed_out = "{two_names}{note(24)}{left}2"
  expect_whole_night([rubbed_out], [cleo_at_9, ada_at_9])
  expect pencilled_on(play(restless_1, [rubbed_out, note(9), left, "8"]))
    == ["Cleo in ?", "Ada in ?", "? in purple"]
}

test "a third name can be in the way" {
  refused = "{two_names}{note(18)}{left}2"
  expect refusal_after([refused]) == "You have Bo in the middle crib at note 18"
  expect pencilled_on(play(restless_1, [refused])) == [blank, "Bo in ?", blank]
}

test "a third name stays if the name that would replace it is refused" {
  (digit, refusal) = each(
    ("1", "You have Ada in the middle crib at note 9"),
    ("13", "You have Cleo in the window crib at note 9"),
  )
  keys = [two_names, right, digit]
  expect refusal_after(keys) == refusal
  expect pencilled_on(play(restless_1, keys)) == ["Cleo in ?", "Ada in ?", "Bo in ?"]
}

test "a name can be corrected once its third is filled in" {
  slipped = "w{note(9)}3{right}2"
  refused = "{slipped}{left}2"
  expect refusal_after([refused]) == "You have Bo in the middle crib at note 9"
  expect_whole_night([refused], long_thread("Ada") + [cleo_at_9, (:middle, 7, 13, "Bo in ?")])

  corrected = "{refused}{right}1"
  expect refusal_after([corrected]) is none
  expect_whole_night([corrected], long_thread("Bo") + [cleo_at_9, ada_at_9])
}

test "correcting a name takes away the third names that came from it, even at other notes" {
  keys = "{two_names}{note(18)}{left}3{note(9)}{right}2"
  expect refusal_after([keys]) is none
  expect_whole_night(
    [keys],
    long_thread("Ada") + [cleo_at_9, (:middle, 7, 13, "Bo in ?")] + cleo_at_18,
  )
}

test "a correction is refused by a third name that would stay, and then every name stays" {
  keys = "w{note(18)}3{left}1{note(9)}{right}3"
  expect refusal_after([keys, "2"]) == "You have Bo in the door crib at note 9"
  expect_whole_night(
    [keys, each("", "2")],
    long_thread("Bo") + [cleo_at_9, ada_at_9] + cleo_at_18 + ada_at_18,
  )
}

const two_apart = "w{note(9)}3{note(24)}2{note(9)}"

test "a name in place of another brings the third, but moving or a refused entry doesn't" {
  expect pencilled_on(play(restless_1, [two_apart, each("", "2", "{right}3")]))
    == ["Cleo in ?", blank, "Bo in ?"]
  expect_whole_night(
    [two_apart, "1"],
    long_thread("Bo") + [(:window, 7, 13, "Ada in ?"), (:middle, 7, 13, "Cleo in ?")],
  )
}

test "two wrong names bring a third, in silence" {
  wrong = "w{note(9)}1{right}2"
  expect_whole_night(
    [wrong],
    long_thread("Cleo") + [(:window, 7, 13, "Ada in ?"), (:middle, 7, 13, "Bo in ?")],
  )
  expect screen_after(restless_1, [wrong]).lines()[6..]
    == screen_after(restless_1, ["w", note(9)]).lines()[6..]
}

test "if the list is empty, the third name is the morning's" {
  morning = "wssssh28{right}35"
  expect screen_after(restless_1, [morning]).contains("Nobody wrote about that.")
  expect pencilled_on(play(restless_1, [morning])) == ["Bo in purple", "Cleo in yellow", "Ada in ?"]
  expect pencilled_on(play(restless_1, [morning, escape, note(14)]))
    == ["Cleo in ?", "Ada in ?", "Bo in purple"]
}

test "one third name doesn't bring another" {
  expect_whole_night(
    ["w{note(18)}3{note(9)}3{right}1"],
    long_thread("Bo") + [cleo_at_9, ada_at_9] + cleo_at_18,
  )
}

test "a third name that would be in two cribs at another note is left out, in silence" {
  keys = "w2{note(9)}3{right}1"
  expect_whole_night([keys], [(:window, 1, 6, "Bo in ?"), cleo_at_9, ada_at_9])
  expect refusal_after([keys]) is none
}

// In the last two, the names were wrong, and so was Cleo by the door.
test "a third name goes when a name that it came from is rubbed out" {
  expect_whole_night([two_names, "1"], [cleo_at_9])
  expect_whole_night([two_names, left, "3"], [ada_at_9])
  expect_whole_night(["w{note(9)}1{right}2", "2{left}1"], [])
  expect_whole_night(["w{note(9)}1{right}2", "2{left}3"], [cleo_at_9])
}

test "a third name takes with it any that came from it, and two don't keep each other" {
  keys = "{two_names}{note(18)}{left}3"
  expect_whole_night([keys, right, "2"], [cleo_at_9, ada_at_9] + cleo_at_18)
  expect_whole_night([keys, note(9), "3"], [ada_at_9] + cleo_at_18)
}

test "a third name stays if two names at another note still leave it" {
  keys = "w{note(18)}3{note(9)}3{right}1{note(18)}{right}1"
  expect_whole_night(
    [keys, note(9), right, "3"],
    long_thread("Bo") + [ada_at_9] + cleo_at_18 + ada_at_18,
  )
}

test "a third name that the player rubs out and writes again is the player's own" {
  expect_whole_night([two_names, right, "22", left, "1"], long_thread("Bo") + [cleo_at_9])
}

test "filling in a name leaves the marks and the hint alone" {
  before = "x{right} i{escape}{note(9)}"
  expect pencilled_on(play(restless_1, [before, two_names]))[2] == "Bo in ?"
  expect play(restless_1, [before, two_names, "w"]).runs() == play(restless_1, [before]).runs()
}

// Returns each row of the notes' panel, with its place on the screen.
fn notes_panel(frame: Frame) -> List<(Int, Text)> {
  rows = frame.text().lines()
  is_top = rows.map(row => row.starts_with("╭") and not row.contains("Window crib"))
  first = is_top.find(true) else panic("there are no notes")
  last = rows.find_last_where(row => row.starts_with("╰")) else panic("the notes have no end")
  List.filled_by(last + 1 - first, at => (first + at, copy rows[first + at]))
}

test "browsing is the same with the pencil out, and the notes stay put, at any width" {
  set_time_limit(120s)
  (earlier, later) = each(("", page_down), ("", "c{down}\r{down}"), ("i", escape))
  rows = each(16, 18, 24)
  for columns in 50..=96 {
    expect notes_panel(play(restless_1, [earlier, "w", later], (columns, rows)))
      == notes_panel(play(restless_1, [earlier, later], (columns, rows)))
  }
}
