// Writes the word after one of the events, and returns its crib's initial after each of them.
fn trail(events: [Event], word: Word, crib: Crib, at: Size) -> Text {
  entry = Entry { word, crib, at }
  List
    .filled_by(events.size, each => entry.crib_at(events, Size(each)))
    .map(found => if found is some(place) { copy place.name[..1] } else { "-" })
    .join("")
}

test "an entry follows every sure move, forward and backward" {
  moves: List<Event> = [
    :small_talk,
    :swapped(:window, :middle),
    :shifted(:toward_door),
    :swapped(:window, :middle),
    :shifted(:toward_door),
    :shifted(:toward_window),
  ]

  (crib, at) = each((Crib.window, 0), (Crib.door, 2), (Crib.window, 4), (Crib.door, 5))
  expect trail(moves, each(Word.name(:bo), Word.color(:red)), crib, at) == "wmddwd"
}

test "an entry stops at a muddle of its crib, and at no other" {
  events: List<Event> = [:small_talk, :muddled(:window, :door), :small_talk]
  word = each(Word.name(:bo), Word.color(:red))
  expect trail(events, word, :window, 0) == "w--" and trail(events, word, :door, 2) == "-dd"
  expect trail(events, word, :middle, each(0..3)) == "mmm"
}

test "a color stops at a change that names its crib or that color, and a name doesn't" {
  by_crib: List<Event> = [:small_talk, :changed(:in_crib(:door), :blue)]
  expect trail(by_crib, :color(:red), :door, 0) == "d-"
  expect trail(by_crib, :color(:red), :door, 1) == "-d"
  expect trail(by_crib, :color(:blue), :window, 0) == "w-"
  expect trail(by_crib, :color(:red), :window, each(0, 1)) == "ww"

  by_color: List<Event> = [:small_talk, :changed(:wearing(:red), :blue)]
  named = Word.color(each(Color.red, Color.blue))
  expect trail(by_color, named, :door, 0) == "d-" and trail(by_color, named, :door, 1) == "-d"
  expect trail(by_color, :color(:green), :door, each(0, 1)) == "dd"

  expect trail(each(by_crib, by_color), :name(:ada), :door, each(0, 1)) == "dd"
}

test "an entry crosses a note that rules it out" {
  events: List<Event> = [
    :recognized(:in_crib(:door), :bo),
    :mistaken(:in_crib(:door), :ada),
    :spotted(:door, :blue),
  ]
  expect trail(events, each(Word.name(:ada), Word.color(:red)), :door, each(0..3)) == "ddd"
}
