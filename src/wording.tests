import ./dealer { Level }
import ./events { Event }

fn words_for(event: Event, phrasing: Size) -> Text {
  words(Note { time: 0, parent: :mom, event, phrasing })
}

// Returns the cribs, colors and names in a sentence, in order.
fn clues_in(sentence: Str) -> List<Text> {
  clues = "window middle door red yellow green blue purple ada bo cleo".words().list()
  lower = sentence.lower_ascii()
  lower.split_in(ascii_set(" .,:-'!?")).filter(word => clues.has(word)).map(word => copy word)
}

test "a note names what its event does, and nothing else" {
  phrasing = each(0..14)
  expect clues_in(words_for(:recognized(:wearing(:red), :bo), phrasing)) == ["red", "bo"]
  expect clues_in(words_for(:mistaken(:in_crib(:door), :ada), phrasing)) == ["door", "ada"]
  expect clues_in(words_for(:spotted(:middle, :green), phrasing)).sorted() == ["green", "middle"]
  expect clues_in(words_for(:bottle(:wearing(:purple)), phrasing)) == ["purple"]
  expect clues_in(words_for(:changed(:wearing(:blue), :yellow), phrasing)) == ["blue", "yellow"]
  expect clues_in(words_for(:swapped(:window, :door), phrasing)) == ["window", "door"]
  expect clues_in(words_for(:muddled(:middle, :door), phrasing)) == ["middle", "door"]
  expect clues_in(words_for(:small_talk, phrasing)).is_empty()
}

test "a shift spells out each baby's move" {
  phrasing = each(0..3)
  expect words_for(:shifted(:toward_door), phrasing)
    .ends_with("window to middle, middle to door, door to window.")
  expect words_for(:shifted(:toward_window), phrasing)
    .ends_with("door to middle, middle to window, window to door.")
}

test "a note starts with a capital" {
  expect words_for(:mistaken(:wearing(:red), :bo), 0) == "The one in red isn't Bo. Wrong eyebrows."
}

test "no night has the same sentence twice" (level: Level, number: Size) {
  notes = dealer.deal(level, number).notes
  expect Set.of(notes.map(note => words(note))).size == notes.size
}

expect [0, 125, 179, 180, 245, 539].map(time => clock(time))
  == ["9:00 pm", "11:05 pm", "11:59 pm", "12:00 am", "1:05 am", "5:59 am"]
