import ./samples { notes_of, short_night }
import ./wording

fn shown(filter: Filter) -> List<Size> { filter.apply(notes_of(short_night)) }

test "each facet narrows the notes" {
  expect shown(Filter {}) == [0, 1, 2, 3, 4, 5, 6, 7]
  expect shown(Filter { crib: :door }) == [5, 7]
  expect shown(Filter { sleeper: :red }) == [0, 4]
  expect shown(Filter { hour: 2 }) == [3, 4]
  expect shown(Filter { parent: :dad }) == [1, 3, 5, 7]
}

test "a note has to match every facet" {
  expect shown(Filter { crib: :window, parent: :mom }) == [6]
  expect shown(Filter { crib: :window, sleeper: :blue }).is_empty()
}

test "a note matches a crib or a color just when its words have it" (note: Note) {
  sentence = wording.words(note).lower_ascii()
  words = sentence.split_in(ascii_set(" .,:-'!?")).list()
  for crib in Crib.all { expect Filter { crib }.matches(note) == words.has(crib.name) }
  for sleeper in Color.all {
    expect Filter { sleeper }.matches(note) == words.has(sleeper.name)
  }
}

test "every minute of the night is filed under the hour that its clock shows" {
  hours: List<Text> = ["9 pm", "10 pm", "11 pm", "12 am", "1 am", "2 am", "3 am", "4 am", "5 am"]
  for time in 0..540 {
    note = Note { time, parent: :mom, event: :small_talk }
    clock = wording.clock(time)
    for hour, name in hours {
      expect Filter { hour }.matches(note)
        == (clock.replace(":{(time % 60).zero_pad(2)}", "") == name)
    }
  }
}

test "a facet turns through its choices, and back to any" {
  var filter = Filter {}, seen = List<Crib?>()
  for _ in 0..4 {
    filter.turn(:crib, true)
    seen.push(filter.crib)
  }

  expect seen == [some(Crib.window), some(Crib.middle), some(Crib.door), none]
}

test "turning back undoes a turn" (filter: Filter, facet: Facet, is_forward: Bool) {
  var turned = copy filter
  turned.turn(facet, is_forward)
  expect turned != filter
  turned.turn(facet, not is_forward)
  expect turned == filter
}
