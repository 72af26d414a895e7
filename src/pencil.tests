import random
import ./dealer { Level }
import ./notes { Note, events_of }
import ./wording

fn entry(word: Word, crib: Crib, at: Size) -> Entry { Entry { word, crib, at } }

fn clash_at(place: Entry) -> Clash { Clash { word: place.word, crib: place.crib, at: place.at } }

fn pencil_with(events: [Event], written: [Entry]) -> Pencil {
  var pencil = Pencil(copy events)
  for each in written { expect pencil.write_or_rub_out(each) is none }
  pencil
}

test "the third name is filled in, but no color is, by elimination or after a change" {
  pencil = pencil_with(
    [:small_talk, :changed(:in_crib(:window), :blue)],
    [
      entry(:name(:ada), :window, 0),
      entry(:name(:bo), :middle, 0),
      entry(:color(:red), :window, 0),
      entry(:color(:green), :middle, 0),
    ],
  )
  expect pencil.name_in(:window, 1) == :ada and pencil.name_in(:door, each(0, 1)) == :cleo
  expect pencil.color_in(:door, each(0, 1)) is none
  expect pencil.color_in(:window, 0) == :red and pencil.color_in(:window, 1) is none
}

test "a color that replaces another goes as far as its own rules say" {
  var pencil =
    pencil_with([:small_talk, :changed(:wearing(:red), :blue)], [entry(:color(:green), :door, 1)])
  expect pencil.write_or_rub_out(entry(:color(:red), :door, 0)) is none
  expect pencil.color_in(:door, 0) == :red and pencil.color_in(:door, 1) is none
  expect pencil.write_or_rub_out(entry(:color(:yellow), :door, 0)) is none
  expect pencil.color_in(:door, each(0, 1)) == :yellow
}

test "of two clashes that are as near, a refusal gives the earlier" {
  muddle = Event.muddled(:window, :middle)
  var pencil = pencil_with(
    [:small_talk, muddle, muddle],
    [entry(:name(:ada), :window, 2), entry(:name(:ada), :middle, 0)],
  )
  expect pencil.write_or_rub_out(entry(:name(:ada), :door, 1))
    == Clash { word: :name(:ada), crib: :middle, at: 0 }
}

// Green in the middle would meet both red there and green in another crib, at the first note only.
test "of two clashes at one note, a refusal gives the one nearer the window" {
  side = each(Crib.window, Crib.door)
  (red, green) = (entry(:color(:red), :middle, 0), entry(:color(:green), side, 0))
  var pencil = pencil_with(
    [:small_talk, :changed(:in_crib(side), :red)],
    if each(true, false) { [red, green] } else { [green, red] },
  )
  expect pencil.write_or_rub_out(entry(:color(:green), :middle, 1))
    == clash_at(if side is :window { green } else { red })
}

// A slow model, which reads the notes as English and copies each entry out as a player would on
// paper. A copy is every place where one entry shows.
type Paper {
  notes: List<Note>,
  copies: List<List<Entry>> = [],
  // The copies that the game made.
  third_names: List<List<Entry>> = [],
}

// Takes a word's crib just before the note, and returns its crib just after.
fn carried_over(note: Note, word: Word, crib: Crib) -> Crib? {
  text = wording.words(note).lower_ascii()
  said = text.split_in(ascii_set(" .,:-'!?")).map(each => copy each)
  cribs = said.filter_map(each => Crib.from_name(each))
  if cribs.size == 6 {
    return cribs.chunks(2).first_where(pair => pair[0] == crib).map(pair => pair[1])
  }

  if cribs.size == 2 and cribs.has(crib) {
    is_unsure = said.any(each => each is "may" | "maybe" | "might" | "idea")
    return if is_unsure { none } else { cribs.first_where(each => each != crib) }
  }

  is_change = said.has("into") or said.has("leak")
  if is_change and word is :color(sleeper) and (cribs.has(crib) or said.has(sleeper.name)) {
    return none
  }

  crib
}

fn Paper.copied_out(self, written: Entry) -> List<Entry> {
  var places: List<Entry> = [written]
  word = written.word
  for at in written.at + 1..@notes.size {
    crib = carried_over(@notes[at], word, places[places.size - 1].crib) else break
    places.push(entry(word, crib, at))
  }

  for at in reverse 0..written.at {
    crib = Crib.all.first_where(each => carried_over(@notes[at + 1], word, each) == places[0].crib)
      else break
    places.insert(0, entry(word, crib, at))
  }

  places
}

fn is_color(word: Word) -> Bool { word is :color(_) }

fn Paper.has(self, place: Entry) -> Bool { @copies.any(places => places.has(place)) }

// Adds the entry's copy in place of any of its kind, unless something else is in its way.
fn Paper.copy_in(edit self, written: Entry) -> Clash? {
  others = @copies.filter(
    places => not places.any(
      each => each.at == written.at
        and each.crib == written.crib
        and is_color(each.word) == is_color(written.word)
    )
  )
  (showing, wanted) = (others.flat_map(places => places), @copied_out(written))
  for distance in 0..@notes.size {
    for at in [written.at - distance, written.at + distance] {
      mine = wanted.first_where(each => each.at == at) else continue
      for crib in Crib.all {
        for each in showing.filter(place => place.at == at and place.crib == crib) {
          if crib != mine.crib and each.word == mine.word { return clash_at(each) }
          if crib == mine.crib and is_color(each.word) and is_color(mine.word) {
            return clash_at(each)
          }
        }
      }
    }
  }

  @copies = others + [wanted]
  none
}

fn Paper.rub_out(edit self, place: Entry) {
  @copies.retain(places => not places.has(place))
  @redo_third_names()
}

// Rubs out all the third names, and copies back each that has two other names beside it somewhere.
fn Paper.redo_third_names(edit self) {
  var waiting = @third_names.filter(places => @copies.has(places))
  @copies.retain(places => not waiting.has(places))
  @third_names = []
  for _ in 0..waiting.size {
    names = @copies.flat_map(places => places).filter(each => not is_color(each.word))
    back =
      waiting.filter(places => places.any(place => names.count(each => each.at == place.at) == 2))
    waiting.retain(places => not back.has(places))
    @copies += back
    @third_names += back
  }
}

// The player looks along the note, and tries the last baby in the last crib.
fn Paper.try_third_name(edit self, at: Size) {
  names =
    @copies.flat_map(places => places).filter(each => each.at == at and not is_color(each.word))
  if names.size != 2 { return }
  for baby in Baby.all {
    for crib in Crib.all {
      if names.all(each => each.word != :name(baby) and each.crib != crib) {
        third = entry(:name(baby), crib, at)
        if @copy_in(third) is none { @third_names.push(@copied_out(third)) }
      }
    }
  }
}

// All that one digit does. To replace a name, the player rubs it out and then writes the new one,
// on a spare sheet.
fn Paper.press_digit(edit self, written: Entry) -> Clash? {
  if @has(written) {
    @rub_out(written)
    return none
  }

  if is_color(written.word) { return @copy_in(written) }
  var spare = copy self
  for baby in Baby.all {
    earlier = entry(:name(baby), written.crib, written.at)
    if @has(earlier) { spare.rub_out(earlier) }
  }

  if spare.copy_in(written) is some(clash) { return clash }
  spare.try_third_name(written.at)
  self = spare
  none
}

fn all_shown(pencil: Pencil) -> Set<Entry> {
  var shown = Set<Entry>()
  for at in 0..pencil.events.size {
    for crib in Crib.all {
      if pencil.name_in(crib, at) is some(baby) { shown.add(entry(:name(baby), crib, at)) }
      if pencil.color_in(crib, at) is some(color) { shown.add(entry(:color(color), crib, at)) }
    }
  }

  shown
}

const all_words: List<Word> =
  Baby.all.map(baby => Word.name(baby)) + Color.all.map(color => Word.color(color))

fn random_entry(words: [Word], pencil: Pencil, edit rng: random.Rng) -> Entry {
  entry(words[rng.below(words.size)], Crib.all[rng.below(3)], rng.below(pencil.events.size))
}

// Writes each entry that `next` gives, with the pencil and on paper, and returns the pencil. Ties
// and double clashes need a crowded page, so it writes a good many.
fn expect_same_as_paper(notes: [Note], next: fn(Pencil) -> Entry) -> Pencil {
  var pencil = Pencil(events_of(notes)), paper = Paper { notes: copy notes }
  for _ in 0..80 {
    written = next(pencil)
    expect pencil.write_or_rub_out(written) == paper.press_digit(written)
    expect all_shown(pencil) == Set.of(paper.copies.flat_map(places => places))
  }

  pencil
}

test "any writing shows and refuses just what the slow model does" (
  level: Level,
  number: Size,
  seed: Size,
) {
  set_time_limit(120s)
  var rng = random.new(seed)
  _ = expect_same_as_paper(
    dealer.deal(level, number).notes,
    page => random_entry(all_words, page, edit rng),
  )
}

// Three quarters of these are names, and a third of the time one that shows is rubbed out.
test "third names come and go as in the slow model, and none outlasts the player's own" (
  level: Level,
  number: Size,
  seed: Size,
) {
  set_time_limit(120s)
  var rng = random.new(seed)
  var pencil = expect_same_as_paper(dealer.deal(level, number).notes, page => {
    showing = all_shown(page).keys()
    if rng.below(3) == 0 and not showing.is_empty() {
      showing[rng.below(showing.size)]
    } else {
      random_entry(all_words[..4], page, edit rng)
    }
  })

  for each in copy pencil.written { expect pencil.write_or_rub_out(each) is none }
  expect all_shown(pencil).is_empty()
}

// The page fills up with names, and then each is replaced by each of the other two.
test "replacing a name gives just what rubbing it out and then writing the new one does" (
  level: Level,
  number: Size,
  seed: Size,
) {
  set_time_limit(120s)
  night = dealer.deal(level, number)
  var pencil = Pencil(events_of(night.notes)), rng = random.new(seed)
  for _ in 0..20 {
    at = rng.below(night.notes.size)
    _ = pencil.write_or_rub_out(entry(all_words[rng.below(3)], Crib.all[rng.below(3)], at))
    for crib in Crib.all {
      earlier = pencil.name_in(crib, at) else continue
      for baby in Baby.all.filter(each => each != earlier) {
        var at_once = copy pencil, in_steps = copy pencil
        expect in_steps.write_or_rub_out(entry(:name(earlier), crib, at)) is none
        refusal = in_steps.write_or_rub_out(entry(:name(baby), crib, at))
        expect at_once.write_or_rub_out(entry(:name(baby), crib, at)) == refusal
        expect at_once == if refusal is none { in_steps } else { pencil }
      }
    }
  }
}
