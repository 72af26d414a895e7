// Narrows the notes. It goes by what a note says and never by what really happened, so that it
// can't give anything away.
import ./events { Event, Sign, allows }
import ./notes { Note, Parent, hours_in_night, is_rising }
import ./nursery { Color, Crib, Nursery }

// Hours since 9 pm.
pub type Hour = Int where 0 <= it < hours_in_night

pub data Filter {
  crib: Crib? = none,
  sleeper: Color? = none,
  hour: Hour? = none,
  parent: Parent? = none,
}

pub type Facet = crib | sleeper | hour | parent

// What the player asked for. It's written apart from `matches`, so that one slip can't change both.
pub spec fn is_wanted(filter: Filter, note: Note) -> Bool {
  (if filter.crib is some(crib) { names_crib(note.event, crib) })
    and (if filter.sleeper is some(sleeper) { names_sleeper(note.event, sleeper) })
    and (if filter.hour is some(hour) { hour * 60 <= note.time <= hour * 60 + 59 })
    and (if filter.parent is some(parent) { note.parent == parent })
}

spec fn names_crib(event: Event, crib: Crib) -> Bool {
  match event {
    :recognized(who, _) | :mistaken(who, _) | :bottle(who) | :changed(who, _) =>
      who == :in_crib(crib)
    :spotted(named, _) => named == crib
    :swapped(one, other) | :muddled(one, other) => one == crib or other == crib
    :shifted(_) => true
    :small_talk => false
  }
}

spec fn names_sleeper(event: Event, sleeper: Color) -> Bool {
  match event {
    :recognized(who, _) | :mistaken(who, _) | :bottle(who) => who == :wearing(sleeper)
    :spotted(_, named) => named == sleeper
    :changed(who, clean) => who == :wearing(sleeper) or clean == sleeper
    :swapped(_, _) | :muddled(_, _) | :shifted(_) | :small_talk => false
  }
}

pub fn Filter.matches(self, note: Note) -> Bool {
  claim result == is_wanted(self, note)

  if @crib is some(crib) and not mentions(note.event, :in_crib(crib)) { return false }
  if @sleeper is some(sleeper) and not mentions(note.event, :wearing(sleeper)) { return false }
  if @hour is some(hour) and note.time / 60 != hour { return false }
  @parent is none or @parent == some(note.parent)
}

// Whether a note of this event has that crib or color in its words.
pub fn mentions(event: Event, sign: Sign) -> Bool {
  match event {
    :recognized(who, _) | :mistaken(who, _) | :bottle(who) => sign == who
    :spotted(crib, sleeper) => sign == :in_crib(crib) or sign == :wearing(sleeper)
    :changed(who, sleeper) => sign == who or sign == :wearing(sleeper)
    :swapped(one, other) | :muddled(one, other) => sign == :in_crib(one) or sign == :in_crib(other)
    :shifted(_) => sign is :in_crib(_)
    :small_talk => false
  }
}

// Returns the positions of the notes that match, in order.
pub fn Filter.apply(self, notes: [Note]) -> List<Size> {
  claim every at in result { at < notes.size }
  claim every at in 0..notes.size { result.has(at) == is_wanted(self, notes[at]) }
  claim is_rising(result)

  var shown = List<Size>()
  for at, note in notes {
    if @matches(note) { shown.push(at) }
  }

  shown
}

// Goes to the facet's next choice or its previous one. "Any" lies between the last and the first.
pub fn Filter.turn(edit self, facet: Facet, is_forward: Bool) {
  match facet {
    :crib => @crib = next_to(@crib, Crib.all, is_forward)
    :sleeper => @sleeper = next_to(@sleeper, Color.all, is_forward)
    :hour => @hour = next_to(@hour, List.filled_by(hours_in_night, hour => Hour(hour)), is_forward)
    :parent => @parent = next_to(@parent, Parent.all, is_forward)
  }
}

fn next_to<T: Copy + Equal>(current: T?, choices: [T], is_forward: Bool) -> T? {
  at = choices.find(current else return if is_forward { choices.first() } else { choices.last() })
    else panic("every value is a choice")
  choices.get(if is_forward { at + 1 } else { at - 1 })
}

// **Following a crib is safe.** No note that's hidden puts a different baby in it.
pub proof fn no_move_is_hidden(note: Note, crib: Crib, before: Nursery, after: Nursery) {
  require allows(note.event, before, after) and not Filter { crib }.matches(note)

  claim after.at(crib).baby == before.at(crib).baby
}

// **Following a sleeper is safe.** No note that's hidden puts it on a different baby.
pub proof fn no_change_is_hidden(note: Note, crib: Crib, before: Nursery, after: Nursery) {
  require allows(note.event, before, after)
  require not Filter { sleeper: after.at(crib).sleeper }.matches(note)

  claim any earlier in Crib.all { before.at(earlier) == after.at(crib) }
}
