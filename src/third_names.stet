// Once two cribs have a name at some note, the baby who is left must be in the last. That entry is
// a third name.
import ./entries { Entry, are_names_true, is_among, is_true }
import ./events { Event }
import ./nursery { Baby, Crib, Nursery }
import ./solver { fits }

// If the entries name all but one baby at this note, returns that baby in the crib that's left.
pub fn third_name(entries: [Entry], at: Size, events: [Event]) -> Entry? {
  require at < events.size and entries.all(each => each.at < events.size)
  claim if result is some(third) { third.word is :name(_) and third.at == at }
  claim every history: List<Nursery> {
    if result is some(third) and fits(events, history) and are_names_true(entries, history) {
      is_true(third.word, third.crib, history[at + 1])
    }
  }

  babies = Baby.all.filter(
    baby => not Crib.all.any(crib => is_among(entries, :name(baby), crib, at, events))
  )
  cribs = Crib.all.filter(
    crib => not Baby.all.any(baby => is_among(entries, :name(baby), crib, at, events))
  )
  ([baby], [crib]) = (babies, cribs) else return none
  Entry { word: :name(baby), crib, at }
}

// Returns the third names that can still be reached, one at a time, from what the player wrote. Any
// other might be all that's left of a mistake that has been rubbed out.
pub fn still_following(third_names: [Entry], written: [Entry], events: [Event]) -> List<Entry> {
  require third_names.all(each => each.at < events.size)
    and written.all(each => each.at < events.size)
  claim every third in result { third_names.has(third) }
  claim every history: List<Nursery> {
    if fits(events, history) and are_names_true(written, history) {
      are_names_true(result, history)
    }
  }

  var kept = List<Entry>(), known = copy written
  loop {
    invariant known == written + kept

    third = third_names.first_where(each => not kept.has(each) and follows(each, known, events))
      else return kept
    kept.push(third)
    known.push(third)
  }
}

// Whether it's the entries' third name at any note that it reaches.
fn follows(third: Entry, entries: [Entry], events: [Event]) -> Bool {
  require third.at < events.size and entries.all(each => each.at < events.size)
  claim every history: List<Nursery> {
    if result and fits(events, history) and are_names_true(entries, history) {
      is_true(third.word, third.crib, history[third.at + 1])
    }
  }

  for at in 0..events.size {
    crib = third.crib_at(events, at) else continue
    if third_name(entries, at, events) == some(Entry { word: third.word, crib, at }) { return true }
  }

  false
}
