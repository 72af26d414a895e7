// One thing that the player has pencilled in, and how far it carries through the night. It goes by
// the moves and the changes of clothes alone, so that it does none of the player's reasoning.
import ./events { Event, allows }
import ./filter { mentions }
import ./nursery { Baby, Color, Crib, Nursery, traded }
import ./solver { fits }

pub type Word = name(Baby) | color(Color)

pub fn are_same_kind(one: Word, other: Word) -> Bool { (one is :name(_)) == (other is :name(_)) }

// That this word goes in this crib, just after the note at this position in the night.
pub data Entry { word: Word, crib: Crib, at: Size }

pub spec fn is_true(word: Word, crib: Crib, nursery: Nursery) -> Bool {
  match word {
    :name(baby) => nursery.at(crib).baby == baby
    :color(sleeper) => nursery.at(crib).sleeper == sleeper
  }
}

pub spec fn are_names_true(entries: [Entry], history: [Nursery]) -> Bool {
  every entry in entries {
    if entry.word is :name(_) {
      entry.at + 1 < history.size and is_true(entry.word, entry.crib, history[entry.at + 1])
    }
  }
}

// Follows the entry's baby to just after another note. Returns none if the entry stops short of it.
pub fn Entry.crib_at(self, events: [Event], at: Size) -> Crib? {
  require @at < events.size and at < events.size
  claim never panics
  claim terminates
  claim if at == @at { result == some(@crib) }

  // **A true entry is true wherever it reaches,** and a false one false, however the night went.
  claim every history: List<Nursery> {
    if result is some(found) and fits(events, history) {
      is_true(@word, found, history[at + 1]) == is_true(@word, @crib, history[@at + 1])
    }
  }

  var crib = @crib, reached = @at
  while reached != at {
    decreases (reached - at).abs()
    invariant reached < events.size and if at == @at { reached == at and crib == @crib }
    invariant every history: List<Nursery> {
      if fits(events, history) {
        is_true(@word, crib, history[reached + 1]) == is_true(@word, @crib, history[@at + 1])
      }
    }

    if reached < at {
      crib = try across(events[reached + 1], @word, crib, is_forward: true)
      reached += 1
    } else {
      crib = try across(events[reached], @word, crib, is_forward: false)
      reached -= 1
    }
  }

  crib
}

// Whether one of the entries puts this word in this crib, at this note.
pub fn is_among(entries: [Entry], word: Word, crib: Crib, at: Size, events: [Event]) -> Bool {
  require at < events.size and entries.all(each => each.at < events.size)
  claim never panics
  claim terminates

  entries.any(entry => entry.word == word and entry.crib_at(events, at) == some(crib))
}

// Returns the word's crib on the other side of one note, or none if it doesn't cross that note.
fn across(event: Event, word: Word, crib: Crib, is_forward: Bool) -> Crib? {
  claim every before: Nursery, after: Nursery {
    if result is some(beyond) and allows(event, before, after) {
      if is_forward {
        is_true(word, crib, before) == is_true(word, beyond, after)
      } else {
        is_true(word, crib, after) == is_true(word, beyond, before)
      }
    }
  }

  match event {
    :swapped(one, other) => traded(crib, one, other)
    :shifted(direction) =>
      crib.along(if (direction is :toward_door) == is_forward { 1 } else { -1 })
    :muddled(_, _) => if mentions(event, :in_crib(crib)) { none } else { crib }
    :changed(_, _) => {
      :color(sleeper) = word else return crib
      if mentions(event, :in_crib(crib)) or mentions(event, :wearing(sleeper)) {
        none
      } else {
        crib
      }
    }
    :recognized(_, _) | :mistaken(_, _) | :spotted(_, _) | :bottle(_) | :small_talk => crib
  }
}
