// One thing that the player has pencilled in, and how far it carries through the night. It goes by
// the moves and the changes of clothes alone, so that it does none of the player's reasoning.
import ./events { Event }
import ./filter { mentions }
import ./nursery { Baby, Color, Crib, traded }

pub type Word = name(Baby) | color(Color)

// That this word goes in this crib, just after the note at this position in the night.
pub data Entry { word: Word, crib: Crib, at: Size }

// Follows the entry's baby to just after another note. Returns none if the entry stops short of it.
pub fn Entry.crib_at(self, events: [Event], at: Size) -> Crib? {
  var crib = @crib
  for later in @at..at {
    crib = try across(events[later + 1], @word, crib, is_forward: true)
  }

  for earlier in reverse at..@at {
    crib = try across(events[earlier + 1], @word, crib, is_forward: false)
  }

  crib
}

// Returns the word's crib on the other side of one note, or none if it doesn't cross that note.
fn across(event: Event, word: Word, crib: Crib, is_forward: Bool) -> Crib? {
  match event {
    :swapped(one, other) => traded(crib, one, other)
    :shifted(direction) =>
      crib.along(if (direction is :toward_door) == is_forward { 1 } else { -1 })
    :muddled(_, _) => if mentions(event, :in_crib(crib)) { none } else { crib }
    :changed(_, _) => {
      :color(sleeper) = word else return crib
      if mentions(event, :in_crib(crib)) or mentions(event, :wearing(sleeper)) {
        none
      } else {
        crib
      }
    }
    :recognized(_, _) | :mistaken(_, _) | :spotted(_, _) | :bottle(_) | :small_talk => crib
  }
}
