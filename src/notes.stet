// An entry in the parents' notebook.
import ./events { Event }

// The notebook runs from 9 pm to 6 am.
pub const hours_in_night = 9
pub const minutes_in_night = hours_in_night * 60

// Minutes since 9 pm.
pub type Time = Int where 0 <= it < minutes_in_night

pub table Parent | title: Str {
  mom            | "Mom"
  dad            | "Dad"
}

pub fn Parent.partner(self) -> Parent {
  if self is :mom { :dad } else { :mom }
}

// `phrasing` chooses among the ways to word the event.
pub data Note { time: Time, parent: Parent, event: Event, phrasing: Size = 0 }

pub fn events_of(notes: [Note]) -> List<Event> { notes.map(note => note.event) }

// Whether these positions are in the night's order, with none repeated.
pub spec fn is_rising(positions: [Size]) -> Bool {
  every later in 0..positions.size {
    every earlier in 0..later { positions[earlier] < positions[later] }
  }
}
