// All that the player has pencilled in. It's given the notes and never what really happened, so it
// can't say whether an entry is right.
import ./entries { Entry, Word }
import ./events { Event }
import ./nursery { Baby, Color, Crib }

// Each entry is kept just as it was written, and where else it shows is worked out from that.
pub type Pencil { pub readonly events: List<Event>, pub readonly written: List<Entry> = [] }

pub fn Pencil.new(take events: List<Event>) -> Pencil { Pencil { events } }

pub fn Pencil.shows(self, word: Word, crib: Crib, at: Size) -> Bool {
  @written.any(entry => entry.word == word and entry.crib_at(@events, at) == some(crib))
}

pub fn Pencil.name_in(self, crib: Crib, at: Size) -> Baby? {
  Baby.all.first_where(baby => @shows(:name(baby), crib, at))
}

pub fn Pencil.color_in(self, crib: Crib, at: Size) -> Color? {
  Color.all.first_where(sleeper => @shows(:color(sleeper), crib, at))
}

// Writes the entry in place of any of its kind, or rubs it out if it already shows there. If it's
// refused, this returns what's in the way.
pub fn Pencil.write(edit self, entry: Entry) -> Entry? {
  kept = @written.filter(earlier => not replaces(entry, earlier, @events))
  if @shows(entry.word, entry.crib, entry.at) {
    @written = kept
    return none
  }

  nearest = clashes(entry, kept, @events)
    .min_by(clash => ((clash.at - entry.at).abs(), clash.at, Int(clash.crib)))
  if nearest is none { @written = kept + [entry] }
  nearest
}

fn replaces(entry: Entry, earlier: Entry, events: [Event]) -> Bool {
  are_same_kind(entry.word, earlier.word) and earlier.crib_at(events, entry.at) == some(entry.crib)
}

fn are_same_kind(one: Word, other: Word) -> Bool { (one is :name(_)) == (other is :name(_)) }

// Returns each place where one of the others shows, and the entry would contradict it.
fn clashes(entry: Entry, others: [Entry], events: [Event]) -> List<Entry> {
  var found = List<Entry>()
  for at in 0..events.size {
    here = entry.crib_at(events, at) else continue
    for other in others {
      there = other.crib_at(events, at) else continue

      // One word would be in two cribs, or one crib would have two words.
      if are_same_kind(entry.word, other.word) and (entry.word == other.word) != (here == there) {
        found.push(Entry { word: other.word, crib: there, at })
      }
    }
  }

  found
}
