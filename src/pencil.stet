// All that the player has pencilled in. It's given the notes and never what really happened, so it
// can't say whether an entry is right.
import ./entries { Entry, Word, is_true }
import ./events { Event }
import ./nursery { Baby, Color, Crib, Nursery }
import ./solver { fits }

// Each entry is kept just as it was written, and where else it shows is worked out from that.
pub type Pencil { pub readonly events: List<Event>, pub readonly written: List<Entry> = [] }
  claim every entry in @written { entry.at < @events.size }
  claim every one in @written {
    every other in @written {
      every at in 0..@events.size { not contradict(one, other, @events, Size(at)) }
    }
  }

// Whether, at this note, the two would put one word in two cribs, or two of a kind in one crib.
spec fn contradict(one: Entry, other: Entry, events: [Event], at: Size) -> Bool {
  one.crib_at(events, at) is some(here)
    and other.crib_at(events, at) is some(there)
    and match (one.word, other.word) {
      (:name(_), :name(_)) | (:color(_), :color(_)) => if one.word == other.word {
        here != there
      } else {
        here == there
      }
      else => false
    }
}

pub fn Pencil.new(take events: List<Event>) -> Pencil { Pencil { events } }

fn Pencil.shows(self, word: Word, crib: Crib, at: Size) -> Bool {
  require at < @events.size
  claim never panics
  claim terminates

  @written.any(entry => entry.word == word and entry.crib_at(@events, at) == some(crib))
}

pub fn Pencil.name_in(self, crib: Crib, at: Size) -> Baby? {
  Baby.all.first_where(baby => @shows(:name(baby), crib, at))
}

pub fn Pencil.color_in(self, crib: Crib, at: Size) -> Color? {
  Color.all.first_where(sleeper => @shows(:color(sleeper), crib, at))
}

// **If all that's written is true, so is all that shows,** however the night really went.
pub proof fn truth_is_kept(pencil: Pencil, history: List<Nursery>, crib: Crib, at: Size) {
  require fits(pencil.events, history) and at < pencil.events.size
  require every entry in pencil.written { is_true(entry.word, entry.crib, history[entry.at + 1]) }

  claim if pencil.name_in(crib, at) is some(baby) { history[at + 1].at(crib).baby == baby }
  claim if pencil.color_in(crib, at) is some(color) { history[at + 1].at(crib).sleeper == color }
}

// **No baby and no sleeper shows in two cribs at once,** whatever has been written.
pub proof fn nothing_shows_twice(pencil: Pencil, one: Crib, other: Crib, at: Size) {
  require one != other and at < pencil.events.size

  claim pencil.name_in(one, at) is none or pencil.name_in(one, at) != pencil.name_in(other, at)
  claim pencil.color_in(one, at) is none or pencil.color_in(one, at) != pencil.color_in(other, at)
}

// Writes the entry in place of any of its kind, or rubs it out if it already shows there. If it's
// refused, this returns what's in the way.
pub fn Pencil.write(edit self, entry: Entry) -> Entry? {
  require entry.at < @events.size

  // Nothing is ever written but what the player wrote.
  claim @events == old @events
  claim every each in @written { each == entry or (old @written).has(each) }

  // A refusal changes nothing. Otherwise the word comes, or goes if it was there.
  claim if result is not none {
    identical(self, old self)
  } else {
    @shows(entry.word, entry.crib, entry.at) != (old self).shows(entry.word, entry.crib, entry.at)
  }

  // It's refused only for contradicting an entry that it wouldn't replace, which the refusal names.
  claim if result is some(clash) {
    any other in @written {
      not replaces(entry, other, @events) and is_clash(clash, entry, other, @events)
    }
  }

  kept = @written.filter(earlier => not replaces(entry, earlier, @events))
  if @shows(entry.word, entry.crib, entry.at) {
    @written = kept
    return none
  }

  nearest = clashes(entry, kept, @events)
    .min_by(clash => ((clash.at - entry.at).abs(), clash.at, Int(clash.crib)))
  if nearest is none { @written = kept + [entry] }
  nearest
}

fn replaces(entry: Entry, earlier: Entry, events: [Event]) -> Bool {
  are_same_kind(entry.word, earlier.word) and earlier.crib_at(events, entry.at) == some(entry.crib)
}

fn are_same_kind(one: Word, other: Word) -> Bool { (one is :name(_)) == (other is :name(_)) }

// Whether `clash` is a place where `other` shows, at a note where the entry contradicts it.
spec fn is_clash(clash: Entry, entry: Entry, other: Entry, events: [Event]) -> Bool {
  clash.at < events.size
    and other.word == clash.word
    and other.crib_at(events, clash.at) == some(clash.crib)
    and contradict(entry, other, events, clash.at)
}

// Returns each place where one of the others shows, and the entry would contradict it.
fn clashes(entry: Entry, others: [Entry], events: [Event]) -> List<Entry> {
  require entry.at < events.size and others.all(other => other.at < events.size)
  claim if result.is_empty() {
    every other in others {
      every at in 0..events.size { not contradict(entry, other, events, Size(at)) }
    }
  }

  claim every clash in result {
    any other in others { is_clash(clash, entry, other, events) }
  }

  var found = List<Entry>()
  for at in 0..events.size {
    here = entry.crib_at(events, at) else continue
    for other in others {
      there = other.crib_at(events, at) else continue

      // One word would be in two cribs, or one crib would have two words.
      if are_same_kind(entry.word, other.word) and (entry.word == other.word) != (here == there) {
        found.push(Entry { word: other.word, crib: there, at })
      }
    }
  }

  found
}
