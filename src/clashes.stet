// When one entry is in the way of another.
import ./entries { Entry, Word, are_same_kind }
import ./events { Event }
import ./nursery { Crib }

// A place where a word shows, and is in the way. Its entry may have been written at another note.
pub data Clash { word: Word, crib: Crib, at: Size }

// Whether, at this note, the two would put one word in two cribs, or two of a kind in one crib.
pub spec fn contradict(one: Entry, other: Entry, events: [Event], at: Size) -> Bool {
  one.crib_at(events, at) is some(here)
    and other.crib_at(events, at) is some(there)
    and match (one.word, other.word) {
      (:name(_), :name(_)) | (:color(_), :color(_)) => if one.word == other.word {
        here != there
      } else {
        here == there
      }
      else => false
    }
}

// Whether `clash` is a place where `other` shows, at a note where the entry contradicts it.
pub spec fn is_clash(clash: Clash, entry: Entry, other: Entry, events: [Event]) -> Bool {
  clash.at < events.size
    and other.word == clash.word
    and other.crib_at(events, clash.at) == some(clash.crib)
    and contradict(entry, other, events, clash.at)
}

// Returns each place where one of the others shows, and the entry would contradict it.
pub fn find(entry: Entry, others: [Entry], events: [Event]) -> List<Clash> {
  require entry.at < events.size and others.all(other => other.at < events.size)
  claim if result.is_empty() {
    every other in others {
      every at in 0..events.size { not contradict(entry, other, events, Size(at)) }
    }
  }

  claim every clash in result {
    any other in others { is_clash(clash, entry, other, events) }
  }

  var found = List<Clash>()
  for at in 0..events.size {
    here = entry.crib_at(events, at) else continue
    for other in others {
      there = other.crib_at(events, at) else continue

      // One word would be in two cribs, or one crib would have two words.
      if are_same_kind(entry.word, other.word) and (entry.word == other.word) != (here == there) {
        found.push(Clash { word: other.word, crib: there, at })
      }
    }
  }

  found
}

// Returns the clash nearest the entry's note: on a tie the earlier, and then the one nearest the
// window.
pub fn nearest(entry: Entry, others: [Entry], events: [Event]) -> Clash? {
  require entry.at < events.size and others.all(other => other.at < events.size)

  find(entry, others, events)
    .min_by(clash => ((clash.at - entry.at).abs(), clash.at, Int(clash.crib)))
}
