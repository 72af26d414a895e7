// All that the player has pencilled in. It's given the notes and never what really happened, so it
// can't say whether an entry is right.
import ./clashes { Clash, contradict, is_clash }
import ./entries { Entry, Word, are_names_true, are_same_kind, is_among, is_true }
import ./events { Event }
import ./nursery { Baby, Color, Crib, Nursery }
import ./solver { fits }
import ./third_names { still_following, third_name }

// Each entry is kept just as it was written, and where else it shows is worked out from that.
pub type Pencil {
  pub readonly events: List<Event>,
  pub readonly written: List<Entry> = [],
  // The game wrote these, and the player didn't.
  pub readonly third_names: List<Entry> = [],
}
  claim every entry in @written + @third_names { entry.at < @events.size }
  claim every one in @written + @third_names {
    every other in @written + @third_names {
      every at in 0..@events.size { not contradict(one, other, @events, Size(at)) }
    }
  }
  claim every third in @third_names { third.word is :name(_) }
  // **A third name is only false if a name that the player wrote, and hasn't rubbed out, is.**
  claim every history: List<Nursery> {
    if fits(@events, history) and are_names_true(@written, history) {
      are_names_true(@third_names, history)
    }
  }

pub fn Pencil.new(take events: List<Event>) -> Pencil { Pencil { events } }

fn Pencil.shows(self, word: Word, crib: Crib, at: Size) -> Bool {
  require at < @events.size
  claim never panics
  claim terminates

  is_among(@written, word, crib, at, @events) or is_among(@third_names, word, crib, at, @events)
}

pub fn Pencil.name_in(self, crib: Crib, at: Size) -> Baby? {
  Baby.all.first_where(baby => @shows(:name(baby), crib, at))
}

pub fn Pencil.color_in(self, crib: Crib, at: Size) -> Color? {
  Color.all.first_where(sleeper => @shows(:color(sleeper), crib, at))
}

// **If all that's written is true, so is all that shows,** however the night really went.
pub proof fn truth_is_kept(pencil: Pencil, history: List<Nursery>, crib: Crib, at: Size) {
  require fits(pencil.events, history) and at < pencil.events.size
  require every entry in pencil.written { is_true(entry.word, entry.crib, history[entry.at + 1]) }

  claim if pencil.name_in(crib, at) is some(baby) { history[at + 1].at(crib).baby == baby }
  claim if pencil.color_in(crib, at) is some(color) { history[at + 1].at(crib).sleeper == color }
}

// **No baby and no sleeper shows in two cribs at once,** whatever has been written.
pub proof fn nothing_shows_twice(pencil: Pencil, one: Crib, other: Crib, at: Size) {
  require one != other and at < pencil.events.size

  claim pencil.name_in(one, at) is none or pencil.name_in(one, at) != pencil.name_in(other, at)
  claim pencil.color_in(one, at) is none or pencil.color_in(one, at) != pencil.color_in(other, at)
}

// Rubs the entry out if it already shows, and otherwise writes it. If it's refused, this returns
// what's in the way.
pub fn Pencil.write_or_rub_out(edit self, entry: Entry) -> Clash? {
  require entry.at < @events.size

  // Nothing counts as written but what the player wrote.
  claim @events == old @events
  claim every each in @written { each == entry or (old @written).has(each) }

  // Only writing a name fills one in, and only at that note.
  claim every third in @third_names {
    (old @third_names).has(third)
      or (entry.word is :name(_)
        and @shows(entry.word, entry.crib, entry.at)
        and third.at == entry.at)
  }

  // **Writing a name leaves no third name to type** at that note, unless it would be refused.
  claim if result is none and entry.word is :name(_) and @shows(entry.word, entry.crib, entry.at) {
    every baby: Baby, crib: Crib {
      if @leaves_only(baby, crib, entry.at) { @is_in_the_way_of(baby, crib, entry.at) }
    }
  }

  // A refusal changes nothing. Otherwise the word comes, or goes if it was there.
  claim if result is not none {
    identical(self, old self)
  } else {
    @shows(entry.word, entry.crib, entry.at) != (old self).shows(entry.word, entry.crib, entry.at)
  }

  // It's refused only for contradicting an entry that it wouldn't replace, which the refusal names.
  claim if result is some(clash) {
    any other in @written + @third_names {
      not replaces(entry, other, @events) and is_clash(clash, entry, other, @events)
    }
  }

  // **A true name is never refused if the player's other names are true,** however wrong the one
  // that it replaces was.
  claim every history: List<Nursery> {
    if (old self).has_true_names_with(entry, history) { result is none }
  }

  if @shows(entry.word, entry.crib, entry.at) {
    @rub_out_under(entry)
    return none
  }

  @write(entry)
}

// Writes the entry in place of any of its kind, or returns what's in the way.
fn Pencil.write(edit self, entry: Entry) -> Clash? {
  require entry.at < @events.size
  claim every history: List<Nursery> {
    if (old self).has_true_names_with(entry, history) { result is none }
  }

  // What's there is rubbed out first, so that a third name that goes with it is never in the way.
  // That's done on a draft, since a refusal changes nothing.
  var draft = copy self
  draft.rub_out_under(entry)
  clash = clashes.nearest(entry, draft.written + draft.third_names, @events)
  if clash is not none { return clash }

  draft.written.push(entry)
  self = draft
  if entry.word is :name(_) { @fill_in(entry.at) }
  none
}

// Rubs out any word of the entry's kind that shows in its place, and the third names that need it.
fn Pencil.rub_out_under(edit self, entry: Entry) {
  require entry.at < @events.size

  written = @written.filter(earlier => not replaces(entry, earlier, @events))
  others = @third_names.filter(earlier => not replaces(entry, earlier, @events))
  @third_names = if entry.word is :name(_) {
    still_following(others, written, @events)
  } else {
    others
  }

  @written = written
}

fn replaces(entry: Entry, earlier: Entry, events: [Event]) -> Bool {
  are_same_kind(entry.word, earlier.word) and earlier.crib_at(events, entry.at) == some(entry.crib)
}

// Adds the third name at this note, if there is one. It may go further than the other two, and meet
// its baby in another crib. Then it's left out.
fn Pencil.fill_in(edit self, at: Size) {
  require at < @events.size

  // No third name is left to type, unless it would be refused. The `prove` steps below never run.
  // They show that this holds however the function ends.
  claim every baby: Baby, crib: Crib {
    if @leaves_only(baby, crib, at) { @is_in_the_way_of(baby, crib, at) }
  }

  entries = @written + @third_names
  third = third_name(entries, at, @events) else return

  // The only name that could be left to type is the one that was just found.
  prove every baby: Baby, crib: Crib {
    if @leaves_only(baby, crib, at) { third == Entry { word: :name(baby), crib, at } }
  }

  if clashes.find(third, entries, @events).first() is some(clash) {
    // That name is left out, but the clash shows that an entry is in its way.
    prove any other in entries { is_clash(clash, third, other, @events) }
    prove third.word is :name(baby) and @is_in_the_way_of(baby, third.crib, at)
    return
  }

  @third_names.push(third)

  // The third name now shows, and so does all that showed before. So every baby has a crib, and no
  // name is left to type.
  prove is_among(@third_names, third.word, third.crib, at, @events)
  prove @shows(third.word, third.crib, at)
  prove every word: Word, crib: Crib {
    if (old self).shows(word, crib, at) { @shows(word, crib, at) }
  }

  prove every baby in Baby.all {
    any crib in Crib.all { @shows(:name(baby), crib, at) }
  }
}

// Whether, at this note, just this baby has no crib, and just this crib has no name.
spec fn Pencil.leaves_only(self, baby: Baby, crib: Crib, at: Size) -> Bool {
  at < @events.size
    and (every each in Baby.all {
      (each == baby) == every place in Crib.all { not @shows(:name(each), place, at) }
    })
    and every place in Crib.all {
      (place == crib) == every each in Baby.all { not @shows(:name(each), place, at) }
    }
}

spec fn Pencil.is_in_the_way_of(self, baby: Baby, crib: Crib, at: Size) -> Bool {
  at < @events.size and any other in @written + @third_names {
    any met in 0..@events.size {
      contradict(Entry { word: :name(baby), crib, at }, other, @events, Size(met))
    }
  }
}

// Whether the entry is a name that's true of this history, as are all the player's names but any in
// its place.
spec fn Pencil.has_true_names_with(self, entry: Entry, history: [Nursery]) -> Bool {
  entry.at < @events.size
    and entry.word is :name(_)
    and fits(@events, history)
    and is_true(entry.word, entry.crib, history[entry.at + 1])
    and are_names_true(
      @written.filter(each => each.crib_at(@events, entry.at) != some(entry.crib)),
      history,
    )
}
