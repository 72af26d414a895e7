// Makes up nights, until one of them is a good puzzle.
import random { Rng }
import ./events { Direction, Event, Sign, positions }
import ./notes { Note, Parent, Time, minutes_in_night }
import ./nursery { Baby, Color, Crib, Nursery, Occupant }
import ./puzzle { Puzzle }
import ./threads

// How many notes of each kind a night has, besides the one about the bottle.
pub table Level | names: Size | mistakes: Size | spots: Size | changes: Size | swaps: Size
    | shifts: Size | muddles: Size | talk: Size {
  quiet     | 2 | 0 | 3  | 2 | 3 | 0 | 0 | 3
  restless  | 2 | 1 | 6  | 4 | 4 | 1 | 2 | 3
  sleepless | 1 | 3 | 10 | 7 | 5 | 2 | 4 | 3
}

type Kind = name | mistake | spot | change | swap | shift | muddle | talk | bottle

// The same level and number always give the same night.
pub fn deal(level: Level, number: Size) -> Puzzle {
  var rng = random.stream(number, Int(level))
  loop {
    kinds = plan(level, edit rng)
    (events, history) = act_out(kinds, edit rng)
    if not is_fun(events) { continue }
    return Puzzle.new(write_down(kinds, events, edit rng), history) catch flaw {
      panic("the dealer's night is {flaw}")
    }
  }
}

// A night has to come out by following threads, but not without following the sleepers too.
fn is_fun(events: [Event]) -> Bool {
  all = positions(events)
  without_sleepers = all.filter(at => events[at] is not :spotted(_, _) | :changed(_, _))
  Baby.all.all(baby => times_recognized(baby, events) <= 1)
    and threads.follow(events, all).settle_everything()
    and not threads.follow(events, without_sleepers).settle_everything()
}

fn times_recognized(baby: Baby, events: [Event]) -> Size {
  events.count(event => event is :recognized(_, named) and named == baby)
}

// The names come in the first two thirds of the night, so that there's a thread to follow from each
// of them. The bottle comes after 4 am, and the babies are moved at least once more.
fn plan(level: Level, edit rng: Rng) -> List<Kind> {
  var kinds = List.filled(level.spots, Kind.spot)
    + List.filled(level.changes, Kind.change)
    + List.filled(level.swaps - 1, Kind.swap)
    + List.filled(level.shifts, Kind.shift)
    + List.filled(level.muddles, Kind.muddle)
    + List.filled(level.talk, Kind.talk)
  rng.shuffle(edit kinds)
  for kind in List.filled(level.names, Kind.name) + List.filled(level.mistakes, Kind.mistake) {
    kinds.insert(rng.below(kinds.size * 3 / 5), kind)
  }

  bottle_at = (kinds.size + 2) * 4 / 5
  kinds.insert(bottle_at, :bottle)
  kinds.insert(rng.between(bottle_at + 1, kinds.size), :swap)
  kinds
}

// Returns the events, and the nursery at bedtime and after each of them.
fn act_out(kinds: [Kind], edit rng: Rng) -> (List<Event>, List<Nursery>) {
  var events = List<Event>(), history: List<Nursery> = [bedtime(edit rng)]
  for at, kind in kinds {
    var event = invent(kind, history[at], edit rng)

    // A note that repeats or undoes the one before would be dull.
    while kind != :talk and events.last() == some(event) {
      event = invent(kind, history[at], edit rng)
    }

    history.push(pick(event.outcomes(history[at]), edit rng))
    events.push(event)
  }

  (events, history)
}

fn bedtime(edit rng: Rng) -> Nursery {
  var babies = copy Baby.all, sleepers = copy Color.all
  rng.shuffle(edit babies)
  rng.shuffle(edit sleepers)
  occupants = List.filled_by(3, i => Occupant { baby: babies[i], sleeper: sleepers[i] })
  Nursery.of(occupants[0], occupants[1], occupants[2], pick(Baby.all, edit rng))
    else panic("a shuffle repeats nothing")
}

// Returns an event of this kind that could happen now.
fn invent(kind: Kind, now: Nursery, edit rng: Rng) -> Event {
  crib = pick(Crib.all, edit rng)
  Occupant { baby, sleeper } = now.at(crib)
  others = Crib.all.filter(other => other != crib)
  match kind {
    :name => :recognized(sign_of(crib, now, edit rng), baby)
    :mistake => :mistaken(sign_of(crib, now, edit rng), now.at(pick(others, edit rng)).baby)
    :spot => :spotted(crib, sleeper)
    :change => {
      clean = Color.all.filter(color => now.changed(crib, color) is not none)
      :changed(sign_of(crib, now, edit rng), pick(clean, edit rng))
    }
    :swap => :swapped(others[0], others[1])
    :shift => :shifted(pick(Direction.all, edit rng))
    :muddle => :muddled(others[0], others[1])
    :talk => :small_talk
    :bottle => {
      fed_crib = Crib.all.first_where(each => now.at(each).baby == now.bottle)
        else panic("every baby is in a crib")
      :bottle(sign_of(fed_crib, now, edit rng))
    }
  }
}

fn sign_of(crib: Crib, now: Nursery, edit rng: Rng) -> Sign {
  if rng.chance(0.5) { :in_crib(crib) } else { :wearing(now.at(crib).sleeper) }
}

// Each note falls somewhere in its own share of the night, and the parents work in shifts. Notes of
// one kind take its phrasings in turn, so that none is repeated.
fn write_down(kinds: [Kind], events: [Event], edit rng: Rng) -> List<Note> {
  var notes = List<Note>(), parent = pick(Parent.all, edit rng)
  var phrasings = Map<Kind, Size>()
  for at, event in events {
    earliest = minutes_in_night * at / events.size
    latest = minutes_in_night * (at + 1) / events.size - 1
    edit phrasing = phrasings.get_or_insert(kinds[at], rng.below(1000))
    phrasing += 1
    notes.push(Note { time: Time(rng.between(earliest, latest)), parent, event, phrasing })
    if rng.chance(0.4) { parent = parent.partner() }
  }

  notes
}

fn pick<T: Copy>(choices: [T], edit rng: Rng) -> T {
  rng.choice(choices) else panic("there's always something to pick")
}
