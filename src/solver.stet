// Works out every morning that a night's notes allow, by trying every bedtime.
import ./events { Event, allows }
import ./nursery { Baby, Color, Nursery, Occupant }

// A history is the nursery before the first note, and then after each one.
pub spec fn fits(events: [Event], history: [Nursery]) -> Bool {
  history.size == events.size + 1
    and every i in 0..events.size { allows(events[i], history[i], history[i + 1]) }
}

// Like `fits`, but only the notes at the positions in `chosen` are sure. Each of the others may or
// may not have happened.
pub spec fn fits_chosen(events: [Event], chosen: [Size], history: [Nursery]) -> Bool {
  history.size == events.size + 1 and every i in 0..events.size {
    allows(events[i], history[i], history[i + 1])
      or (not chosen.has(i) and history[i + 1] == history[i])
  }
}

pub fn mornings(events: [Event], chosen: [Size]) -> Set<Nursery> {
  // No way that the night could have gone is overlooked.
  claim every history: List<Nursery> {
    if fits_chosen(events, chosen, history) { result.has(history[events.size]) }
  }

  var possible = every_nursery()
  for at, event in events {
    invariant every history: List<Nursery> {
      if fits_chosen(events, chosen, history) { possible.has(history[at]) }
    }

    next = after_event(event, possible)
    possible = if chosen.has(at) { next } else { next.union(possible) }
  }

  possible
}

fn after_event(event: Event, possible: Set<Nursery>) -> Set<Nursery> {
  claim every before: Nursery, after: Nursery {
    if possible.has(before) and allows(event, before, after) { result.has(after) }
  }

  var next = Set<Nursery>()
  for before in possible { next.extend(event.outcomes(before)) }
  next
}

fn every_nursery() -> Set<Nursery> {
  claim every nursery: Nursery { result.has(nursery) }

  var all = Set<Nursery>()
  occupants = every_occupant()
  for at, window in occupants {
    invariant every nursery: Nursery {
      if occupants[..at].has(nursery.window) { all.has(nursery) }
    }

    all.extend(occupants.flat_map(middle => nurseries_with(window, middle, occupants)))
  }

  all
}

fn nurseries_with(window: Occupant, middle: Occupant, doors: [Occupant]) -> List<Nursery> {
  claim every nursery: Nursery {
    if nursery.window == window and nursery.middle == middle and doors.has(nursery.door) {
      result.has(nursery)
    }
  }

  doors.flat_map(door => Baby.all.filter_map(bottle => Nursery.of(window, middle, door, bottle)))
}

fn every_occupant() -> List<Occupant> {
  claim every occupant: Occupant { result.has(occupant) }

  Baby.all.flat_map(baby => Color.all.map(sleeper => Occupant { baby, sleeper }))
}
