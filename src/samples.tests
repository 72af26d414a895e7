// Values that several modules' tests share.
import ./events { Event }
import ./game { Game }
import ./notes { Note, Parent }
import ./nursery { Baby, Color, Crib, Nursery, Occupant }
import ./puzzle { Puzzle }

// Takes the babies and their sleepers from the window to the door.
pub fn nursery_of(babies: [Baby; 3], sleepers: [Color; 3], bottle: Baby) -> Nursery {
  Nursery.of(
    Occupant { baby: babies[0], sleeper: sleepers[0] },
    Occupant { baby: babies[1], sleeper: sleepers[1] },
    Occupant { baby: babies[2], sleeper: sleepers[2] },
    bottle,
  ) else panic("a baby or a sleeper is in two cribs")
}

pub fn bedtime() -> Nursery { nursery_of([:ada, :bo, :cleo], [:red, :yellow, :green], :bo) }

// The notes are 40 minutes apart, and Mom and Dad take turns.
pub fn notes_of(events: [Event]) -> List<Note> {
  List.filled_by(events.size, at => Note {
    time: at * 40,
    parent: Parent.all[at % 2],
    event: events[at],
  })
}

pub fn history_of(events: [Event]) -> List<Nursery> { history_from(bedtime(), events) }

// Plays the events. A muddle turns out to be a swap.
pub fn history_from(start: Nursery, events: [Event]) -> List<Nursery> {
  var history: List<Nursery> = [start]
  for at, event in events {
    history.push(event.outcomes(history[at]).last() else panic("{event} can't happen"))
  }

  history
}

// It ends with Bo by the window, Cleo in the middle and Ada by the door. Bo has had the bottle.
pub const short_night: List<Event> = [
  :recognized(:wearing(:red), :ada),
  :recognized(:in_crib(:middle), :bo),
  :small_talk,
  :swapped(:window, :middle),
  :changed(:wearing(:red), :blue),
  :muddled(:middle, :door),
  :bottle(:in_crib(:window)),
  :spotted(:door, :blue),
]

pub fn short_puzzle() -> Puzzle {
  Puzzle.new(notes_of(short_night), history_of(short_night)) catch flaw { panic("it's {flaw}") }
}

pub const short_game = Game(:quiet, 1, short_puzzle())

// A night that a player could be dealt. Its four answers happen to be the short night's.
pub const restless_1 = Game.deal(:restless, 1)

// A night that a player could be dealt, whose sixth hint has 22 notes.
pub const long_hint_game = Game.deal(:sleepless, 16155)

// Each hint about this night needs all of its moves, and no note is longer than theirs.
pub fn game_with_moves(count: Size) -> Game {
  events = [Event.recognized(:in_crib(:window), :ada), :recognized(:in_crib(:middle), :bo)]
    + List.filled(count, Event.shifted(:toward_door))
    + [Event.bottle(:in_crib(Crib.all[(count + 1) % 3]))]
  notes = events.map(event => Note { time: 0, parent: :mom, event, phrasing: 2 })
  Game(:quiet, 1, Puzzle.new(notes, history_of(events)) catch flaw { panic("it's {flaw}") })
}
