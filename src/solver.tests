import ./events { positions }
import ./nursery { Crib }

fn mornings_after(events: [Event]) -> Set<Nursery> { mornings(events, positions(events)) }

fn babies_in(crib: Crib, events: [Event]) -> Set<Baby> {
  Set.of(mornings_after(events).map(morning => morning.at(crib).baby))
}

test "with no notes, anything is possible" {
  // The orders of the babies, times the choices of sleepers, times who has the bottle.
  expect mornings_after([]).size == 6 * (5 * 4 * 3) * 3
}

test "a name follows a baby through a move" {
  events: List<Event> = [:recognized(:in_crib(:window), :ada), :swapped(:window, :door)]
  expect babies_in(:door, events) == Set.of([Baby.ada])
  expect babies_in(:window, events) == Set.of([Baby.bo, Baby.cleo])
}

test "a muddle loses a baby, and a sleeper finds them again" {
  lost: List<Event> = [
    :recognized(:in_crib(:window), :ada),
    :changed(:in_crib(:window), :blue),
    :muddled(:window, :door),
  ]
  expect babies_in(:door, lost).size == 3
  expect babies_in(:door, lost + [Event.spotted(:door, :blue)]) == Set.of([Baby.ada])
}

test "a later name says who had the bottle" {
  events: List<Event> = [
    :bottle(:in_crib(:middle)),
    :shifted(:toward_door),
    :recognized(:in_crib(:door), :cleo),
  ]
  expect Set.of(mornings_after(events).map(morning => morning.bottle)) == Set.of([Baby.cleo])
}

test "notes that put a baby in two places allow nothing" {
  events: List<Event> = [:recognized(:in_crib(:window), :bo), :recognized(:in_crib(:door), :bo)]
  expect mornings_after(events).is_empty()
}

test "a note that isn't chosen may or may not have happened" {
  events: List<Event> = [:recognized(:in_crib(:window), :ada), :swapped(:window, :door)]
  possible = mornings(events, [0])
  expect possible.any(morning => morning.window.baby == :ada)
  expect possible.any(morning => morning.door.baby == :ada)
  expect not possible.any(morning => morning.middle.baby == :ada)
}
