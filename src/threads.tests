import ./dealer { Level }
import ./events { positions }
import ./notes { events_of }
import ./nursery { Nursery }
import ./samples { short_night }
import ./solver

fn follow_all(events: [Event]) -> Threads { follow(events, positions(events)) }
fn mornings_after(events: [Event]) -> Set<Nursery> { solver.mornings(events, positions(events)) }

test "a name is followed through a change of clothes and a muddle" {
  threads = follow_all(short_night)
  expect threads.suspects_for(:door) == Set.of([Baby.ada])
  expect threads.suspects_for(:bottle) == Set.of([Baby.bo])
}

test "the baby who is never named is found by elimination" {
  expect follow_all(short_night).suspects_for(:middle) == Set.of([Baby.cleo])
}

test "a thread breaks at a move that's skipped, but only if it's in one of those cribs" {
  events: List<Event> = [
    :recognized(:in_crib(:window), :ada),
    :swapped(:middle, :door),
    :swapped(:window, :door),
  ]
  expect follow(events, [0, 2]).suspects_for(:door) == Set.of([Baby.ada])
  expect follow(events, [0, 1]).suspects_for(:door).size == 3
}

test "it doesn't argue from which sleepers were free" {
  // The purple sleeper was free by the third note, so Ada must have been the one who was changed.
  events: List<Event> = [
    :recognized(:wearing(:purple), :ada),
    :changed(:in_crib(:middle), :blue),
    :changed(:wearing(:blue), :purple),
  ]
  expect mornings_after(events).all(morning => morning.middle.baby == :ada)
  expect follow_all(events).suspects_for(:middle).size == 3
}

test "it never rules out what the solver allows" (events: List<Event>, skipped: List<u8>) {
  // Each note that would contradict the earlier ones is left out, or few would allow any morning.
  var consistent = List<Event>()
  for event in events.first_items(16) {
    if not mornings_after(consistent + [event]).is_empty() { consistent.push(event) }
  }

  chosen = positions(consistent).filter(at => not skipped.any(each => each == at))
  threads = follow(consistent, chosen)
  for morning in solver.mornings(consistent, chosen) {
    expect Question.all.all(
      question => threads.suspects_for(question).has(question.answer(morning))
    )
  }
}

test "the threads of a dealt night lead to its answers" (level: Level, number: Size) {
  night = dealer.deal(level, number)
  threads = follow_all(events_of(night.notes))
  for question in Question.all {
    expect threads.suspects_for(question) == Set.of([night.answer(question)])
  }
}
