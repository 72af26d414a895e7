// Reasons about the notes the way a player does. A thread is one baby, followed through a crib or a
// sleeper for as long as nothing disturbs it. Notes tie threads together and put names to them, and
// the three cribs always hold three different babies.
//
// This finds less than the solver does, on purpose. It makes no guesses, and doesn't argue from
// which sleepers were free.
import ./events { Event, Sign }
import ./nursery { Baby, Color, Crib }
import ./puzzle { Question }

// An index into `suspects`.
type Thread = Size

pub type Threads {
  // The babies that each thread might still be.
  suspects: List<Set<Baby>> = [],
  // Pairs of threads that are the same baby.
  ties: List<(Thread, Thread)> = [],
  // Threads that were in the three cribs at the same moment.
  trios: List<[Thread; 3]> = [],
  // The current thread of each crib, of each sleeper and of the bottle.
  cribs: [Thread; 3] = [0; 3],
  sleepers: [Thread; 5] = [0; 5],
  bottle: Thread = 0,
}

// Relies only on the notes at the positions in `chosen`. A thread breaks at any other note that
// might have disturbed it.
pub fn follow(events: [Event], chosen: [Size]) -> Threads {
  var threads = Threads {}
  threads.lose_track_of(Crib.all)
  for sleeper in Color.all { threads.sleepers[Int(sleeper)] = threads.start() }
  threads.bottle = threads.start()
  for at, event in events {
    if chosen.has(at) { threads.read(event) } else { threads.skip(event) }
  }

  while threads.narrow() {}
  threads
}

// The babies that might still be the answer.
pub fn Threads.suspects_for(self, question: Question) -> Set<Baby> {
  thread = match question {
    :window => @thread_of(:in_crib(:window))
    :middle => @thread_of(:in_crib(:middle))
    :door => @thread_of(:in_crib(:door))
    :bottle => @bottle
  }

  @suspects[thread]
}

pub fn Threads.settle_everything(self) -> Bool {
  Question.all.all(question => @suspects_for(question).size == 1)
}

fn Threads.start(edit self) -> Thread {
  @suspects.push(Set.of(Baby.all))
  @suspects.size - 1
}

fn Threads.thread_of(self, sign: Sign) -> Thread {
  match sign {
    :in_crib(crib) => @cribs[Int(crib)]
    :wearing(sleeper) => @sleepers[Int(sleeper)]
  }
}

fn Threads.lose_track_of(edit self, cribs: [Crib]) {
  for crib in cribs { @cribs[Int(crib)] = @start() }
  @trios.push(@cribs)
}

fn Threads.read(edit self, event: Event) {
  match event {
    :recognized(sign, baby) => @suspects[@thread_of(sign)].retain(suspect => suspect == baby)
    :mistaken(sign, baby) => @suspects[@thread_of(sign)].retain(suspect => suspect != baby)
    :spotted(crib, sleeper) =>
      @ties.push((@thread_of(:in_crib(crib)), @thread_of(:wearing(sleeper))))
    :bottle(sign) => @ties.push((@bottle, @thread_of(sign)))
    :changed(sign, sleeper) => @sleepers[Int(sleeper)] = @thread_of(sign)
    :swapped(one, other) => @cribs.swap(Int(one), Int(other))
    :muddled(one, other) => @lose_track_of([one, other])
    :shifted(:toward_door) => @cribs = [@cribs[2], @cribs[0], @cribs[1]]
    :shifted(:toward_window) => @cribs = [@cribs[1], @cribs[2], @cribs[0]]
    :small_talk => {}
  }
}

fn Threads.skip(edit self, event: Event) {
  match event {
    :changed(_, sleeper) => @sleepers[Int(sleeper)] = @start()
    :swapped(one, other) | :muddled(one, other) => @lose_track_of([one, other])
    :shifted(_) => @lose_track_of(Crib.all)
    :recognized(_, _) | :mistaken(_, _) | :spotted(_, _) | :bottle(_) | :small_talk => {}
  }
}

// Goes over the ties and the trios once, and returns whether that cleared any suspect.
fn Threads.narrow(edit self) -> Bool {
  before = @suspects.sum(babies => babies.size)
  for (one, other) in @ties {
    both = @suspects[one].intersection(@suspects[other])
    @suspects[one] = both
    @suspects[other] = both
  }

  for trio in @trios {
    for at, thread in trio {
      left = copy @suspects[trio[(at + 1) % 3]]
      right = copy @suspects[trio[(at + 2) % 3]]
      @suspects[thread].retain(baby => leaves_room(baby, left, right))
    }
  }

  @suspects.sum(babies => babies.size) < before
}

// Whether the other two cribs could be filled without this baby.
fn leaves_room(baby: Baby, left: Set<Baby>, right: Set<Baby>) -> Bool {
  left.any(one => one != baby and right.any(other => other != baby and other != one))
}
