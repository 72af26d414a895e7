// What a note can say, and exactly what that means.
import ./nursery { Baby, Color, Crib, Nursery }

// How a parent points to a baby without a name: by a crib, or by a sleeper.
pub type Sign = in_crib(Crib) | wearing(Color)

pub type Direction = toward_door | toward_window

pub type Event =
  | recognized(Sign, Baby)
  | mistaken(Sign, Baby)  // It's anybody but this baby.
  | spotted(Crib, Color)
  | bottle(Sign)
  | changed(Sign, Color)
  | swapped(Crib, Crib)
  | muddled(Crib, Crib)  // Both babies were out at once, and may have gone back either way.
  | shifted(Direction)   // Everybody moves along one crib, and the last goes around.
  | small_talk

// Whether a note of this event would be true, if the nursery went from `before` to `after`. This is
// what the game's promises mean by a true note.
pub spec fn allows(event: Event, before: Nursery, after: Nursery) -> Bool {
  after.bottle == before.bottle and match event {
    :recognized(sign, baby) => after == before and is_baby(sign, before, baby)
    :mistaken(sign, baby) => after == before
      and any other in Baby.all { other != baby and is_baby(sign, before, other) }
    :spotted(crib, sleeper) => after == before and before.at(crib).sleeper == sleeper
    :bottle(sign) => after == before and is_baby(sign, before, before.bottle)
    :changed(sign, sleeper) => any crib in Crib.all {
      points_to(sign, before, crib) and is_change(crib, sleeper, before, after)
    }
    :swapped(one, other) => is_swap(one, other, before, after)
    :muddled(one, other) => after == before or is_swap(one, other, before, after)
    :shifted(:toward_door) =>
      after.middle == before.window and after.door == before.middle and after.window == before.door
    :shifted(:toward_window) =>
      after.middle == before.door and after.window == before.middle and after.door == before.window
    :small_talk => after == before
  }
}

spec fn points_to(sign: Sign, nursery: Nursery, crib: Crib) -> Bool {
  match sign {
    :in_crib(named) => crib == named
    :wearing(sleeper) => nursery.at(crib).sleeper == sleeper
  }
}

spec fn is_baby(sign: Sign, nursery: Nursery, baby: Baby) -> Bool {
  any crib in Crib.all {
    points_to(sign, nursery, crib) and nursery.at(crib).baby == baby
  }
}

spec fn is_change(crib: Crib, sleeper: Color, before: Nursery, after: Nursery) -> Bool {
  after.at(crib).baby == before.at(crib).baby
    and after.at(crib).sleeper == sleeper
    and before.at(crib).sleeper != sleeper
    and every rest in Crib.all { rest == crib or after.at(rest) == before.at(rest) }
}

spec fn is_swap(one: Crib, other: Crib, before: Nursery, after: Nursery) -> Bool {
  after.at(one) == before.at(other)
    and after.at(other) == before.at(one)
    and every rest in Crib.all {
      rest == one or rest == other or after.at(rest) == before.at(rest)
    }
}

// Returns none if nobody is wearing that sleeper.
fn Sign.crib(self, nursery: Nursery) -> Crib? {
  match self {
    :in_crib(crib) => crib
    :wearing(sleeper) => Crib.all.first_where(crib => nursery.at(crib).sleeper == sleeper)
  }
}

fn Sign.baby(self, nursery: Nursery) -> Baby? { nursery.at(try @crib(nursery)).baby }

// Returns each way that the nursery can be after this event. It's empty if the event can't happen.
pub fn Event.outcomes(self, before: Nursery) -> List<Nursery> {
  claim every after: Nursery { result.has(after) == allows(self, before, after) }

  match self {
    :recognized(sign, baby) => unchanged_if(sign.baby(before) == some(baby), before)
    :mistaken(sign, baby) => unchanged_if(sign.baby(before) is some(real) and real != baby, before)
    :spotted(crib, sleeper) => unchanged_if(before.at(crib).sleeper == sleeper, before)
    :bottle(sign) => unchanged_if(sign.baby(before) == some(before.bottle), before)
    :changed(sign, sleeper) => {
      crib = sign.crib(before) else return []
      after = before.changed(crib, sleeper) else return []
      [after]
    }
    :swapped(one, other) => [before.swapped(one, other)]
    :muddled(one, other) => [before, before.swapped(one, other)]
    :shifted(:toward_door) => [before.swapped(:middle, :door).swapped(:window, :middle)]
    :shifted(:toward_window) => [before.swapped(:window, :middle).swapped(:middle, :door)]
    :small_talk => [before]
  }
}

fn unchanged_if(is_true: Bool, nursery: Nursery) -> List<Nursery> {
  if is_true { [nursery] } else { [] }
}

// Returns 0, 1, 2 and so on, to choose all of these events.
pub fn positions(events: [Event]) -> List<Size> { List.filled_by(events.size, at => Size(at)) }
