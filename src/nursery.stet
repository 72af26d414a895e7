// The nursery at one moment: who is in which crib, and in which sleeper.

pub table Baby | title: Str {
  ada          | "Ada"
  bo           | "Bo"
  cleo         | "Cleo"
}

// The cribs stand in this order.
pub table Crib | title: Str {
  window       | "Window crib"
  middle       | "Middle crib"
  door         | "Door crib"
}

// The family has one sleeper of each color.
pub type Color = red | yellow | green | blue | purple

pub data Occupant { baby: Baby, sleeper: Color }

// `bottle` is the baby who gets the early bottle, so it's the same all night.
pub type Nursery {
  pub readonly window: Occupant,
  pub readonly middle: Occupant,
  pub readonly door: Occupant,
  pub readonly bottle: Baby,
}
  // **One place.** Each baby is in exactly one crib.
  claim @window.baby != @middle.baby and @middle.baby != @door.baby and @door.baby != @window.baby
  claim @window.sleeper != @middle.sleeper
    and @middle.sleeper != @door.sleeper
    and @door.sleeper != @window.sleeper

// Returns none if a baby or a sleeper would be in two cribs.
pub fn Nursery.of(window: Occupant, middle: Occupant, door: Occupant, bottle: Baby) -> Nursery? {
  if not are_apart(window, middle) or not are_apart(middle, door) or not are_apart(door, window) {
    return none
  }

  Nursery { window, middle, door, bottle }
}

fn are_apart(one: Occupant, other: Occupant) -> Bool {
  one.baby != other.baby and one.sleeper != other.sleeper
}

pub fn Nursery.at(self, crib: Crib) -> Occupant {
  match crib {
    :window => @window
    :middle => @middle
    :door => @door
  }
}

// The two babies trade cribs, and keep their sleepers.
pub fn Nursery.swapped(self, one: Crib, other: Crib) -> Nursery {
  Nursery {
    window: @at(traded(:window, one, other)),
    middle: @at(traded(:middle, one, other)),
    door: @at(traded(:door, one, other)),
    bottle: @bottle,
  }
}

pub fn traded(crib: Crib, one: Crib, other: Crib) -> Crib {
  if crib == one { other } else if crib == other { one } else { crib }
}

// Counts toward the door, and goes around at each end.
pub fn Crib.along(self, steps: Int) -> Crib {
  Crib.all[(Int(self) + steps).floor_mod(Crib.all.size)]
}

// Returns none if somebody is already wearing that sleeper.
pub fn Nursery.changed(self, crib: Crib, sleeper: Color) -> Nursery? {
  if @at(crib).sleeper == sleeper { return none }
  dressed = Occupant { baby: @at(crib).baby, sleeper }
  match crib {
    :window => Nursery.of(dressed, @middle, @door, @bottle)
    :middle => Nursery.of(@window, dressed, @door, @bottle)
    :door => Nursery.of(@window, @middle, dressed, @bottle)
  }
}

// **No baby is in two places at once, and none goes missing.**
pub proof fn everyone_has_one_place(nursery: Nursery, baby: Baby) {
  claim any crib in Crib.all { nursery.at(crib).baby == baby }
  claim every one: Crib, other: Crib {
    if nursery.at(one).baby == baby and nursery.at(other).baby == baby { one == other }
  }
}
