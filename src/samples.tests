// Values that several modules' tests share.
import ./nursery { Baby, Color, Nursery, Occupant }

// Takes the babies and their sleepers from the window to the door.
pub fn nursery_of(babies: [Baby; 3], sleepers: [Color; 3], bottle: Baby) -> Nursery {
  Nursery.of(
    Occupant { baby: babies[0], sleeper: sleepers[0] },
    Occupant { baby: babies[1], sleeper: sleepers[1] },
    Occupant { baby: babies[2], sleeper: sleepers[2] },
    bottle,
  ) else panic("a baby or a sleeper is in two cribs")
}

pub fn bedtime() -> Nursery { nursery_of([:ada, :bo, :cleo], [:red, :yellow, :green], :bo) }
