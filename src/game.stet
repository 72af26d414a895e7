// One night's game, and what the player can do in it. This module knows nothing about the screen.
import ./dealer { Level }
import ./puzzle { Puzzle }

pub type Game {
  pub readonly level: Level,
  pub readonly number: Size,
  pub readonly puzzle: Puzzle,
  // The note that the player is on, counted through the whole night.
  pub selected: Size = 0,
}

pub fn Game.new(level: Level, number: Size, take puzzle: Puzzle) -> Game {
  Game { level, number, puzzle }
}

pub fn Game.deal(level: Level, number: Size) -> Game {
  Game(level, number, dealer.deal(level, number))
}
