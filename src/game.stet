// The order of play, and the strangers who wander in.
import random
import ./office { Move, News, Office }
import ./windows { Window }

const strangers_at_opening = 3
const stranger_chance = 0.4

// A stranger who sees this many people in a line goes home.
const daunting_line = 3

// Between calls, it's always the player's turn.
pub type Game { pub readonly office: Office, rng: random.Rng }

pub fn Game.new(seed: u64) -> Game {
  var game = Game { office: Office(), rng: random.new(seed) }
  for _ in 0..strangers_at_opening { game.admit_stranger() }
  game
}

pub fn Game.play(edit self, move: Move) { @office.play(move) }

pub fn Game.take_news(edit self) -> List<News> { @office.take_news() }

// Runs the game up to the player's turn in the next hour.
pub fn Game.end_turn(edit self) {
  @office.pass_hour()
  if @rng.chance(stranger_chance) { @admit_stranger() }
}

fn Game.admit_stranger(edit self) {
  window = Window.all[@rng.below(Window.all.size)]
  if @office.lines.at(window).size < daunting_line { @office.admit_stranger(window) }
}
