// Positions from real games, for the tests of several modules.
import ./game { Game }
import ./office { Office }
import ./rival { planned_moves }

// The office once a player who follows the hints has given their orders for that hour.
pub fn after_hints(seed: u64, hour: Int) -> Office {
  var game = Game(seed)
  loop {
    for move in planned_moves(game.office, :you) { game.play(move) }
    if game.office.now == hour { return game.office }
    game.end_turn()
  }
}
