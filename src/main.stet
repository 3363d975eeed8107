// Please Take a Number: reads the player's lines, and prints the session's answers.
import cli
import io
import ./errands { ErrandLists }
import ./game { Game }
import ./hints
import ./household { Household }
import ./lines { Lines }
import ./office { Office }
import ./rival
import ./schedule
import ./session { Session }

// The office's rules are proved of `play`, `admit_stranger` and `pass_hour`. These make sure that
// no other code touches the lines, the money or the papers, and that only `end_turn` passes time.
// `look_ahead` can only read the game's office, and passes time in a copy that it then drops.
claim never uses Lines.join except [Office.play, Office.admit_stranger]
claim never uses Lines.leave except [Office.play, Office.pass_hour]
claim never uses Lines.change_paper except [Office.play]
claim never uses Lines.add_complaint except [Office.play]
claim never uses Lines.call except [Office.pass_hour]
claim never uses Lines.forget_rivals except [schedule.look_ahead]
claim never uses Household.apply except [Office.pass_hour]
claim never uses Household.receive except [Office.pass_hour]
claim never uses Household.collect_allowance except [Office.pass_hour]
claim never uses Office.pass_hour except [Game.end_turn, schedule.look_ahead]
claim never uses rival.take_turn except [Game.end_turn]

// Moves are only made by the player's orders and in a rival's turn. The other functions here can
// only read the game's office, and try their moves on a copy.
claim never uses Office.play except [
  Game.play,
  rival.take_turn,
  hints.hint,
  ErrandLists.take_orders,
  schedule.look_ahead,
]

// A seed that's picked for the player is short enough to type again.
const picked_seeds = 100_000

// Race two rival families through the permit office, to open a lemonade stand.
data Options {
  seed: u64?,  // replay the game with this number
}

Options is cli.Cli { seed as "--seed N" }

fn main() -> u8 {
  options = cli.read<Options>("take-a-number") catch e { return cli.report(e) }
  play(options.seed else u64(Random.below(picked_seeds))) catch e {
    return io.report(1, "take-a-number: {e}")
  }

  0
}

fn play(seed: u64) {
  var session = Session(seed), input = io.stdin()
  Console.print("Game {seed} of {session.greeting()}")
  while not session.is_over {
    line = input.read_line() else return
    Console.print(session.respond(line.utf8_lossy()))
  }
}
