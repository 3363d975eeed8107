// Please Take a Number: reads the player's lines, and prints the session's answers.
import cli
import io
import ./session { Session }

// A seed that's picked for the player is short enough to type again.
const picked_seeds = 100_000

// Race two rival families through the permit office, to open a lemonade stand.
data Options {
  seed: u64?,  // replay the game with this number
}

Options is cli.Cli { seed as "--seed N" }

fn main() -> u8 {
  options = cli.read<Options>("take-a-number") catch e { return cli.report(e) }
  play(options.seed else u64(Random.below(picked_seeds))) catch e {
    return io.report(1, "take-a-number: {e}")
  }

  0
}

fn play(seed: u64) {
  var session = Session(seed), input = io.stdin()
  Console.print("Game {seed} of {session.greeting()}")
  while not session.is_over {
    line = input.read_line() else return
    Console.print(session.respond(line.utf8_lossy()))
  }
}
