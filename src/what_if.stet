// Tries moves on a copy of the office, to see what would come of them.
//
// Three functions predict when a number is called, in the real office or in a copy. They all assume
// that no rival moves and no stranger arrives. Each allows for more than the last, and costs more,
// so use the first that answers your question.
//
// - `Lines.expected_call` looks at one line, and gives everybody ahead a full visit. It knows
//   nothing of papers or money, so a refusal ahead can bring the call sooner. Use it where no
//   refusal is expected, as the planner does.
// - `forecast.forecast` follows all the numbers that one family holds, with their fees, stamps and
//   refusals, and gives everybody else a full visit. It doesn't see the errand lists. Use it to ask
//   whether a held number will be refused, as the board's BUT and the lists do.
// - `schedule.look_ahead` runs the real clerks on a copy, hour by hour, and starts the player's
//   errands as it goes. Everybody else gets a full visit. Use it for numbers that aren't taken yet,
//   for who's stuck, and for when the stand opens. It asks the lists what starts, so they can't use
//   it to decide.
import ./office { Move, Office }

// A copy of the office in which these moves have been made. Each has to be legal in its turn.
pub fn after_moves(office: Office, moves: [Move]) -> Office {
  var after = copy office
  for move in moves { play_legal(edit after, move) }
  after
}

// Makes a move that the program chose, so an illegal one is a bug. This changes the office that
// it's given: a copy that the caller keeps, or the real one in a rival's turn.
pub fn play_legal(edit office: Office, move: Move) {
  office.play(move) catch _ { panic("the program only chooses legal moves") }
}
