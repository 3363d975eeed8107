// A computer family's turn.
import ./office { Move, Office }
import ./people { Family }
import ./planner { departures, errands, make_plan }

// The moves that a family's best plan calls for in this hour.
pub fn scheduled_moves(office: Office, family: Family) -> List<Move> {
  plan = make_plan(office, family)
  leaving = departures(office, family, plan)
  if leaving.is_empty() { return errands(office, plan) }

  // Leaving shortens the lines, so the times have to be worked out again.
  var after = copy office
  for move in leaving { play(edit after, move) }
  leaving + scheduled_moves(after, family)
}

pub fn take_turn(edit office: Office, family: Family) {
  for move in scheduled_moves(office, family) { play(edit office, move) }
}

fn play(edit office: Office, move: Move) {
  office.play(move) catch _ { panic("a rival only chooses legal moves") }
}
