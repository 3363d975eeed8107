// Works out the answer to `hint`.
import ./office { Move, Office }
import ./papers { Paper }
import ./people { Relative }
import ./rival { planned_moves }
import ./what_if { after_moves }
import ./windows { Window }

// What a rival would do in the player's place, apart from complaining.
pub fn hint(office: Office) -> Text {
  typed = without_round_trips(office, planned_moves(office, :you)).map(move => as_typed(move))
  "Gran suggests: {(typed + ["wait"]).join(", ")}"
}

// Leaves out each pair of moves that gives up a place and takes it again, to no effect. Relatives
// are tried in the order that they rejoin, since one can only stay put if those ahead of them do.
fn without_round_trips(office: Office, moves: [Move]) -> List<Move> {
  var kept = copy moves
  for move in moves {
    if move is :send(who, _) and moves.has(:leave(who)) {
      fewer = kept.filter(other => other != move and other != :leave(who))
      if lines_after(office, fewer) == lines_after(office, moves) { kept = fewer }
    }
  }

  kept
}

// Who would stand in each line after these moves, and for which paper.
fn lines_after(office: Office, moves: [Move]) -> List<List<(Relative?, Paper?)>> {
  after = after_moves(office, moves)
  Window.all.map(window => after.lines.at(window).map(ticket => (ticket.holder, ticket.paper)))
}

fn as_typed(move: Move) -> Text {
  match move {
    :send(who, paper) => "{who.name} {paper.name}"
    :leave(who) => "leave {who.name}"
    :complain(who, window) => "complain {who.name} {window.name}"
    :add_complaint(who) => "complain {who.name}"
  }
}
