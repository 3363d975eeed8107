// A computer family's turn.
import ./lines { Ticket }
import ./office { Move, Office, mover }
import ./people { Family }
import ./plan { Plan }
import ./planner { departures, due_moves, is_committed, make_plan }
import ./what_if { after_moves, play_legal }

// The moves that a family's best plan calls for in this hour.
pub fn planned_moves(office: Office, family: Family) -> List<Move> {
  claim every move in result { mover(move).family == family }

  plan = make_plan(office, family)
  leaving = departures(office, family, plan)
  if leaving.is_empty() { return due_moves(office, plan) }

  // Leaving shortens the lines, so the times have to be worked out again.
  leaving + planned_moves(after_moves(office, leaving), family)
}

pub fn take_turn(edit office: Office, family: Family) {
  claim office.now == old office.now and identical(office.households, old office.households)

  // A rival only moves its own relatives.
  claim every ticket in (old office).lines.tickets {
    ticket.holder?.family == family or office.lines.tickets.has(ticket)
  }

  claim every ticket in office.lines.tickets {
    ticket.holder?.family == family or (old office).lines.tickets.has(ticket)
  }

  for move in planned_moves(office, family) { play_legal(edit office, move) }
  if best_complaint(office, family) is some(move) { play_legal(edit office, move) }
}

// How far behind them the player can be, in hours, and still be thought worth a complaint.
table grudge(family: Family) -> Int {
  :crabb          => 3
  :pruitt or :you => 0
}

// The complaint that sets the player back furthest, net of what it costs this family. It's judged
// by planning for both of them, as if the complaint had been made.
fn best_complaint(office: Office, family: Family) -> Move? {
  claim if result is some(move) { mover(move).family == family }

  if office.bar_to_complaint(family) is not none { return none }
  players_plan = make_plan(office, :you)
  players_finish = try players_plan.finish()
  own_finish = try make_plan(office, family).finish()
  if players_finish > own_finish + grudge(family) { return none }

  var best: Move? = none, best_gain = 0
  for move in possible_complaints(office, family, players_plan) {
    after = after_moves(office, [move])
    harm = (make_plan(after, :you).finish() else continue) - players_finish
    if harm <= 0 { continue }
    cost = (make_plan(after, family).finish() else continue) - own_finish
    if harm - cost > best_gain {
      best = move
      best_gain = harm - cost
    }
  }

  best
}

// A relative who's waiting ahead of the player can add a complaint. One who's free can take a
// number where the player is about to.
fn possible_complaints(office: Office, family: Family, players_plan: Plan) -> List<Move> {
  claim every move in result { mover(move).family == family }

  var moves = List<Move>()
  for relative in family.relatives() {
    if office.lines.ticket_of(relative) is some(ticket)
        and not is_committed(ticket)
        and is_ahead_of_player(office, ticket) {
      moves.push(:add_complaint(relative))
    }
  }

  spare = family.relatives().first_where(relative => office.lines.find(relative) is none)
    else return moves
  for step in players_plan.steps {
    if step.joins is some(hour) and hour <= office.now + 1 {
      moves.push_unique(:complain(spare, step.paper.window))
    }
  }

  moves
}

fn is_ahead_of_player(office: Office, ticket: Ticket) -> Bool {
  office.lines.at(ticket.window)
    .any(other => other.number > ticket.number and other.holder?.family == Family.you)
}
