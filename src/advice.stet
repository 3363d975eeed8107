// Shows what lies ahead: the rivals' plans, the player's schedule, and a hint.
import unicode
import ./clock { date }
import ./narration
import ./office { Move, Office }
import ./papers { Paper }
import ./people { Family, Relative, rivals }
import ./plan { Plan, Step }
import ./planner { make_plan }
import ./rival { planned_moves }
import ./schedule { Application, Schedule }
import ./windows { Window }

// The families in `moved` have already had their turn in this hour.
pub fn rival_plans(office: Office, moved: [Family]) -> Text {
  rivals
    .map(family => rival_plan(family, make_plan(office, family, has_moved: moved.has(family))))
    .join("\n\n")
}

fn rival_plan(family: Family, plan: Plan) -> Text {
  if plan.steps.is_empty() { return "The {family.surname}s have nothing more planned." }
  timetable(family, plan.steps.map(step => application_for(step)))
}

fn application_for(step: Step) -> Application {
  Step { paper, relative, joins, called, stamped } = step
  Application { paper, relative, joins, called, stamped }
}

pub fn players_schedule(ahead: Schedule) -> Text {
  var parts = List<Text>()
  if not ahead.applications.is_empty() { parts.push(timetable(:you, ahead.applications)) }
  for stuck in ahead.stuck { parts.push(narration.stuck_line(stuck)) }
  parts.push(
    if ahead.opens is some(hour) { "You would open on {date(hour)}." } else { "You wouldn't open." }
  )
  parts.join("\n")
}

fn timetable(family: Family, applications: [Application]) -> Text {
  heading: List<Text> = [
    "THE {family.surname.upper_ascii()}S",
    "PAPER",
    "JOINS",
    "CALLED",
    "STAMPED",
    "EXPIRES",
  ]
  unicode.format_table([heading] + applications.map(visit => row(visit)), []).trim_end()
}

fn row(visit: Application) -> List<Text> {
  joins = if visit.joins is some(hour) { date(hour) } else { "in line" }
  cells: List<Text> = [visit.relative.title, visit.paper.name, joins, date(visit.called)]
  stamped = visit.stamped else return cells + ["DENIED", ""]
  expires = if visit.paper == :permit { "" } else { date(visit.paper.expiry(stamped)) }
  cells + [date(stamped), expires]
}

// What a rival would do in the player's place, apart from complaining.
pub fn hint(office: Office) -> Text {
  commands = without_round_trips(office, planned_moves(office, :you)).map(move => command(move))
  "Gran suggests: {(commands + ["wait"]).join(", ")}"
}

// Leaves out each pair of moves that gives up a place and takes it again, to no effect. Relatives
// are tried in the order that they rejoin, since one can only stay put if those ahead of them do.
fn without_round_trips(office: Office, moves: [Move]) -> List<Move> {
  var kept = copy moves
  for move in moves {
    if move is :send(who, _) and moves.has(:leave(who)) {
      fewer = kept.filter(other => other != move and other != :leave(who))
      if lines_after(office, fewer) == lines_after(office, moves) { kept = fewer }
    }
  }

  kept
}

// Who would stand in each line after these moves, and for which paper.
fn lines_after(office: Office, moves: [Move]) -> List<List<(Relative?, Paper?)>> {
  var after = copy office
  for move in moves {
    after.play(move) catch _ { panic("a hint only has legal moves") }
  }

  Window.all.map(window => after.lines.at(window).map(ticket => (ticket.holder, ticket.paper)))
}

fn command(move: Move) -> Text {
  match move {
    :send(who, paper) => "{who.name} {paper.name}"
    :leave(who) => "leave {who.name}"
    :complain(who, window) => "complain {who.name} {window.name}"
    :add_complaint(who) => "complain {who.name}"
  }
}

test "a hint names the commands to type" {
  var office = Office()
  office.play(:send(:gran, :permit))
  expect hint(office) == "Gran suggests: leave gran, kid recipe, uncle address, gran photo, wait"
}

test "the plans show each rival's way to the permit" {
  var office = Office()
  office.play(:send(:bea, :address))
  rows = rival_plans(office, []).lines().map(line => line.words().list().join(" "))
  expect rows.has("Bea Crabb address in line Mon 9:00 Mon 11:00 Tue 15:00")
  expect rows.count(line => line.contains(" permit ")) == 2
}
