// Lays out the answers to `plans` and `schedule`, which share one kind of table.
import unicode
import ./clock { date }
import ./narration
import ./office { Office }
import ./people { Family, rivals }
import ./plan { Plan, Step }
import ./planner { make_plan }
import ./schedule { Application, Schedule }

// The families in `moved` have already had their turn in this hour.
pub fn rival_plans(office: Office, moved: [Family]) -> Text {
  rivals
    .map(family => rival_plan(family, make_plan(office, family, has_moved: moved.has(family))))
    .join("\n\n")
}

fn rival_plan(family: Family, plan: Plan) -> Text {
  if plan.steps.is_empty() { return "The {family.surname}s have nothing more planned." }
  timetable(family, plan.steps.map(step => application_for(step)))
}

fn application_for(step: Step) -> Application {
  Step { paper, relative, joins, called, stamped } = step
  Application { paper, relative, joins, called, stamped }
}

pub fn players_schedule(ahead: Schedule) -> Text {
  var parts = List<Text>()
  if not ahead.applications.is_empty() { parts.push(timetable(:you, ahead.applications)) }
  for stuck in ahead.stuck { parts.push(narration.stuck_line(stuck)) }
  parts.push(
    if ahead.opens is some(hour) { "You would open on {date(hour)}." } else { "You wouldn't open." }
  )
  parts.join("\n")
}

fn timetable(family: Family, applications: [Application]) -> Text {
  heading: List<Text> = [
    "THE {family.surname.upper_ascii()}S",
    "PAPER",
    "JOINS",
    "CALLED",
    "STAMPED",
    "EXPIRES",
  ]
  unicode.format_table([heading] + applications.map(visit => row(visit)), []).trim_end()
}

fn row(visit: Application) -> List<Text> {
  joins = if visit.joins is some(hour) { date(hour) } else { "in line" }
  cells: List<Text> = [visit.relative.title, visit.paper.name, joins, date(visit.called)]
  stamped = visit.stamped else return cells + ["DENIED", ""]
  expires = if visit.paper == :permit { "" } else { date(visit.paper.expiry(stamped)) }
  cells + [date(stamped), expires]
}
