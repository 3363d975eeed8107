// Shows the planner's work: the rivals' schedules, and a hint for the player.
import unicode
import ./clock { date }
import ./office { Move, Office }
import ./people { Family, rivals }
import ./plan { Plan, Step }
import ./planner { make_plan }
import ./rival { scheduled_moves }

// The leaders are those who have already had their turn in this hour.
pub fn rival_plans(office: Office, leaders: [Family]) -> Text {
  rivals
    .map(family => schedule(family, make_plan(office, family, has_moved: leaders.has(family))))
    .join("\n\n")
}

fn schedule(family: Family, plan: Plan) -> Text {
  if plan.steps.is_empty() { return "The {family.surname}s have nothing more planned." }
  heading: List<Text> = [
    "THE {family.surname.upper_ascii()}S",
    "PAPER",
    "JOINS",
    "CALLED",
    "STAMPED",
    "EXPIRES",
  ]
  unicode.format_table([heading] + plan.steps.map(step => row(step)), []).trim_end()
}

fn row(step: Step) -> List<Text> {
  joins = if step.joins is some(hour) { date(hour) } else { "in line" }
  expires = if step.paper == :permit { "" } else { date(step.paper.expiry(step.stamped)) }
  [step.relative.title, step.paper.name, joins, date(step.called), date(step.stamped), expires]
}

// What a rival would do in the player's place, apart from complaining.
pub fn hint(office: Office) -> Text {
  commands = scheduled_moves(office, :you).map(move => command(move))
  "Gran suggests: {(commands + ["wait"]).join(", ")}"
}

fn command(move: Move) -> Text {
  match move {
    :send(who, paper) => "{who.name} {paper.name}"
    :leave(who) => "leave {who.name}"
    :complain(who, window) => "complain {who.name} {window.name}"
  }
}

test "a hint names the commands to type" {
  var office = Office()
  office.play(:send(:gran, :permit))
  expect hint(office) == "Gran suggests: leave gran, kid recipe, uncle address, gran photo, wait"
}

test "the schedules show each rival's way to the permit" {
  var office = Office()
  office.play(:send(:bea, :address))
  rows = rival_plans(office, []).lines().map(line => line.words().list().join(" "))
  expect rows.has("Bea Crabb address in line Mon 9:00 Mon 11:00 Tue 15:00")
  expect rows.count(line => line.contains(" permit ")) == 2
}
