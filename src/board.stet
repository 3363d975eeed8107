// Draws the office: the lines, everybody's papers, and how things stand for your relatives.
import unicode
import ./clock { date }
import ./errands { Errand, ErrandLists }
import ./forecast { forecast }
import ./lines { Ticket }
import ./office { Office }
import ./papers { Paper, needs }
import ./people { Family, Relative, rivals }
import ./schedule { Stuck, look_ahead }
import ./windows { Window }

const width = 79

pub fn draw(office: Office, lists: ErrandLists) -> Text {
  heading = "=== {date(office.now)} ".pad_end(width, '=')
  queues = Window.all.map(window => queue(office, window)).join("\n")
  "{heading}\n{queues}\n\n{paper_table(office)}\n{relative_table(office, lists)}"
}

fn queue(office: Office, window: Window) -> Text {
  lunch = if window.is_at_lunch(office.now) { "AT LUNCH" } else { "lunch" }
  clerk = "{window.clerk}, {window.pace}h each, {lunch} {window.lunch_starts}-{window.lunch_ends}"
  opening = date(office.lines.next_opening(window, office.now))
  heading = "{window.title.upper_ascii().pad_end(9)}{clerk.pad_end(38)}next opening {opening}"
  entries = office.lines.at(window).map(ticket => entry(ticket))
  if entries.is_empty() { heading } else { "{heading}\n{wrapped(entries)}" }
}

// Brackets mark whoever is at the window.
fn entry(ticket: Ticket) -> Text {
  who = ticket.holder?.title else "stranger"
  paper = if ticket.paper is some(wanted) { ": {wanted.name}" } else { "" }
  complaint = if ticket.has_complaint { " +COMPLAINT" } else { "" }
  text = "#{ticket.number} {who}{paper}{complaint}"
  if ticket.visit is none { text } else { "[{text}]" }
}

fn wrapped(entries: [Text]) -> Text {
  var rows = List<Text>(), row = " "
  for text in entries {
    if row.size + text.size + 3 > width { rows.push(replace(edit row, " ")) }
    row.add(" < {text}")
  }

  rows.push(row)
  rows.join("\n")
}

fn paper_table(office: Office) -> Text {
  var heading: List<Text> = ["PAPER", "AT", "FEE", "LASTS", "NEEDS"]
  var rows = List<List<Text>>()
  for paper in Paper.all {
    lifetime = if paper == :permit { "" } else { "{paper.lifetime}h" }
    wanted = needs(paper).map(need => need.name).join(" ")
    rows.push([
      paper.name,
      paper.window.title,
      "${paper.fee}",
      lifetime,
      wanted,
      expiry_cell(office, :you, paper),
    ])
  }

  heading.push("YOURS EXPIRES")
  rival_rows = rivals.map(family => rival_row(office, family))
  unicode.format_table([heading] + rows, []) + unicode.format_table(rival_rows, [])
}

fn expiry_cell(office: Office, family: Family, paper: Paper) -> Text {
  expiry = office.household(family).folder.expiry(paper) else return "-"
  if expiry <= office.now { "EXPIRED" } else { "{date(expiry)} ({expiry - office.now}h)" }
}

// A rival's money, and its valid papers with the hours that each has left.
fn rival_row(office: Office, family: Family) -> List<Text> {
  household = office.household(family)
  var valid = List<Text>()
  for paper in Paper.all {
    if household.folder.expiry(paper) is some(expiry) and expiry > office.now {
      valid.push("{paper.name} ({expiry - office.now}h)")
    }
  }

  held = if valid.is_empty() { "no valid papers" } else { valid.join(" ") }
  ["{family.surname}s", "${household.money}", held]
}

fn relative_table(office: Office, lists: ErrandLists) -> Text {
  forms = office.forms_left(:you).with_noun("complaint form", "complaint forms")
  ahead = look_ahead(office, lists)
  var rows = List<Text>()
  for relative in Family.you.relatives() {
    rows.push("  {relative.title.pad_end(6)}{status(office, relative)}")
    list = lists.of(relative)
    if not list.is_empty() { rows.push(errand_row(list, ahead.stuck_at(relative))) }
  }

  "You have ${office.household(:you).money} and {forms}.\n{rows.join("\n")}"
}

fn errand_row(list: [Errand], stuck: Stuck?) -> Text {
  var names = list.map(errand => errand.text())
  if stuck?.position is some(at) { names[at].add(" (STUCK)") }
  "        then {names.join(", ")}"
}

// What a relative is doing, with a warning if it looks like ending in a refusal.
pub fn status(office: Office, relative: Relative) -> Text {
  ticket = office.lines.ticket_of(relative) else return "is free"
  expected = forecast(office, ticket)
  ends = date(expected.ends)
  if ticket.visit is some(visit) {
    outcome = if visit.is_approved and ticket.paper is some(paper) {
      "{paper.name} stamped"
    } else {
      "free"
    }

    return "is at the {ticket.window.title} window: {outcome} {ends}"
  }

  waiting = "holds #{ticket.number} at {ticket.window.title}: called {date(expected.called)}"
  paper = ticket.paper else return "{waiting}, free {ends}"
  match expected.refusal {
    none => "{waiting}, {paper.name} stamped {ends}"
    some(:missing(need)) => "{waiting}, BUT with no {need.name} yet"
    some(:expired(need)) => "{waiting}, BUT with an expired {need.name}"
    some(:cannot_pay) => "{waiting}, BUT short of the ${paper.fee} fee"
    some(:unwanted) => panic("a forecast doesn't go by anybody's plan")
  }
}
