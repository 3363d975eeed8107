// What the clerks have to do in an hour, said apart from the code that does it. Only claims use
// this. In each definition, `office` is the office as it stands when the hour begins.
import ./household { has_valid_papers, is_wanted }
import ./lines { Ticket, complaint_hours }
import ./office { Office }
import ./papers { Paper }
import ./people { Family }
import ./windows { Window, lunch_left, work_ends }

// A number is called once there's no earlier one in its line, unless the clerk is at lunch.
pub spec fn is_called(office: Office, ticket: Ticket) -> Bool {
  ticket.visit is none
    and lunch_left(ticket.window, office.now) == 0
    and every other in office.lines.tickets {
      other.window != ticket.window or other.number >= ticket.number
    }
}

// When the clerk has spent so many hours on a ticket, and heard any complaint.
pub spec fn time_after(office: Office, ticket: Ticket, hours: Int) -> Int {
  work_ends(
    ticket.window,
    office.now,
    hours + if ticket.has_complaint { complaint_hours } else { 0 },
  )
}

// Whether an application has valid papers, and suits the family's plan if it has one.
pub spec fn is_eligible(office: Office, ticket: Ticket) -> Bool {
  ticket.holder is some(relative)
    and ticket.paper is some(paper)
    and has_valid_papers(office.household(relative.family).folder, paper, office.now)
    and is_wanted(
      office.household(relative.family).plan,
      paper,
      time_after(office, ticket, ticket.window.pace),
    )
}

// What a family is asked to pay at a window.
pub spec fn fee_due(office: Office, family: Family, window: Window) -> Int {
  ticket = office.lines.tickets.first_where(ticket => ticket.window == window) else return 0
  paper = ticket.paper else return 0
  is_due =
    ticket.holder?.family == family and is_called(office, ticket) and is_eligible(office, ticket)
  if is_due { paper.fee } else { 0 }
}

// A family's money once the first so many windows have called. It pays each fee that it can.
pub spec fn money_after(office: Office, family: Family, windows: Int) -> Int {
  window = Window.all.get(windows - 1) else return office.household(family).money
  left = money_after(office, family, windows - 1)
  fee = fee_due(office, family, window)
  if fee <= left { left - fee } else { left }
}

// Whether the clerk who calls this number approves the application.
pub spec fn is_granted(office: Office, ticket: Ticket) -> Bool {
  is_eligible(office, ticket)
    and ticket.holder is some(relative)
    and ticket.paper is some(paper)
    and paper.fee <= money_after(office, relative.family, Int(ticket.window))
}

// When the visit ends, for a number that's called in this hour. A refusal takes an hour.
pub spec fn visit_ends(office: Office, ticket: Ticket) -> Int {
  is_refused =
    ticket.holder is not none and ticket.paper is not none and not is_granted(office, ticket)
  time_after(office, ticket, if is_refused { 1 } else { ticket.window.pace })
}

// Whether `later` is what becomes of a ticket when the clerks call their numbers.
pub spec fn becomes(office: Office, ticket: Ticket, later: Ticket) -> Bool {
  if is_called(office, ticket) {
    ticket == Ticket { ..later, visit: none }
      and later.visit is some(visit)
      and visit.is_approved == is_granted(office, ticket)
      and visit.ends == visit_ends(office, ticket)
  } else {
    later == ticket
  }
}

// Whether a ticket's holder is done at the window when the hour ends.
pub spec fn is_finished(office: Office, ticket: Ticket) -> Bool {
  if ticket.visit is some(visit) {
    visit.ends <= office.now + 1
  } else {
    is_called(office, ticket) and visit_ends(office, ticket) <= office.now + 1
  }
}

// Whether an approved visit for a family's paper is over when the hour ends.
pub spec fn earns_stamp(office: Office, family: Family, paper: Paper) -> Bool {
  any ticket in office.lines.tickets {
    ticket.holder?.family == family
      and ticket.paper == paper
      and is_finished(office, ticket)
      and if ticket.visit is some(visit) { visit.is_approved } else { is_granted(office, ticket) }
  }
}
