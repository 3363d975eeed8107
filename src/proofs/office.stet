// How the office stands partway through an hour. The proof of `pass_hour` goes by way of these.
part of office

// Whether the first so many windows have called their numbers since `start`, and that's all.
spec fn have_called(start: Office, office: Office, windows: Int) -> Bool {
  office.now == start.now
    and office.lines.tickets.size == start.lines.tickets.size
    and (every at, ticket in start.lines.tickets {
      if Int(ticket.window) < windows {
        becomes(start, ticket, office.lines.tickets[at])
      } else {
        office.lines.tickets[at] == ticket
      }
    })
    and every family: Family {
      office.household(family).money == money_after(start, family, windows)
        and office.household(family).folder == start.household(family).folder
        and office.household(family).plan == start.household(family).plan
    }
}

// Whether a ticket's visit is over, at one of the windows in `from..until`.
spec fn is_over(ticket: Ticket, now: Hour, from: Int, until: Int) -> Bool {
  from <= Int(ticket.window) < until and ticket.visit is some(visit) and visit.ends <= now
}

// Whether the windows in `from..until` have ended the visits that are over, and that's all.
spec fn have_ended(start: Office, office: Office, from: Int, until: Int) -> Bool {
  before = start.lines.tickets
  after = office.lines.tickets
  office.now == start.now
    and (every ticket in before { is_over(ticket, start.now, from, until) or after.has(ticket) })
    and (every ticket in after {
      before.has(ticket) and not is_over(ticket, start.now, from, until)
    })
    and every family: Family {
      office.household(family).money == start.household(family).money
        and office.household(family).plan == start.household(family).plan
        and every paper: Paper {
          is_stamped = any ticket in before {
            is_over(ticket, start.now, from, until)
              and is_approved(ticket)
              and ticket.paper == paper
              and ticket.holder?.family == family
          }

          stamp_of(office, family, paper)
            == if is_stamped { some(start.now) } else { stamp_of(start, family, paper) }
        }
    }
}
