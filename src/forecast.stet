// Works out how a relative's visit will go, if nobody moves.
// what_if.stet compares the ways to predict.
import ./clock { Hour }
import ./household { Refusal, daily_allowance, lack }
import ./lines { Ticket }
import ./office { Office }
import ./papers { Folder, Paper }
import ./windows { Window }

pub data Forecast { called: Hour, ends: Hour, refusal: Refusal? }

// One visit can decide the next, by its stamp, its fee or its length. So this goes through them in
// the order that the clerks will. Strangers and other families are taken to get a full visit.
pub fn forecast(office: Office, wanted: Ticket) -> Forecast {
  family = wanted.holder?.family else panic("nobody asks about a stranger")
  household = office.household(family)
  var tickets = copy office.lines.tickets, free_from = List.filled(Window.all.size, office.now)
  var stamps = List<(Paper, Hour)>(), spent = 0
  loop {
    next = tickets.find_min_by(
      ticket => (next_call(ticket.window, free_from), Int(ticket.window), ticket.number)
    ) else panic("the wanted ticket is in a line")
    ticket = tickets.remove(next)
    called = next_call(ticket.window, free_from)
    var ends = ticket.end_if_called(called), refusal: Refusal? = none
    if ticket.holder?.family == family and ticket.paper is some(paper) {
      if ticket.visit is some(visit) {
        if visit.is_approved { stamps.push((paper, ends)) }
      } else {
        mornings = clock.day(called) - clock.day(office.now)
        money = household.money + mornings * daily_allowance - spent
        refusal = lack(folder_at(household.folder, stamps, called), paper, called)
        if refusal is none and money < paper.fee { refusal = :cannot_pay }
        if refusal is none {
          spent += paper.fee
          stamps.push((paper, ends))
        } else {
          ends = ticket.end_if_refused(called)
        }
      }
    }

    if ticket.number == wanted.number { return Forecast { called, ends, refusal } }
    free_from[Int(ticket.window)] = ends
  }
}

fn next_call(window: Window, free_from: [Hour]) -> Hour { window.next_open(free_from[Int(window)]) }

// A folder with those of the stamps that have been given by that hour.
fn folder_at(take folder: Folder, stamps: [(Paper, Hour)], hour: Hour) -> Folder {
  for (paper, stamped) in stamps {
    if stamped <= hour { folder.stamp(paper, stamped) }
  }

  folder
}
