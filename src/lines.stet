// Who's standing where. This module only keeps order, and never looks at anybody's papers.
import ./clock { Hour }
import ./papers { Paper }
import ./people { Family, Relative }
import ./windows { Window }

// What a complaint adds to a visit.
pub const complaint_hours = 2

// Even the slowest clerk can say no this quickly.
const refusal_hours = 1

// A turn at the window.
pub data Visit { ends: Hour, is_approved: Bool }

pub data Ticket {
  number: Int,
  window: Window,
  holder: Relative?,  // This is none for a stranger.
  paper: Paper?,
  has_complaint: Bool = false,
  visit: Visit? = none,  // This is none until the number is called.
}

pub fn Ticket.extra_hours(self) -> Int {
  if @has_complaint { complaint_hours } else { 0 }
}

// When a full visit that begins at `hour` ends. One that has already begun keeps its own end.
pub fn Ticket.end_if_called(self, hour: Hour) -> Hour {
  @visit?.ends else @window.finish(hour, @window.pace + @extra_hours())
}

pub fn Ticket.end_if_refused(self, hour: Hour) -> Hour {
  @window.finish(hour, refusal_hours + @extra_hours())
}

// The tickets of every window, in the order that they were taken.
pub type Lines { pub readonly tickets: List<Ticket> = [], pub readonly next_number: Int = 1 }
  // Each relative stands in at most one line.
  claim every later in 0..@tickets.size {
    every earlier in 0..later {
      @tickets[later].holder is none or @tickets[later].holder != @tickets[earlier].holder
    }
  }

  // Nobody is at a window while an earlier number is still in that line.
  claim every one in @tickets {
    every other in @tickets {
      if one.window == other.window and other.number < one.number { one.visit is none }
    }
  }

  // Numbers only go up, so a new one is behind everybody.
  claim every later in 0..@tickets.size {
    every earlier in 0..later { @tickets[earlier].number < @tickets[later].number }
  }
  claim every ticket in @tickets { ticket.number < @next_number }

pub fn Lines.new() -> Lines { Lines {} }

// A relative's position in `tickets`.
pub fn Lines.find(self, relative: Relative) -> Int? {
  @tickets.find_where(ticket => ticket.holder == relative)
}

pub fn Lines.ticket_of(self, relative: Relative) -> Ticket? { @tickets[try @find(relative)] }

// The position in `tickets` of whoever is first in a line.
pub fn Lines.front(self, window: Window) -> Int? {
  @tickets.find_where(ticket => ticket.window == window)
}

pub fn Lines.at(self, window: Window) -> List<Ticket> {
  @tickets.filter(ticket => ticket.window == window)
}

pub fn Lines.join(edit self, window: Window, holder: Relative?, paper: Paper?) {
  proved require holder is none or @tickets.all(ticket => ticket.holder != holder)
  claim @tickets == old @tickets + [Ticket { number: old @next_number, window, holder, paper }]

  @tickets.push(Ticket { number: @next_number, window, holder, paper })
  @next_number += 1
}

pub fn Lines.leave(edit self, at: Int) { _ = @tickets.remove(at) }

pub fn Lines.change_paper(edit self, at: Int, paper: Paper?) { @tickets[at].paper = paper }

pub fn Lines.add_complaint(edit self, at: Int) { @tickets[at].has_complaint = true }

// Puts a stranger in the place of each rival.
pub fn Lines.forget_rivals(edit self) {
  for edit ticket in @tickets {
    if ticket.holder?.family != Family.you { ticket.holder = none }
  }
}

// Brings whoever is first in a line to its window.
pub fn Lines.call(edit self, window: Window, visit: Visit) {
  at = @front(window) else panic("the line is empty")
  @tickets[at].visit = visit
}

// When a waiting ticket should be called, if those ahead of it stay and are all served.
// what_if.stet compares the ways to predict.
pub fn Lines.expected_call(self, ticket: Ticket, now: Hour) -> Hour {
  @free_after(ticket.window, ticket.number, now)
}

pub fn Lines.expected_end(self, ticket: Ticket, now: Hour) -> Hour {
  ticket.end_if_called(@expected_call(ticket, now))
}

// When a number that's taken now should be called.
pub fn Lines.next_opening(self, window: Window, now: Hour) -> Hour {
  @free_after(window, @next_number, now)
}

// When the clerk is free again, after serving the numbers below `number`.
fn Lines.free_after(self, window: Window, number: Int, now: Hour) -> Hour {
  var hour = now
  for ticket in @tickets {
    if ticket.window == window and ticket.number < number { hour = ticket.end_if_called(hour) }
  }

  window.next_open(hour)
}
