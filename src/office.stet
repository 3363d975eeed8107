// The rules of the office: the moves that any family may make, and what the clerks do each hour.
part proofs/office

import ./clerks { becomes, earns_stamp, is_finished, money_after }
import ./clock { Hour }
import ./household { Household, Refusal, daily_allowance, has_valid_papers, is_wanted }
import ./lines { Lines, Ticket, Visit }
import ./papers { Paper }
import ./people { Family, Relative, family_count }
import ./plan { Plan }
import ./windows { Window }

// Each family's supply for the whole game. With no such limit, families that complain well can
// keep each other's papers expiring for ever.
pub const complaint_forms = 2

pub type Move =
  | send(Relative, Paper)  // Takes a number, or changes the paper on one for the same window.
  | leave(Relative)
  | complain(Relative, Window)  // Takes a number just to complain.
  | add_complaint(Relative)     // Adds a complaint to the number that's held.

pub spec fn mover(move: Move) -> Relative {
  match move {
    :send(relative, _) | :leave(relative) => relative
    :complain(relative, _) | :add_complaint(relative) => relative
  }
}

pub type IllegalMove =
  | in_another_line(Relative, Window)
  | already_in_line(Relative, Window)
  | at_the_window(Relative)
  | not_in_line(Relative)
  | already_complaining(Relative)
  | complained_today
  | out_of_forms

pub type Event =
  | joined(Relative, Window, Paper)
  | changed_paper(Relative, Paper)
  | left(Relative, Window)
  | complained(Relative, Window)
  | paid(Relative, Paper)
  | turned_away(Relative, Paper, Refusal)
  | stamped(Relative, Paper)
  | dismissed(Relative, Window)  // A visit ended without a stamp.
  | expired(Family, Paper)
  | morning

pub data News { hour: Hour, event: Event }

data Complaint { family: Family, day: Int }

pub type Office {
  pub readonly now: Hour = 0,
  pub readonly lines: Lines = Lines(),
  pub readonly households: [Household; family_count] = [Household(); family_count],
  complaints: List<Complaint> = [],
  news: List<News> = [],
}
  // No family makes more complaints than it has forms, and no form is ever given back.
  claim every family: Family {
    @complaints.count(complaint => complaint.family == family) <= complaint_forms
  }
  claim every method except [play, complain, add_complaint, file_complaint] {
    @complaints == old @complaints
  }

pub fn Office.new() -> Office { Office {} }

pub fn Office.household(self, family: Family) -> Household { @households[Int(family)] }

// Whether some family has been given the permit.
pub spec fn Office.has_permit(self) -> Bool {
  any family: Family { stamp_of(self, family, :permit) is not none }
}

pub fn Office.winner(self) -> Family? {
  claim (result is none) == not @has_permit()
  claim if result is some(family) { stamp_of(self, family, :permit) is not none }

  Family.all.first_where(family => @household(family).folder.expiry(:permit) is not none)
}

pub fn Office.forms_left(self, family: Family) -> Int {
  complaint_forms - @complaints.count(complaint => complaint.family == family)
}

// Why a family can't complain now, if it can't.
pub fn Office.bar_to_complaint(self, family: Family) -> IllegalMove? {
  if @forms_left(family) == 0 { return :out_of_forms }
  if @complaints.has(Complaint { family, day: clock.day(@now) }) { :complained_today } else { none }
}

// What has happened since the last call.
pub fn Office.take_news(edit self) -> List<News> {
  claim identical(self, Office { ..old self, news: [] })

  replace(edit @news, [])
}

fn Office.announce(edit self, event: Event) { @news.push(News { hour: @now, event }) }

pub fn Office.adopt(edit self, family: Family, take plan: Plan) {
  claim identical(self, Office { ..old self, households: @households })

  @households[Int(family)].adopt(plan)
}

pub fn Office.admit_stranger(edit self, window: Window) {
  claim identical(self, Office { ..old self, lines: @lines })
  claim @lines.tickets
    == (old @lines).tickets
      + [Ticket { number: (old @lines).next_number, window, holder: none, paper: none }]

  @lines.join(window, none, none)
}

// A copy in which the rivals get full visits, as strangers do, whatever their papers and plans.
pub fn Office.with_rivals_as_strangers(self) -> Office {
  var office = copy self
  office.lines.forget_rivals()
  office
}

// The position of a relative's ticket, which has to be one that's waiting at this window.
fn Office.waiting_at(self, relative: Relative, window: Window) -> Int? {
  at = try @lines.find(relative)
  ticket = @lines.tickets[at]
  if ticket.visit is not none { fail IllegalMove.at_the_window(relative) }
  if ticket.window != window { fail IllegalMove.in_another_line(relative, ticket.window) }
  at
}

spec fn is_same_place(one: Ticket, other: Ticket) -> Bool {
  one.number == other.number and one.window == other.window and one.holder == other.holder
}

pub spec fn has_form_for_today(office: Office, family: Family) -> Bool {
  office.complaints.count(complaint => complaint.family == family) < complaint_forms
    and not office.complaints.has(Complaint { family, day: clock.day(office.now) })
}

spec fn is_legal(office: Office, move: Move) -> Bool {
  held = office.lines.tickets.first_where(ticket => ticket.holder == mover(move))
  held?.visit is none and match move {
    :send(_, paper) => held is none or held?.window == paper.window
    :leave(_) => held is not none
    :complain(relative, _) => has_form_for_today(office, relative.family) and held is none
    :add_complaint(relative) =>
      has_form_for_today(office, relative.family) and held?.has_complaint == false
  }
}

spec fn is_made(lines: Lines, move: Move) -> Bool {
  match move {
    :send(relative, paper) => any ticket in lines.tickets {
      ticket.holder == relative and ticket.window == paper.window and ticket.paper == paper
    }
    :leave(relative) => every ticket in lines.tickets { ticket.holder != relative }
    :complain(relative, window) => any ticket in lines.tickets {
      ticket.holder == relative and ticket.window == window and ticket.has_complaint
    }
    :add_complaint(relative) => any ticket in lines.tickets {
      ticket.holder == relative and ticket.has_complaint
    }
  }
}

pub fn Office.play(edit self, move: Move) {
  claim if fails { identical(self, old self) }
  claim identical(@households, old @households) and @now == old @now

  // No move puts anybody at a window, or swaps the paper that a clerk has approved.
  spec before = (old @lines).tickets
  claim every ticket in @lines.tickets { ticket.visit is none or before.has(ticket) }

  // A move leaves everybody else's ticket alone, and the mover's too once it's called.
  claim every ticket in before {
    if ticket.holder != mover(move) or ticket.visit is not none { @lines.tickets.has(ticket) }
  }

  claim every ticket in @lines.tickets { ticket.holder == mover(move) or before.has(ticket) }

  // A place is only lost by leaving, and the only way to get one is to take the next number.
  claim every ticket in before {
    (any kept in @lines.tickets { is_same_place(kept, ticket) })
      or (move is :leave(relative) and ticket.holder == relative)
  }

  claim every ticket in @lines.tickets {
    (any held in before { is_same_place(ticket, held) })
      or ticket.number == (old @lines).next_number
  }

  // Every complaint takes a form, and no other move adds or drops one.
  claim @complaints
    == if succeeds and move is :complain(relative, _) | :add_complaint(relative) {
      old @complaints + [Complaint { family: relative.family, day: clock.day(@now) }]
    } else {
      old @complaints
    }

  claim move is :complain(_, _) | :add_complaint(_) or every ticket in @lines.tickets {
    ticket.has_complaint
      == any held in before { held.number == ticket.number and held.has_complaint }
  }

  // A number that's taken just to complain asks for no paper, so there's no fee or refusal.
  claim if move is :complain(_, _) {
    every ticket in @lines.tickets {
      if ticket.number == (old @lines).next_number { ticket.paper is none and ticket.has_complaint }
    }
  }

  // A legal move is always allowed, whoever makes it, and has its effect.
  claim succeeds == is_legal(old self, move)
  claim if succeeds { is_made(@lines, move) }

  // A relative is told that they're already in a line just when they could add a complaint there.
  claim if move is :complain(relative, window) {
    (fails :already_in_line(_, _))
      == (is_legal(old self, :add_complaint(relative))
        and any held in before { held.holder == relative and held.window == window })
  }

  match move {
    :send(relative, paper) => @send(relative, paper)
    :leave(relative) => @leave(relative)
    :complain(relative, window) => @complain(relative, window)
    :add_complaint(relative) => @add_complaint(relative)
  }
}

fn Office.send(edit self, relative: Relative, paper: Paper) {
  if @waiting_at(relative, paper.window) is some(at) {
    @lines.change_paper(at, paper)
    @announce(:changed_paper(relative, paper))
  } else {
    @lines.join(paper.window, relative, paper)
    @announce(:joined(relative, paper.window, paper))
  }
}

fn Office.leave(edit self, relative: Relative) {
  at = @lines.find(relative) else fail IllegalMove.not_in_line(relative)
  ticket = @lines.tickets[at]
  if ticket.visit is not none { fail IllegalMove.at_the_window(relative) }
  @lines.leave(at)
  @announce(:left(relative, ticket.window))
}

fn Office.complain(edit self, relative: Relative, window: Window) {
  @check_complaint(relative, window)

  // This comes last since its message suggests adding a complaint, so that has to be legal.
  if @lines.find(relative) is not none { fail IllegalMove.already_in_line(relative, window) }
  @lines.join(window, relative, none)
  @file_complaint(relative, @lines.tickets.size - 1)
}

fn Office.add_complaint(edit self, relative: Relative) {
  at = @lines.find(relative) else fail IllegalMove.not_in_line(relative)
  @check_complaint(relative, @lines.tickets[at].window)
  @file_complaint(relative, at)
}

// Fails if a relative can't complain at this window, on either a new number or one that's held.
fn Office.check_complaint(self, relative: Relative, window: Window) {
  if @bar_to_complaint(relative.family) is some(bar) { fail bar }
  if @waiting_at(relative, window) is some(at) and @lines.tickets[at].has_complaint {
    fail IllegalMove.already_complaining(relative)
  }
}

// Spends a form on the relative's ticket, whose position is `at`.
fn Office.file_complaint(edit self, relative: Relative, at: Int) {
  proved require has_form_for_today(self, relative.family)

  @lines.add_complaint(at)
  @complaints.push(Complaint { family: relative.family, day: clock.day(@now) })
  @announce(:complained(relative, @lines.tickets[at].window))
}

// Each free clerk calls a number, an hour goes by, and the visits that are due come to an end.
pub fn Office.pass_hour(edit self) {
  spec start = old self
  claim @now == start.now + 1

  // Only the front of a line is called, and a ticket only goes when its visit is over.
  claim every ticket in start.lines.tickets {
    is_finished(start, ticket) or any later in @lines.tickets { becomes(start, ticket, later) }
  }

  claim every later in @lines.tickets {
    any ticket in start.lines.tickets {
      becomes(start, ticket, later) and not is_finished(start, ticket)
    }
  }

  // Money only changes by the fees of approved applications, and by the morning's allowance.
  claim every family: Family {
    spec allowance = if @now % clock.hours_per_day == 0 { daily_allowance } else { 0 }
    @household(family).money == money_after(start, family, Window.all.size) + allowance
      and @household(family).plan == start.household(family).plan
  }

  // Each approved visit that ends gets its stamp, and there are no other stamps.
  claim every family: Family {
    every paper: Paper {
      stamp_of(self, family, paper)
        == if earns_stamp(start, family, paper) {
          some(@now)
        } else {
          stamp_of(start, family, paper)
        }
    }
  }

  // The next four say what mustn't happen to a family, without relying on clerks.stet.
  // Nobody gets a stamp, or the promise of one, on a paper that's missing or expired.
  claim every family: Family {
    every paper: Paper {
      if stamp_of(self, family, paper) != stamp_of(start, family, paper)
          or is_owed(self, family, paper) {
        is_owed(start, family, paper)
          or has_valid_papers(start.household(family).folder, paper, start.now)
      }
    }
  }

  // Nobody goes without a paper that they've paid for.
  claim every family: Family {
    every paper: Paper {
      if is_owed(start, family, paper) {
        is_owed(self, family, paper) or stamp_of(self, family, paper) == @now
      }
    }
  }

  // Nobody is called or dropped while an earlier number is in their line.
  claim every ticket in start.lines.tickets {
    every other in start.lines.tickets {
      if other.window == ticket.window and other.number < ticket.number {
        @lines.tickets.has(ticket)
      }
    }
  }

  // A family that's only there to complain pays nothing.
  claim every family: Family {
    if @household(family).money < start.household(family).money {
      any ticket in start.lines.tickets {
        ticket.holder?.family == family and ticket.paper is not none
      }
    }
  }

  @call_numbers()
  @now += 1
  @end_visits()
  @announce_expiries()
  if clock.time_of_day(@now) == clock.opening_time {
    for edit each_household in @households { each_household.collect_allowance() }
    @announce(:morning)
  }
}

spec fn stamp_of(office: Office, family: Family, paper: Paper) -> Hour? {
  office.household(family).folder.stamps[Int(paper)]
}

spec fn is_approved(ticket: Ticket) -> Bool { ticket.visit is some(visit) and visit.is_approved }

spec fn is_owed(office: Office, family: Family, paper: Paper) -> Bool {
  any ticket in office.lines.tickets {
    is_approved(ticket) and ticket.paper == paper and ticket.holder?.family == family
  }
}

fn Office.call_numbers(edit self) {
  claim have_called(old self, self, Window.all.size)

  for done, window in Window.all {
    invariant have_called(old self, self, done)

    @call_next(window)
  }
}

fn Office.call_next(edit self, window: Window) {
  // An application is only approved on papers that are valid at this hour.
  claim every ticket in @lines.tickets {
    if is_approved(ticket) and not (old @lines).tickets.has(ticket) {
      ticket.holder is some(relative)
        and ticket.paper is some(paper)
        and has_valid_papers((old @households)[Int(relative.family)].folder, paper, @now)
    }
  }

  // A family only pays the fee of its own approved application. If it has a plan, that uses the
  // paper in time, going by the hour when this visit really ends.
  claim every family: Family {
    spec before = (old @households)[Int(family)]
    @households[Int(family)].money == before.money or any ticket in @lines.tickets {
      ticket.window == window
        and ticket.holder?.family == family
        and ticket.paper is some(paper)
        and ticket.visit is some(visit)
        and visit.is_approved
        and @households[Int(family)].money == before.money - paper.fee
        and is_wanted(before.plan, paper, visit.ends)
    }
  }

  at = @lines.front(window) else return
  ticket = @lines.tickets[at]
  if ticket.visit is not none or window.is_at_lunch(@now) { return }

  var visit = Visit { ends: ticket.end_if_called(@now), is_approved: false }

  if ticket.holder is some(relative) and ticket.paper is some(paper) {
    if @households[Int(relative.family)].apply(paper, @now, visit.ends) is some(refusal) {
      visit.ends = ticket.end_if_refused(@now)
      @announce(:turned_away(relative, paper, refusal))
    } else {
      visit.is_approved = true
      @announce(:paid(relative, paper))
    }
  }

  @lines.call(window, visit)
}

fn Office.end_visits(edit self) {
  claim have_ended(old self, self, 0, Window.all.size)

  for done, window in Window.all {
    invariant have_ended(old self, self, 0, done)

    @end_visit(window)
  }
}

fn Office.end_visit(edit self, window: Window) {
  claim have_ended(old self, self, Int(window), Int(window) + 1)

  // A family only gets a stamp for an application of its own that was approved.
  claim every family: Family {
    every paper: Paper {
      if @household(family).folder.stamps[Int(paper)]
          != (old self).household(family).folder.stamps[Int(paper)] {
        any ticket in (old @lines).tickets {
          is_approved(ticket) and ticket.paper == paper and ticket.holder?.family == family
        }
      }
    }
  }

  at = @lines.front(window) else return
  ticket = @lines.tickets[at]
  visit = ticket.visit else return
  if visit.ends > @now { return }

  @lines.leave(at)
  relative = ticket.holder else return
  if visit.is_approved and ticket.paper is some(paper) {
    @households[Int(relative.family)].receive(paper, @now)
    @announce(:stamped(relative, paper))
  } else {
    @announce(:dismissed(relative, window))
  }
}

fn Office.announce_expiries(edit self) {
  for family in Family.all {
    for paper in Paper.all {
      if @household(family).folder.expiry(paper) == @now { @announce(:expired(family, paper)) }
    }
  }
}
