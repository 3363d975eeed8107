// The player's errand lists. They're kept out of the office, so that no rival sees them.
import ./clock { Hour, HourOfWeek, date, hours_per_week }
import ./forecast { forecast }
import ./office { Move, Office, has_form_for_today, mover }
import ./papers { Paper }
import ./people { Family, Relative, relative_count }
import ./what_if { after_moves, play_legal }
import ./windows { Window }

pub const max_errands = 12

// What an errand takes a number for.
pub type Purpose = apply(Paper) | complain(Window)

pub fn Purpose.text(self) -> Text {
  match self {
    :apply(paper) => paper.name
    :complain(window) => "complain {window.name}"
  }
}

fn Purpose.order_for(self, who: Relative) -> Move {
  match self {
    :apply(paper) => :send(who, paper)
    :complain(window) => :complain(who, window)
  }
}

// An errand as it's typed, before its time is tied to a week.
pub data Request { purpose: Purpose, at: HourOfWeek? }

pub data Errand { purpose: Purpose, at: Hour? }

pub fn Errand.text(self) -> Text {
  if @at is some(hour) { "{@purpose.text()} at {date(hour)}" } else { @purpose.text() }
}

pub type ErrandLists { by_relative: [List<Errand>; relative_count] = [[]; relative_count] }
  // No list has the same errand in two different weeks, so a retyped one has just one time to keep.
  claim every list in @by_relative {
    every one in list {
      every other in list {
        if one.purpose == other.purpose and one.at is some(hour) and other.at is some(other_hour) {
          hour == other_hour or hour % hours_per_week != other_hour % hours_per_week
        }
      }
    }
  }

pub fn ErrandLists.new() -> ErrandLists { ErrandLists {} }

pub fn ErrandLists.of(self, who: Relative) -> [Errand] { @by_relative[Int(who)] }

// Whether an errand has the purpose that was typed, and the same weekday and hour, or none.
spec fn is_typed_as(errand: Errand, request: Request) -> Bool {
  errand.purpose == request.purpose and match errand.at {
    some(hour) => request.at is some(time) and hour % hours_per_week == time
    none => request.at is none
  }
}

// Retyping an errand unchanged never changes its time. Every other time is in the week that begins
// with this hour.
spec fn is_meant_by(errand: Errand, request: Request, replaced: [Errand], now: Hour) -> Bool {
  is_typed_as(errand, request)
    and (every earlier in replaced {
      if is_typed_as(earlier, request) { errand == earlier }
    })
    and (replaced.has(errand)
      or if errand.at is some(hour) { now <= hour < now + hours_per_week } else { true })
}

pub fn ErrandLists.assign(edit self, who: Relative, requests: [Request], now: Hour) {
  // The list holds just what was typed, and no other list changes.
  spec replaced = (old self).of(who)
  claim @of(who).size == requests.size
  claim every at, request in requests { is_meant_by(@of(who)[at], request, replaced, now) }
  claim every other: Relative { other == who or @of(other) == (old self).of(other) }

  var list = List<Errand>()
  for done, request in requests {
    invariant list.size == done
    invariant every at, errand in list { is_meant_by(errand, requests[at], replaced, now) }

    list.push(errand_for(request, @of(who), now))
  }

  @by_relative[Int(who)] = list
}

// An errand that's on the list being replaced keeps its time, even if that has passed.
fn errand_for(request: Request, replaced: [Errand], now: Hour) -> Errand {
  purpose = request.purpose
  time = request.at else return Errand { purpose, at: none }
  for errand in replaced {
    if errand.purpose == purpose and errand.at is some(hour) and hour % hours_per_week == time {
      return errand
    }
  }

  Errand { purpose, at: clock.next_such(time, now) }
}

spec fn is_free(office: Office, who: Relative) -> Bool {
  every ticket in office.lines.tickets { ticket.holder != who }
}

spec fn is_sent(orders: [Move], who: Relative) -> Bool {
  any order in orders { mover(order) == who }
}

spec fn purpose_of(order: Move) -> Purpose? {
  match order {
    :send(_, paper) => :apply(paper)
    :complain(_, window) => :complain(window)
    :leave(_) | :add_complaint(_) => none
  }
}

spec fn is_next_errand(lists: ErrandLists, office: Office, order: Move) -> Bool {
  who = mover(order)
  who.family == :you
    and is_free(office, who)
    and lists.of(who).first() is some(errand)
    and errand.purpose == purpose_of(order)
    and if errand.at is some(hour) { hour <= office.now } else { true }
}

spec fn is_in_turn(orders: [Move]) -> Bool {
  every later in 0..orders.size {
    every earlier in 0..later { Int(mover(orders[earlier])) < Int(mover(orders[later])) }
  }
}

spec fn remainder(lists: ErrandLists, who: Relative, orders: [Move]) -> [Errand] {
  list = lists.of(who)
  if is_sent(orders, who) and list.size > 0 { list[1..] } else { list }
}

spec fn is_due(lists: ErrandLists, office: Office, who: Relative) -> Bool {
  who.family == :you
    and is_free(office, who)
    and lists.of(who).first() is some(Errand { purpose: :apply(_), at: some(hour) })
    and hour <= office.now
}

spec fn is_complaint_due(lists: ErrandLists, office: Office, who: Relative) -> Bool {
  who.family == :you
    and is_free(office, who)
    and lists.of(who).first() is some(Errand { purpose: :complain(_), at })
    and if at is some(hour) { hour <= office.now } else { true }
}

// Whether the day's form is still there once the first so many relatives have had their orders.
spec fn is_form_left(office: Office, orders: [Move], considered: Int) -> Bool {
  has_form_for_today(office, :you) and every order in orders {
    if order is :complain(who, _) { Int(who) >= considered }
  }
}

// Takes off the lists those errands that start as this turn ends, and returns the orders for them.
// They're tried on a copy of the office, since each changes the forecasts for the next relative.
pub fn ErrandLists.take_orders(edit self, office: Office) -> List<Move> {
  // A list only sends one of the player's free relatives for their first errand, and never early.
  claim every order in result { is_next_errand(old self, office, order) }

  // Each relative goes at most once, and in order.
  claim is_in_turn(result)

  // An errand leaves its list just when it starts.
  claim every who: Relative { @of(who) == remainder(old self, who, result) }

  // Nothing holds back a free relative whose time has come to apply for a paper.
  claim every who: Relative {
    if is_due(old self, office, who) { is_sent(result, who) }
  }

  // Only the want of a form holds back a complaint that's due.
  claim every who: Relative {
    if is_complaint_due(old self, office, who) and is_form_left(office, result, Int(who)) {
      is_sent(result, who)
    }
  }

  // The lists never order a complaint that the family has no form for, or two in a turn.
  claim every order in result {
    if order is :complain(who, _) { is_form_left(office, result, Int(who)) }
  }

  var after = copy office, orders = List<Move>()
  prove Family.you.relatives() == [:gran, :uncle, :kid]
  for done, who in Family.you.relatives() {
    invariant after.now == office.now and is_in_turn(orders)
    invariant every order in orders {
      Int(mover(order)) < done and is_next_errand(old self, office, order)
    }

    invariant every other: Relative { @of(other) == remainder(old self, other, orders) }
    invariant every other: Relative {
      if Int(other) >= done { is_free(after, other) == is_free(office, other) }
    }

    invariant every other: Relative {
      if Int(other) < done and is_due(old self, office, other) { is_sent(orders, other) }
    }

    invariant has_form_for_today(after, :you) == is_form_left(office, orders, done)
    invariant every other: Relative {
      if Int(other) < done
          and is_complaint_due(old self, office, other)
          and is_form_left(office, orders, Int(other)) {
        is_sent(orders, other)
      }
    }

    invariant every order in orders {
      if order is :complain(other, _) { is_form_left(office, orders, Int(other)) }
    }

    errand = @of(who).first() else continue
    if not can_start(after, who, errand) { continue }
    order = errand.purpose.order_for(who)
    play_legal(edit after, order)
    orders.push(order)
    _ = @by_relative[Int(who)].remove(0)
  }

  orders
}

fn can_start(office: Office, who: Relative, errand: Errand) -> Bool {
  if office.lines.find(who) is not none { return false }
  if errand.at is some(hour) and hour > office.now { return false }
  match errand.purpose {
    :apply(paper) => errand.at is not none or not adds_refusal(office, :send(who, paper))
    :complain(_) => office.bar_to_complaint(:you) is none
  }
}

fn adds_refusal(office: Office, order: Move) -> Bool {
  after = after_moves(office, [order])
  Family.you.relatives().any(who => not faces_refusal(office, who) and faces_refusal(after, who))
}

// Whether a relative's forecast says BUT.
fn faces_refusal(office: Office, who: Relative) -> Bool {
  office.lines.ticket_of(who) is some(ticket) and forecast(office, ticket).refusal is not none
}
