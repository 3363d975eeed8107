// The player's errand lists. They're kept out of the office, so that no rival sees them.
import ./clock { Hour, HourOfWeek, date }
import ./forecast { forecast }
import ./office { Move, Office }
import ./papers { Paper }
import ./people { Family, Relative, relative_count }

pub const max_errands = 12

// An errand as it's typed, before its time is tied to a week.
pub data Request { paper: Paper, at: HourOfWeek? }

pub data Errand { paper: Paper, at: Hour? }

pub fn Errand.text(self) -> Text {
  if @at is some(hour) { "{@paper.name} at {date(hour)}" } else { @paper.name }
}

pub type ErrandLists { by_relative: [List<Errand>; relative_count] = [[]; relative_count] }

pub fn ErrandLists.new() -> ErrandLists { ErrandLists {} }

pub fn ErrandLists.of(self, who: Relative) -> [Errand] { @by_relative[Int(who)] }

pub fn ErrandLists.assign(edit self, who: Relative, requests: [Request], now: Hour) {
  @by_relative[Int(who)] = requests.map(request => Errand {
    paper: request.paper,
    at: request.at.map(time => clock.next_such(time, now)),
  })
}

// Takes off the lists those errands that start as this turn ends, and returns the orders for them.
// They're tried on a copy of the office, since each changes the forecasts for the next relative.
pub fn ErrandLists.take_orders(edit self, office: Office) -> List<Move> {
  var after = copy office, orders = List<Move>()
  for who in Family.you.relatives() {
    errand = @of(who).first() else continue
    if not can_start(after, who, errand) { continue }
    order: Move = :send(who, errand.paper)
    after = with_order(after, order)
    orders.push(order)
    _ = @by_relative[Int(who)].remove(0)
  }

  orders
}

fn can_start(office: Office, who: Relative, errand: Errand) -> Bool {
  if office.lines.find(who) is not none { return false }
  if errand.at is some(hour) { return hour <= office.now }
  after = with_order(office, :send(who, errand.paper))
  Family.you.relatives()
    .all(other => faces_refusal(office, other) or not faces_refusal(after, other))
}

// Whether a relative's forecast says BUT.
fn faces_refusal(office: Office, who: Relative) -> Bool {
  office.lines.ticket_of(who) is some(ticket) and forecast(office, ticket).refusal is not none
}

pub fn with_order(take office: Office, order: Move) -> Office {
  office.play(order) catch _ {
    panic("a relative who's in no line can always take a number")
  }

  office
}
