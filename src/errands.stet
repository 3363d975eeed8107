// The player's errand lists. They're kept out of the office, so that no rival sees them.
import ./clock { Hour, HourOfWeek, date }
import ./papers { Paper }
import ./people { Relative, relative_count }

pub const max_errands = 12

// An errand as it's typed, before its time is tied to a week.
pub data Request { paper: Paper, at: HourOfWeek? }

pub data Errand { paper: Paper, at: Hour? }

pub fn Errand.text(self) -> Text {
  if @at is some(hour) { "{@paper.name} at {date(hour)}" } else { @paper.name }
}

pub type ErrandLists { by_relative: [List<Errand>; relative_count] = [[]; relative_count] }

pub fn ErrandLists.new() -> ErrandLists { ErrandLists {} }

pub fn ErrandLists.of(self, who: Relative) -> [Errand] { @by_relative[Int(who)] }

pub fn ErrandLists.assign(edit self, who: Relative, requests: [Request], now: Hour) {
  @by_relative[Int(who)] = requests.map(request => Errand {
    paper: request.paper,
    at: request.at.map(time => clock.next_such(time, now)),
  })
}
