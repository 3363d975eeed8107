// Office time. Only opening hours count, so Tuesday's 9:00 comes an hour after Monday's 16:00.

// The number of office hours since Monday at 9:00, when the game begins.
pub type Hour = Int where it >= 0

pub const opening_time = 9
pub const hours_per_day = 8
const weekdays: [Str; 5] = ["Mon", "Tue", "Wed", "Thu", "Fri"]

pub fn day(hour: Hour) -> Int { hour / hours_per_day }

// What the clock on the wall shows, from 9 to 16.
pub fn time_of_day(hour: Hour) -> Int { opening_time + hour % hours_per_day }

pub fn date(hour: Hour) -> Text {
  week = day(hour) / weekdays.size + 1
  suffix = if week == 1 { "" } else { " wk{week}" }
  "{weekdays[day(hour) % weekdays.size]} {time_of_day(hour)}:00{suffix}"
}

expect date(0) == "Mon 9:00"
expect date(7) == "Mon 16:00"
expect date(8) == "Tue 9:00"
expect date(39) == "Fri 16:00"
expect date(40) == "Mon 9:00 wk2"
