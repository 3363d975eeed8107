// Office time. Only opening hours count, so Tuesday's 9:00 comes an hour after Monday's 16:00.

// The number of office hours since Monday at 9:00, when the game begins.
pub type Hour = Int where it >= 0

pub const opening_time = 9
pub const hours_per_day = 8
const weekdays: [Str; 5] = ["Mon", "Tue", "Wed", "Thu", "Fri"]
pub const hours_per_week = weekdays.size * hours_per_day

// A time such as Tuesday at 10:00, in no week in particular.
pub type HourOfWeek = Int where 0 <= it < hours_per_week

pub fn day(hour: Hour) -> Int { hour / hours_per_day }

// What the clock on the wall shows, from 9 to 16.
pub fn time_of_day(hour: Hour) -> Int { opening_time + hour % hours_per_day }

pub fn date(hour: Hour) -> Text {
  week = day(hour) / weekdays.size + 1
  suffix = if week == 1 { "" } else { " wk{week}" }
  "{weekdays[day(hour) % weekdays.size]} {time_of_day(hour)}:00{suffix}"
}

// Returns none unless the office is open then. `time` is by the clock on the wall.
pub fn hour_of_week(weekday: Str, time: Int) -> HourOfWeek? {
  days = try weekdays.find_where(name => name.equals_no_case_ascii(weekday))
  if time < opening_time or time >= opening_time + hours_per_day { return none }
  days * hours_per_day + time - opening_time
}

// When it's next that time of the week, counting the present hour.
pub fn next_such(time: HourOfWeek, now: Hour) -> Hour {
  claim now <= result < now + hours_per_week and result % hours_per_week == time

  now + (time - now).floor_mod(hours_per_week)
}

expect date(0) == "Mon 9:00"
expect date(7) == "Mon 16:00"
expect date(8) == "Tue 9:00"
expect date(39) == "Fri 16:00"
expect date(40) == "Mon 9:00 wk2"

expect hour_of_week("mon", 9) == 0
expect hour_of_week("fri", 16) == 39
expect next_such(9, 9) == 9
expect next_such(9, 10) == 49
