// The windows, and how fast their clerks work.
import ./clock { Hour }

// `pace` is the hours that a visit takes. Lunch is by the clock on the wall.
pub table Window | title: Str | clerk: Str   | pace: Int | lunch_starts: Int | lunch_ends: Int {
  photos         | "Photos"   | "Mr. Flash"  | 1         | 12                | 13
  records        | "Records"  | "Mrs. Dewey" | 2         | 13                | 14
  health         | "Health"   | "Dr. Pith"   | 2         | 11                | 13
  zoning         | "Zoning"   | "Mr. Sloe"   | 3         | 12                | 13
  permits        | "Permits"  | "Ms. Finch"  | 1         | 13                | 15
}

pub fn Window.is_at_lunch(self, hour: Hour) -> Bool {
  @lunch_starts <= clock.time_of_day(hour) < @lunch_ends
}

// The first hour, from `hour` on, when the clerk is at the desk.
pub fn Window.next_open(self, hour: Hour) -> Hour {
  if @is_at_lunch(hour) { hour + (@lunch_ends - clock.time_of_day(hour)) } else { hour }
}

// The hours of a clerk's lunch that are still to come, or 0 if the clerk is at the desk.
pub spec fn lunch_left(window: Window, hour: Int) -> Int {
  on_the_wall = clock.opening_time + hour.floor_mod(clock.hours_per_day)
  if window.lunch_starts <= on_the_wall < window.lunch_ends {
    window.lunch_ends - on_the_wall
  } else {
    0
  }
}

// What `finish` returns, in a form that claims can use, since it can't overflow.
pub spec fn work_ends(window: Window, start: Int, hours: Int) -> Int {
  if hours <= 0 { return start }
  so_far = work_ends(window, start, hours - 1)
  so_far + lunch_left(window, so_far) + 1
}

// When the clerk finishes a job that takes `hours` of work. Lunch interrupts any job.
pub fn Window.finish(self, start: Hour, hours: Int) -> Hour {
  claim result == work_ends(self, start, hours)

  var hour = start
  for done in 0..hours {
    invariant hour == work_ends(self, start, done)

    hour = @next_open(hour) + 1
  }

  hour
}

expect Window.health.finish(0, 2) == 2
expect Window.health.finish(1, 2) == 5
expect Window.health.next_open(3) == 4

test "a job ends with its last hour of work" (window: Window, start: u8) {
  hours = each(1..=5)
  end = window.finish(start, hours)
  var worked = 0
  for hour in Int(start)..end {
    if not window.is_at_lunch(hour) { worked += 1 }
  }

  expect worked == hours
  expect not window.is_at_lunch(end - 1)
}
