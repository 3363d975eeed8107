import random
import ./helpers {
  complaint_at, lists_of, random_own_relative, random_relative, random_requests, random_window,
}
import ./office { Move, News }
import ./timetables

fn printed(office: Office, lines: [Str]) -> Text {
  timetables.players_schedule(look_ahead(office, lists_of(lines)))
}

expect printed(Office(), []) == "You wouldn't open."

test "the schedule has refusals, numbers that are held, and who's stuck" {
  var office = Office()
  office.play(:send(:uncle, :address))
  expect printed(office, ["gran tax at mon 10 recipe sign photo", "kid lemons"]) == """
    THE LEMMONS  PAPER    JOINS      CALLED     STAMPED    EXPIRES
    UNCLE        address  in line    Mon 9:00   Mon 11:00  Tue 15:00
    GRAN         tax      Mon 10:00  Mon 11:00  DENIED
    GRAN         recipe   Mon 12:00  Mon 13:00  Mon 15:00  Wed 9:00
    GRAN is STUCK at sign.
    KID is STUCK at lemons.
    You wouldn't open.
    """
}

test "a bare complaint and a visit that has begun have no row" {
  var office = Office()
  office.play(:send(:gran, :address))
  office.pass_hour()
  office.play(:complain(:kid, :zoning))
  expect printed(office, []) == "You wouldn't open."
}

test "a complaint on a list has no row, but holds up its relative and its line" {
  expect printed(Office(), ["gran complain records photo", "uncle address"]) == """
    THE LEMMONS  PAPER    JOINS      CALLED     STAMPED    EXPIRES
    GRAN         photo    Mon 13:00  Mon 13:00  Mon 14:00  Tue 12:00
    UNCLE        address  Mon 9:00   Mon 14:00  Mon 16:00  Wed 12:00
    You wouldn't open.
    """
}

test "a relative is stuck at a complaint that will have no form, and not at one that waits a day" {
  third = each("complain zoning", "complain zoning at fri 9")
  expect printed(Office(), ["kid complain photos complain photos photo {third} recipe"]) == """
    THE LEMMONS  PAPER  JOINS      CALLED     STAMPED    EXPIRES
    KID          photo  Tue 12:00  Tue 13:00  Tue 14:00  Wed 12:00
    KID is STUCK at complain zoning.
    You wouldn't open.
    """
}

test "a rival who's going to be refused still gets a full visit, and any complaint" {
  var office = Office()
  office.play(:send(:bea, :sidewalk))
  office.play(:add_complaint(:bea))
  office.play(:send(:gran, :sidewalk))
  expect look_ahead(office, ErrandLists()).applications.map(visit => visit.called) == [6]
}

test "an errand that only lacks its fee isn't stuck, however many mornings it takes" {
  twelve = " photo".repeat(12)
  ahead = look_ahead(Office(), lists_of(["gran{twelve}", "uncle{twelve}", "kid{twelve}"]))
  expect ahead.stuck.is_empty() and ahead.applications.size == 36
  expect ahead.applications.last()?.called == 82  // The tenth morning pays for the last three.
}

test "an errand isn't stuck if its paper comes from one that's days away" {
  ahead = look_ahead(Office(), lists_of(["gran sidewalk", "kid address at fri 16"]))
  expect ahead.stuck_at(:gran) is none
  expect ahead.applications.map(visit => visit.called) == [39, 41]
}

test "an errand is stuck if its paper is valid now, and won't be by the call" {
  var office = Office()
  office.play(:send(:gran, :address))
  for _ in 0..2 { office.pass_hour() }
  for _ in 0..4 { office.admit_stranger(:zoning) }
  expect printed(office, ["gran sidewalk"]) == "GRAN is STUCK at sidewalk.\nYou wouldn't open."
}

test "the schedule goes on past the first permit, which opens the stand" {
  ahead = look_ahead(
    Office(),
    lists_of([
      "gran photo at tue 9 id tax permit permit",
      "uncle address at tue 9 sidewalk sign",
      "kid recipe at tue 9 lemons",
    ]),
  )
  expect ahead.opens == 16
  expect ahead.applications.filter(visit => visit.paper == :permit).map(visit => visit.stamped)
    == [some(16), some(17)]
}

test "a permit that's already paid for opens the stand, though it has no row" {
  var office = Office()
  var lists =
    lists_of(["gran photo id tax permit", "uncle address sidewalk sign", "kid recipe lemons"])
  while not office.take_news().any(news => news.event == :paid(:gran, :permit)) {
    for order in lists.take_orders(office) {
      office.play(order)
      if order == :send(:gran, :permit) { office.play(:add_complaint(:gran)) }
    }

    office.pass_hour()
  }

  expect printed(office, []) == "You would open on Tue 12:00."
}

// Long enough for the latest time, 36 visits, and the mornings that pay for them.
const horizon = 400

// The news from the real office, if only the lists make moves. What's left on them never started.
fn run_out(take office: Office, edit lists: ErrandLists) -> List<News> {
  _ = office.take_news()
  for _ in 0..horizon {
    for order in lists.take_orders(office) { office.play(order) }
    office.pass_hour()
  }

  office.take_news()
}

fn expect_to_come_true(office: Office, lists: ErrandLists) {
  ahead = look_ahead(office, lists)
  var left = copy lists
  news = run_out(office, edit left)
  expect ahead.stuck.map(stuck => stuck.relative)
    == Relative.all.filter(who => not left.of(who).is_empty())
  for Stuck { relative, errand, position } in ahead.stuck {
    expect left.of(relative) == lists.of(relative)[position..]
    expect left.of(relative).first() == errand
  }

  expect ahead.opens
    == news.first_where(item => item.event is :stamped(who, :permit) and who.family == :you)?.hour

  calls =
    news.count(item => item.event is :paid(who, _) | :turned_away(who, _, _) and who.family == :you)
  expect ahead.applications.size == calls
  for Application { relative, paper, joins, called, stamped } in ahead.applications {
    if joins is some(hour) {
      expect news.has(News { hour, event: :joined(relative, paper.window, paper) })
    } else {
      expect office.lines.ticket_of(relative)?.paper == paper
    }

    expect news.has(News { hour: called, event: :paid(relative, paper) }) == (stamped is not none)
    if stamped is some(hour) {
      expect news.has(News { hour, event: :stamped(relative, paper) })
    } else {
      expect news.any(
        item => item.hour == called and item.event is :turned_away(who, _, _) and who == relative
      )
    }
  }
}

// A rival here only asks for a paper that it can get, so it has the full visit that's assumed.
test "if nobody else moves, the schedule comes true to the hour" (seed: u32) {
  var office = Office(), lists = ErrandLists(), rng = random.new(seed)
  for _ in 0..20 {
    window = random_window(edit rng)
    if rng.chance(0.4) { office.admit_stranger(window) }
    anybody = random_relative(edit rng)
    move: Move = if rng.chance(0.1) {
      complaint_at(office, anybody, window)
    } else {
      :send(anybody, Paper.all[rng.below(3)])
    }

    if anybody.family == :you or office.household(anybody.family).money >= 6 {
      office.play(move) catch _ {}
    }

    who = random_own_relative(edit rng)
    lists.assign(who, random_requests(edit rng, office.now), office.now)
    expect_to_come_true(office, lists)
    for order in lists.take_orders(office) { office.play(order) }
    office.pass_hour()
  }
}
