// The player's complaints. office.tests has the rules for every family, and rival.tests has the
// rivals' choices.
import ./clock
import ./errands { ErrandLists, Request }
import ./helpers { lists_of, session_after }
import ./office { Move, News, Office }
import ./session { Session }
import ./windows { Window }

// Typed complaints

test "a complaint goes on the number that's held, even one with no paper" {
  var session = Session(1)
  _ = session.respond("gran address")
  expect session.respond("complain gran").starts_with("GRAN holds #4 at Records")
  expect session.respond("look").contains("#4 GRAN: address +COMPLAINT")

  session = Session(1)
  _ = session.respond("complain kid zoning")
  expect session.respond("complain kid") == "A family may only complain once a day."
}

test "a complaint that names a window isn't added to the number that's held there" {
  var session = session_after(3, ["gran address"])
  office = copy session.game.office
  expect session.respond("complain gran records")
    == "GRAN is already in line at Records. To add a complaint: complain gran"
  expect session.game.office == office
}

test "a complaint that names a window gives any other reason to refuse it first" {
  (monday, tuesday, reason) = each(
    ("look", "gran photo", "GRAN is in line at Photos. To give up that place: leave gran"),
    (
      "gran sidewalk, complain gran",
      "look",
      "GRAN is at the window, and the clerk hasn't finished.",
    ),
    ("kid sidewalk, complain gran zoning", "look", "GRAN already has a complaint to make."),
    ("look", "gran sidewalk, complain kid photos", "A family may only complain once a day."),
    (
      "complain kid photos",
      "gran sidewalk, complain kid photos",
      "You've used all your complaint forms.",
    ),
  )

  var session = session_after(3, monday.split(',').list())
  while session.game.office.now < 8 { _ = session.respond("wait") }
  for line in tuesday.split(',') { _ = session.respond(line) }
  expect session.respond("complain gran zoning") == reason
}

// Complaints on a list

test "a complaint is written the same way in the answer and on the board" {
  var session = Session(3)
  expect session.respond("errands kid complain photos complain health complain zoning at tue 10")
    == """
      KID's errands: complain photos, complain health, complain zoning at Tue 10:00.
      KID is STUCK at complain zoning.
      """
  expect session.respond("look")
    .ends_with("then complain photos, complain health, complain zoning at Tue 10:00 (STUCK)")
}

test "a complaint starts straight away, or once its time has come" {
  (errand, due) = each(("complain zoning", 0), ("complain zoning at mon 11", 2))
  var lists = lists_of(["kid {errand} photo"]), office = Office()
  hour = each(0..4)
  for _ in 0..hour { office.pass_hour() }
  expect lists.take_orders(office) == if hour >= due { [Move.complain(:kid, :zoning)] } else { [] }
  expect (lists == lists_of(["kid photo"])) == (hour >= due)
}

test "a complaint is never added to a number that's already held" {
  errand = each("kid complain records", "kid complain records at mon 9")
  var lists = lists_of([errand]), office = Office()
  office.play(:send(:kid, :address))
  expect lists.take_orders(office).is_empty()
  expect lists == lists_of([errand])
}

test "of two complaints that are due together, the first relative's gets the day's form" {
  var lists = lists_of(["gran complain zoning", "uncle complain health at mon 9", "kid photo"])
  expect lists.take_orders(Office()) == [:complain(:gran, :zoning), :send(:kid, :photo)]
  expect lists == lists_of(["uncle complain health at mon 9"])
}

test "a day's second complaint waits for the morning, and a game's third for ever" {
  var lists = lists_of([each("kid complain photos photo", "kid complain photos at mon 9 photo")])
  var office = Office(), orders = List<(Int, Move)>()
  typed_days = each(1, 2)
  for hour in 0..24 {
    if hour % 8 == 0 and hour / 8 < typed_days { office.play(:complain(:gran, :permits)) }
    for order in lists.take_orders(office) { orders.push((hour, order)) }
    office.pass_hour()
  }

  expect orders.first() == if typed_days == 1 { (8, Move.complain(:kid, :photos)) } else { none }
}

test "a listed complaint holds up its line for an ordinary visit plus 2 hours, and is free" {
  var lists = ErrandLists(), office = Office()
  window = each(Window.all)
  for _ in 0..each(0..8) { office.pass_hour() }
  lists.assign(:kid, [Request { purpose: :complain(window), at: none }], office.now)
  for order in lists.take_orders(office) { office.play(order) }
  office.admit_stranger(window)

  var worked = 0
  while office.lines.find(:kid) is not none {
    expect office.lines.at(window) is [_, behind] and behind.visit is none
    if not window.is_at_lunch(office.now) { worked += 1 }
    office.pass_hour()
  }

  expect worked == window.pace + 2
  expect office.take_news().has(News { hour: office.now, event: :dismissed(:kid, window) })
  expect office.household(:you).money == 22 + 5 * clock.day(office.now)
}

test "a typed complaint can take the form that a listed one needs" {
  var session = session_after(12, ["errands kid complain photos complain health"])
  expect session.respond("schedule") == "You wouldn't open."
  _ = session.respond("complain gran zoning")
  expect session.respond("schedule") == "KID is STUCK at complain health.\nYou wouldn't open."
  expect not session.respond("wait").contains("KID has a COMPLAINT")
  expect session.game.office.now == 1
}
