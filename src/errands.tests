import ./helpers { lists_of, nearly_broke }
import ./office { News }

test "each free relative starts one errand, which leaves the list" {
  var lists = lists_of(["kid recipe", "uncle photo", "gran photo address"]), office = Office()
  office.play(:send(:uncle, :photo))
  expect lists.take_orders(office) == [:send(:gran, :photo), :send(:kid, :recipe)]
  expect lists == lists_of(["uncle photo", "gran address"])
}

test "an errand with a time waits for it, and then starts whatever the forecast" {
  var lists = lists_of(["gran permit at mon 11 photo"]), office = Office()
  hour = each(0..5)
  for _ in 0..hour { office.pass_hour() }
  expect lists.take_orders(office) == if hour >= 2 { [Move.send(:gran, :permit)] } else { [] }
}

test "an errand that would be refused waits, and holds up the rest of its list" {
  var lists = lists_of(["gran id photo"])
  expect lists.take_orders(Office()).is_empty()
  expect lists == lists_of(["gran id photo"])
}

test "a relative can count on one who's considered earlier, and not on a later one" {
  var office = Office()
  office.admit_stranger(:zoning)
  var lists = lists_of(["gran address", "kid sidewalk"])
  expect lists.take_orders(office) == [:send(:gran, :address), :send(:kid, :sidewalk)]
  lists = lists_of(["gran sidewalk", "kid address"])
  expect lists.take_orders(office) == [:send(:kid, :address)]
}

test "an errand waits if it would spend another relative's fee, unless it has a time" {
  var office = nearly_broke()
  office.play(:send(:kid, :recipe))
  var lists = lists_of(["gran photo"])
  expect lists.take_orders(office).is_empty()
  lists = lists_of(["gran photo at mon 9"])
  expect lists.take_orders(office) == [:send(:gran, :photo)]
}

test "a forecast that already says BUT holds nobody back" {
  var lists = lists_of(["kid photo"]), office = Office()
  office.play(:send(:gran, :permit))
  expect lists.take_orders(office) == [:send(:kid, :photo)]
}

test "an errand that would be refused waits, even if another forecast already says BUT" {
  var lists = lists_of(["kid sidewalk"]), office = Office()
  office.play(:send(:gran, :permit))
  expect lists.take_orders(office).is_empty()
}

test "a complaint starts straight away, or once its time has come" {
  (errand, due) = each(("complain zoning", 0), ("complain zoning at mon 11", 2))
  var lists = lists_of(["kid {errand} photo"]), office = Office()
  hour = each(0..4)
  for _ in 0..hour { office.pass_hour() }
  expect lists.take_orders(office) == if hour >= due { [Move.complain(:kid, :zoning)] } else { [] }
  expect (lists == lists_of(["kid photo"])) == (hour >= due)
}

test "a complaint is never added to a number that's already held" {
  errand = each("kid complain records", "kid complain records at mon 9")
  var lists = lists_of([errand]), office = Office()
  office.play(:send(:kid, :address))
  expect lists.take_orders(office).is_empty()
  expect lists == lists_of([errand])
}

test "of two complaints that are due together, the first relative's gets the day's form" {
  var lists = lists_of(["gran complain zoning", "uncle complain health at mon 9", "kid photo"])
  expect lists.take_orders(Office()) == [:complain(:gran, :zoning), :send(:kid, :photo)]
  expect lists == lists_of(["uncle complain health at mon 9"])
}

test "a day's second complaint waits for the morning, and a game's third for ever" {
  var lists = lists_of([each("kid complain photos photo", "kid complain photos at mon 9 photo")])
  var office = Office(), orders = List<(Int, Move)>()
  typed_days = each(1, 2)
  for hour in 0..24 {
    if hour % 8 == 0 and hour / 8 < typed_days { office.play(:complain(:gran, :permits)) }
    for order in lists.take_orders(office) { orders.push((hour, order)) }
    office.pass_hour()
  }

  expect orders.first() == if typed_days == 1 { (8, Move.complain(:kid, :photos)) } else { none }
}

test "a listed complaint holds up its line for an ordinary visit plus 2 hours, and is free" {
  var lists = ErrandLists(), office = Office()
  window = each(Window.all)
  for _ in 0..each(0..8) { office.pass_hour() }
  lists.assign(:kid, [Request { purpose: :complain(window), at: none }], office.now)
  for order in lists.take_orders(office) { office.play(order) }
  office.admit_stranger(window)

  var worked = 0
  while office.lines.find(:kid) is not none {
    expect office.lines.at(window) is [_, behind] and behind.visit is none
    if not window.is_at_lunch(office.now) { worked += 1 }
    office.pass_hour()
  }

  expect worked == window.pace + 2
  expect office.take_news().has(News { hour: office.now, event: :dismissed(:kid, window) })
  expect office.household(:you).money == 22 + 5 * clock.day(office.now)
}
