import ./household { daily_allowance, starting_money }

// Lets time pass, and returns what happened meanwhile.
fn Office.run_until(edit self, hour: Hour) -> List<(Int, Event)> {
  _ = @take_news()
  while @now < hour { @pass_hour() }
  @take_news().map(news => (Int(news.hour), news.event))
}

test "a line is served in order, and lunch holds it up" {
  var office = Office()
  office.play(:send(:bea, :address))
  office.admit_stranger(:records)
  office.play(:send(:gran, :address))
  expect office.run_until(7) == [
    (0, :paid(:bea, :address)),
    (2, :stamped(:bea, :address)),
    (5, :paid(:gran, :address)),
    (7, :stamped(:gran, :address)),
  ]
  expect office.household(:you).money == starting_money - 2
}

test "a paper is accepted in its last hour, and not in the next" {
  var office = Office()
  office.play(:send(:gran, :photo))
  office.play(:send(:uncle, :address))
  hour = each(6, 7)
  _ = office.run_until(hour)
  office.play(:send(:kid, :id))
  expected: Event = if hour == 6 {
    :paid(:kid, :id)
  } else {
    :turned_away(:kid, :id, :expired(:photo))
  }

  expect office.run_until(hour + 1)[0] == (hour, expected)
}

test "a relative can hold a place while another fetches what's needed" {
  var office = Office()
  office.admit_stranger(:zoning)
  office.play(:send(:gran, :sidewalk))
  office.play(:send(:uncle, :address))
  expect office.run_until(7).has((7, :stamped(:gran, :sidewalk)))
}

test "a refusal takes an hour and costs nothing" {
  var office = Office()
  office.play(:send(:gran, :sidewalk))
  expect office.run_until(8) == [
    (0, :turned_away(:gran, :sidewalk, :missing(:address))),
    (1, :dismissed(:gran, :zoning)),
    (8, :morning),
  ]
  expect office.household(:you).money == starting_money + daily_allowance
}

test "changing the paper keeps the place" {
  var office = Office()
  office.play(:send(:gran, :tax))
  office.play(:send(:bea, :address))
  office.play(:send(:gran, :address))
  expect office.run_until(1) == [(0, :paid(:gran, :address))]
}

test "a complaint slows those behind it, and a family gets one a day, and two in all" {
  var office = Office()
  office.play(:send(:bea, :photo))
  office.play(:send(:gran, :photo))
  office.play(:add_complaint(:bea))
  expect office.play(:complain(:otto, :zoning)) fails :complained_today
  expect office.run_until(8) == [
    (0, :paid(:bea, :photo)),
    (3, :stamped(:bea, :photo)),
    (4, :paid(:gran, :photo)),
    (5, :stamped(:gran, :photo)),
    (8, :morning),
  ]

  office.play(:complain(:otto, :zoning))
  expect office.run_until(14).has((14, :dismissed(:otto, :zoning)))
  _ = office.run_until(16)
  expect office.play(:complain(:otto, :zoning)) fails :out_of_forms
}

test "illegal moves are refused" {
  var office = Office()
  expect office.play(:leave(:gran)) fails :not_in_line(:gran)
  expect office.play(:add_complaint(:gran)) fails :not_in_line(:gran)
  office.play(:send(:gran, :address))
  expect office.play(:send(:gran, :photo)) fails :in_another_line(:gran, :records)
  expect office.play(:complain(:gran, :photos)) fails :in_another_line(:gran, :records)
  expect office.play(:complain(:gran, :records)) fails :already_in_line(:gran, :records)
  office.pass_hour()
  expect office.play(:leave(:gran)) fails :at_the_window(:gran)
  expect office.play(:add_complaint(:gran)) fails :at_the_window(:gran)
  expect office.play(:send(:gran, :id)) fails :at_the_window(:gran)

  for _ in 0..4 { office.admit_stranger(:zoning) }
  office.play(:complain(:kid, :zoning))
  _ = office.run_until(8)
  expect office.play(:complain(:kid, :zoning)) fails :already_complaining(:kid)
  expect office.play(:add_complaint(:kid)) fails :already_complaining(:kid)
}

test "every family has its own complaint forms, on the same terms" {
  var office = Office()
  family = each(Family.all)
  [first, second, third] = family.relatives() else panic("a family has three relatives")
  office.play(:complain(first, :zoning))
  expect office.play(:complain(second, :zoning)) fails :complained_today
  _ = office.run_until(7)
  expect office.play(:complain(second, :zoning)) fails :complained_today
  _ = office.run_until(8)
  office.play(:complain(second, :zoning))
  office.play(:leave(second))  // This doesn't get the form back.
  _ = office.run_until(16)
  expect office.play(:complain(third, :zoning)) fails :out_of_forms
  expect Family.all.all(other => other == family or office.bar_to_complaint(other) is none)
}

test "changing the paper keeps the complaint" {
  var office = Office()
  office.play(:complain(:gran, :photos))
  office.play(:send(:gran, :photo))
  expect office.run_until(3) == [(0, :paid(:gran, :photo)), (3, :stamped(:gran, :photo))]
}
