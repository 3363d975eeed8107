test "orders are answered with a forecast, and mistakes with a reason" {
  var session = Session(1)
  expect session.respond("gran sidewalk").ends_with("BUT with no address yet.")
  expect session.respond("gran photo")
    == "GRAN is in line at Zoning. To give up that place: leave gran"
  expect session.respond("leave gran") == "GRAN is free."
  expect session.respond("complain gran") == "GRAN isn't in a line."
  expect session.respond("complain gran health").starts_with("GRAN holds #5 at Health")
  expect session.respond("dance") == BadCommand.unknown_command.message
  expect session.game.office.now == 0
}

test "look, plans, hint and help only answer, and change nothing" {
  var session = Session(1)
  office = copy session.game.office
  expect session.respond("look") == board.draw(office, ErrandLists())
  expect session.respond("plans") == timetables.rival_plans(office, [])
  expect session.respond("hint") == hints.hint(office)
  expect session.respond("help") == texts.help
  expect session.game.office == office and not session.is_over
}

test "any line gets an answer" (lines: List<Text>) {
  var session = Session(1)
  for line in lines {
    if not session.is_over { expect not session.respond(line).is_blank() }
  }
}
