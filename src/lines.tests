test "a line keeps its order when somebody leaves or comes back" {
  var lines = Lines()
  lines.join(:records, :gran, :address)
  lines.join(:photos, :bea, :photo)
  lines.join(:records, none, none)
  lines.join(:records, :ada, :id)
  lines.leave(0)
  lines.join(:records, :gran, :address)
  expect lines.at(:records).map(ticket => ticket.number) == [3, 4, 5]

  lines.call(:records, Visit { ends: 2, is_approved: false })
  expect lines.tickets.filter(ticket => ticket.visit is not none).map(ticket => ticket.number)
    == [3]
}

test "the expected call allows for pace, lunch and complaints" {
  var lines = Lines()
  expect lines.next_opening(:records, 0) == 0

  lines.join(:records, :gran, :address)
  lines.join(:records, :bea, :address)
  lines.join(:zoning, none, none)
  expect lines.expected_call(lines.tickets[1], 0) == 2
  expect lines.next_opening(:records, 0) == 5  // Lunch is at hour 4.

  lines.add_complaint(0)
  expect lines.expected_call(lines.tickets[1], 0) == 5

  lines.call(:records, Visit { ends: 3, is_approved: false })
  expect lines.expected_call(lines.tickets[1], 1) == 3
}
