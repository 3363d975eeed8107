// schedule.tests has what `schedule` prints.
import ./helpers { obey_hint }
import ./papers { Paper }
import ./session { Session }

// A table's rows, with one space between words.
fn rows_of(text: Str) -> List<Text> { text.lines().map(line => line.words().list().join(" ")) }

test "the plans show each rival's way to the permit" {
  var office = Office()
  office.play(:send(:bea, :address))
  rows = rows_of(rival_plans(office, []))
  expect rows.has("Bea Crabb address in line Mon 9:00 Mon 11:00 Tue 15:00")
  expect rows.count(line => line.contains(" permit ")) == 2
}

test "plans doesn't show a rival taking a number in an hour when it has had its turn" {
  var session = Session(76)
  while session.game.office.now < 16 { _ = obey_hint(edit session) }

  // Both rivals moved before the player in this hour.
  rows = rows_of(session.respond("plans"))
  expect not Paper.all.any(paper => rows.any(row => row.contains("{paper.name} Wed 9:00")))
}
