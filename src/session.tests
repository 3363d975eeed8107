import random
import ./errands { Errand }
import ./helpers { give_random_list, obey_hint, session_after }
import ./papers { Paper }

test "orders are answered with a forecast, and mistakes with a reason" {
  var session = Session(1)
  expect session.respond("gran sidewalk").ends_with("BUT with no address yet.")
  expect session.respond("gran photo")
    == "GRAN is in line at Zoning. To give up that place: leave gran"
  expect session.respond("leave gran") == "GRAN is free."
  expect session.respond("complain gran") == "GRAN isn't in a line."
  expect session.respond("complain gran health").starts_with("GRAN holds #5 at Health")
  expect session.respond("dance") == BadCommand.unknown_command.message
  expect session.game.office.now == 0
}

test "look, plans, hint and help only answer, and change nothing" {
  var session = Session(1)
  office = copy session.game.office
  expect session.respond("look") == board.draw(office, ErrandLists())
  expect session.respond("plans") == advice.rival_plans(office, [])
  expect session.respond("hint") == advice.hint(office)
  expect session.respond("help") == help
  expect session.game.office == office and not session.is_over
}

test "plans doesn't show a rival taking a number in an hour when it has had its turn" {
  var session = Session(76)
  while session.game.office.now < 16 { _ = obey_hint(edit session) }

  // Both rivals moved before the player in this hour.
  rows = session.respond("plans").lines().map(line => line.words().list().join(" "))
  expect not Paper.all.any(paper => rows.any(row => row.contains("{paper.name} Wed 9:00")))
}

test "a complaint goes on the number that's held, even one with no paper" {
  var session = Session(1)
  _ = session.respond("gran address")
  expect session.respond("complain gran").starts_with("GRAN holds #4 at Records")
  expect session.respond("look").contains("#4 GRAN: address +COMPLAINT")

  session = Session(1)
  _ = session.respond("complain kid zoning")
  expect session.respond("complain kid") == "A family may only complain once a day."
}

test "a complaint that names a window isn't added to the number that's held there" {
  var session = session_after(3, ["gran address"])
  office = copy session.game.office
  expect session.respond("complain gran records")
    == "GRAN is already in line at Records. To add a complaint: complain gran"
  expect session.game.office == office
}

test "a complaint that names a window gives any other reason to refuse it first" {
  (monday, tuesday, reason) = each(
    ("look", "gran photo", "GRAN is in line at Photos. To give up that place: leave gran"),
    (
      "gran sidewalk, complain gran",
      "look",
      "GRAN is at the window, and the clerk hasn't finished.",
    ),
    ("kid sidewalk, complain gran zoning", "look", "GRAN already has a complaint to make."),
    ("look", "gran sidewalk, complain kid photos", "A family may only complain once a day."),
    (
      "complain kid photos",
      "gran sidewalk, complain kid photos",
      "You've used all your complaint forms.",
    ),
  )

  var session = session_after(3, monday.split(',').list())
  while session.game.office.now < 8 { _ = session.respond("wait") }
  for line in tuesday.split(',') { _ = session.respond(line) }
  expect session.respond("complain gran zoning") == reason
}

test "any line gets an answer" (lines: List<Text>) {
  var session = Session(1)
  for line in lines {
    if not session.is_over { expect not session.respond(line).is_blank() }
  }
}

// Types in whatever the hints say, and returns the last answer.
fn play_by_hints(seed: u64) -> Text {
  var session = Session(seed), answer = ""
  while not session.is_over {
    expect session.game.office.now < 80
    answer = obey_hint(edit session)
  }

  answer
}

test "following the hints wins some games, and loses some to each rival" {
  set_time_limit(120s)
  var endings = List<Text>()
  for seed in 0..20 { endings.push(play_by_hints(u64(seed))) }
  for family in Family.all {
    won = endings.filter(ending => ending.contains("The {family.surname}s open their stand"))
    expect not won.is_empty()
    expect won.all(ending => ending.ends_with("You win!") == (family == :you))
  }
}

test "a list is replaced, repeated and emptied, and shown on the board" {
  var session = Session(3)
  expect session.respond("errands gran") == "GRAN's errands: none."
  expect session.respond("errands gran sign") == "GRAN's errands: sign.\nGRAN is STUCK at sign."
  answer = "GRAN's errands: photo, photo at Tue 10:00, address."
  expect session.respond("ERRANDS Gran photo photo at tue 10 address") == answer
  expect session.respond("errands gran") == answer
  expect session.respond("look").ends_with("""
    .
      GRAN  is free
            then photo, photo at Tue 10:00, address
      UNCLE is free
      KID   is free
    """)

  expect session.respond("errands gran none") == "GRAN's errands: none."
  expect session.respond("look") == Session(3).draw_board()
}

test "an errand's time is the next such hour, counting this one" {
  var session = Session(3)
  _ = session.respond("wait 2")
  expect session.respond("errands uncle recipe at mon 10:00 photo at mon 11")
    == "UNCLE's errands: recipe at Mon 10:00 wk2, photo at Mon 11:00."
}

test "refused lines and typed orders leave a list alone" {
  var session = Session(3)
  _ = session.respond("errands gran photo id")
  for line in ["errands gran tax visa", "errands gran tax at tue", "gran photo", "leave gran"] {
    _ = session.respond(line)
    expect session.respond("errands gran") == "GRAN's errands: photo, id."
  }
}

test "an errand is in the news, and is gone for good even if it's refused or given up" {
  var session = Session(3)
  _ = session.respond("errands gran sidewalk at mon 9")
  _ = session.respond("errands kid id at mon 9 photo")
  news = session.respond("wait").lines()
  expect news[0] == "Mon 9:00   GRAN takes a number at Zoning, for sidewalk."
  expect news[1] == "Mon 9:00   KID takes a number at Photos, for id."
  expect news.has("Mon 10:00  KID is free again.")
  expect session.respond("errands kid") == "KID's errands: photo."
  _ = session.respond("leave gran")
  expect session.respond("errands gran") == "GRAN's errands: none."
}

test "hint and plans don't see the lists" {
  var session = Session(3), bare = Session(3)
  _ = session.respond("errands gran address sidewalk")
  for line in ["hint", "plans"] { expect session.respond(line) == bare.respond(line) }
}

test "adding to a list doesn't put an overdue errand off for a week" {
  var session =
    session_after(3, ["gran address", "errands gran photo at mon 10 id", "wait", "wait"])
  expect session.respond("errands gran photo at mon 10 id tax")
    == "GRAN's errands: photo at Mon 10:00, id, tax."
}

test "a complaint is written the same way in the answer and on the board" {
  var session = Session(3)
  expect session.respond("errands kid complain photos complain health complain zoning at tue 10")
    == """
      KID's errands: complain photos, complain health, complain zoning at Tue 10:00.
      KID is STUCK at complain zoning.
      """
  expect session.respond("look")
    .ends_with("then complain photos, complain health, complain zoning at Tue 10:00 (STUCK)")
}

test "a typed complaint can take the form that a listed one needs" {
  var session = session_after(12, ["errands kid complain photos complain health"])
  expect session.respond("schedule") == "You wouldn't open."
  _ = session.respond("complain gran zoning")
  expect session.respond("schedule") == "KID is STUCK at complain health.\nYou wouldn't open."
  expect not session.respond("wait").contains("KID has a COMPLAINT")
  expect session.game.office.now == 1
}

// A player who keeps lists on paper, and types in each errand. They go by what the board says.
type Typist { session: Session, lists: Map<Relative, List<Errand>> = Map() }

fn warned(session: Session) -> List<Relative> {
  Family.you.relatives().filter(who => board.status(session.game.office, who).contains("BUT"))
}

fn Typist.play_hour(edit self) {
  for who in Family.you.relatives() {
    errand = @lists.get(who)?.first() else continue
    if board.status(@session.game.office, who) != "is free" { continue }
    var trial = copy @session
    answer = trial.respond(match errand.purpose {
      :apply(paper) => "{who.name} {paper.name}"
      :complain(window) => "complain {who.name} {window.name}"
    })

    // A complaint that's refused is tried again in the next hour.
    is_complaint = errand.purpose is :complain(_)
    if is_complaint and not answer.starts_with("{who.title} holds #") { continue }
    is_due = if errand.at is some(hour) {
      hour <= @session.game.office.now
    } else {
      is_complaint or warned(trial).all(other => warned(@session).has(other))
    }

    if is_due {
      @session = trial
      _ = @lists.get_or_insert(who, []).remove(0)
    }
  }

  _ = @session.respond("wait")
}

test "a game with lists goes exactly as if their orders had been typed" (seed: u32) {
  set_time_limit(120s)
  var session = Session(seed), typist = Typist { session: Session(seed) }, rng = random.new(seed)
  while not session.is_over {
    who = give_random_list(edit session, edit rng)
    typist.lists[who] = copy session.lists.of(who)
    order = ["leave gran", "complain uncle", "kid sign", "gran address", "schedule"][rng.below(5)]
    _ = session.respond(order)
    _ = typist.session.respond(order)

    _ = session.respond("wait {1 + rng.below(6)}")
    while typist.session.game.office.now < session.game.office.now { typist.play_hour() }
    expect session.game.office == typist.session.game.office
    for relative, list in typist.lists { expect session.lists.of(relative) == list }
  }
}
